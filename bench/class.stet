// Measures what a waiting room saves and costs when a whole class opens one page at once.
//
//   class PAGE...
//
// In each round trip, thirty pupils take turns to offer sixteen packets each, cut at different
// places.

import io
import nevertwice { Receiver, Sender, WaitingRoom }
import random { Rng }

const history_size = 1 << 24
const page_size = 200_000
const round_trip = 600
const packets_per_round = 16

data Setup {
  room_size: Size = 1 << 20,
  // How many bytes that never repeat are in front of each packet.
  prefix_size: Size = 0,
  // How much smaller each pupil's packets are than the last one's, and how many rounds later.
  size_step: Int = 3,
  start_step: Int = 0,
  loss: F64 = 0.0,
  seed: Int = 1,
}

// What's carried leaves out the frames that answer requests.
data Outcome {
  offered: Int = 0,
  carried: Int = 0,
  answered: Int = 0,
  rounds: Int = 0,
  sending: Duration = 0s,
}

fn Outcome.percent(self) -> F64 { 100.0 * F64(@carried) / F64(@offered) }
fn Outcome.answers_percent(self) -> F64 { 100.0 * F64(@answered) / F64(@offered) }

Outcome is Shown {
  fn text(self) -> Text {
    answers = if @answered > 0 { " + {@answers_percent().to_fixed(2)}% for answers" } else { "" }
    "{@percent().to_fixed(1)}%{answers} in {@rounds} rounds and {@sending.ms()} ms"
  }
}

unique type Line { receiver: Receiver, rng: Rng, loss: F64, delivered: List<List<u8>> = [] }

// Returns the frames' size.
fn Line.carry(edit self, frames: [List<u8>]) -> Int {
  for frame in frames {
    if @rng.chance(@loss) { continue }
    packet = @receiver.decode(frame)
    if not packet.is_empty() { @delivered.push(packet) }
  }

  frames.sum(frame => frame.size)
}

// Goes on until every packet has been delivered.
fn fetch_at_once(page: [u8], setup: Setup) -> Outcome {
  var rng = random.new(setup.seed)
  pupils = List.filled_by(30, pupil => {
    page.chunks(1460 - setup.size_step * pupil)
      .map(part => concat([rng.bytes(setup.prefix_size), part]))
  })

  packets = pupils.flatten()
  var sender = Sender.new(1, history_size, WaitingRoom { size: setup.room_size, max_wait: 2000 })
  var line = Line { receiver: Receiver.new(history_size), rng, loss: setup.loss }
  var outcome = Outcome { offered: packets.sum(packet => packet.size) }
  while line.delivered.size < packets.size {
    now = outcome.rounds * round_trip
    outcome.carried += line.carry([sender.encode([])])
    _ = sender.handle_feedback(line.receiver.report())
    outcome.carried += line.carry(timed(edit outcome.sending, () => sender.collect(now)))
    for gap in line.receiver.gaps() {
      answer = sender.handle_feedback(line.receiver.request(gap))
      outcome.answered += line.carry(answer)
    }

    for turn in 0..packets_per_round {
      for flow, own in pupils {
        own_rounds = outcome.rounds - setup.start_step * flow
        packet = own.get(own_rounds * packets_per_round + turn) else continue
        frames = timed(edit outcome.sending, () => sender.offer(packet, flow, now))
        outcome.carried += line.carry(frames)
      }
    }

    outcome.rounds += 1
  }

  if line.delivered.sorted() != packets.sorted() { panic("a packet was changed or repeated") }
  outcome
}

fn timed(edit total: Duration, send: fn() -> List<List<u8>>) -> List<List<u8>> {
  start = Clock.monotonic()
  frames = send()
  total += Clock.monotonic() - start
  frames
}

fn main() -> u8 {
  if Env.args().is_empty() {
    Log.line("usage: class PAGE...")
    return 2
  }

  for path in Env.args() {
    file = io.read("{path}")
    page = file.first_items(page_size)
    for (name, setup) in [
      ("as it is", Setup {}),
      ("with prefixes", Setup { prefix_size: 40 }),
      ("with losses", Setup { loss: 0.05 }),
    ] {
      without = fetch_at_once(page, Setup { ..setup, room_size: 0 })
      Console.print("{path} {name}: {without}, or with a room {fetch_at_once(page, setup)}")
    }
  }

  0
}
