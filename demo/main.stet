// Thirty pupils fetch nearly the same five lessons at once, over a line that loses one message in
// fifty. They do it once with no waiting room, and once with one.

import nevertwice { Receiver, Sender, WaitingRoom }
import random { Rng }

const pupils = 30
const lessons = 5
const round_trip = 600
const packets_per_round = 16

// A lost packet has to stay in the history for a few round trips, of up to a megabyte each.
const history_size = 1 << 24

const words: List<Text> = ["agua", "altiplano", "cerro", "lago", "llama", "papa", "quinua", "sol"]

// Both ends of the link, and the line between them.
unique type Link {
  town: Sender,
  school: Receiver,
  rng: Rng,
  now: Int = 0,
  frame_bytes: Int = 0,
  feedback_bytes: Int = 0,
  lost: Int = 0,
  delivered: List<List<u8>> = [],
}

fn Link.is_lost(edit self) -> Bool {
  is_lost = @rng.chance(0.02)
  @lost += Int(is_lost)
  is_lost
}

fn Link.carry_frame(edit self, frame: [u8]) {
  @frame_bytes += frame.size
  if @is_lost() { return }

  // A frame that gives no packet is as good as lost. If it's needed, it shows up as a gap.
  packet = @school.decode(frame) catch _ { return }
  if not packet.is_empty() { @delivered.push(packet) }
}

fn Link.carry_feedback(edit self, feedback: [u8]) {
  @feedback_bytes += feedback.size
  if @is_lost() { return }

  // Feedback that's refused does no harm. A packet that has left the history just stays lost.
  frames = @town.handle_feedback(feedback) catch _ { return }
  for frame in frames { @carry_frame(frame) }
}

// A real program does this on a timer, about once for each round trip.
fn Link.catch_up(edit self) {
  @now += round_trip

  // A loss only shows as a gap once a later frame arrives, and an empty packet's will do.
  @carry_frame(@town.encode([]))
  for gap in @school.gaps() { @carry_feedback(@school.request(gap)) }
  @carry_feedback(@school.report())
  for frame in @town.collect(@now) { @carry_frame(frame) }
}

// Returns a lesson as one pupil sees it, with their own number and marks.
fn page(lesson: Int, pupil: Int) -> Text {
  var rng = random.new(lesson), html = "<h1>Lección {lesson}</h1><p>Hola, estudiante {pupil}</p>"
  for exercise in 1..=10 {
    html.add("<p>")
    for _ in 0..600 { html.add("{words[rng.below(words.size)]} ") }
    html.add("</p><p>Tu nota: {pupil * exercise % 101}</p>")
  }

  html
}

fn fetch_lessons(waiting_room: WaitingRoom) {
  // A real sender takes a random session, such as u32(Random.below(1 << 32)).
  var link = Link {
    town: Sender.new(1, history_size, waiting_room),
    school: Receiver.new(history_size),
    rng: random.new(2027),
  }

  var sent = List<List<u8>>()
  for lesson in 1..=lessons {
    // Each pupil's connection is a flow, and cuts the page at different places.
    connections = List.filled_by(pupils, flow => {
      pupil = flow + 1
      page(lesson, pupil).bytes.chunks(1460 - 17 * pupil).map(packet => copy packet)
    })

    turns = connections[pupils - 1].size
    for turn in 1..=turns {
      for flow, packets in connections {
        packet = packets.get(turn - 1) else continue
        for frame in link.town.offer(packet, flow, link.now) { link.carry_frame(frame) }
        sent.push(packet)
      }

      if turn % packets_per_round == 0 or turn == turns { link.catch_up() }
    }
  }

  // Nothing is left waiting, and the timer goes on for a while after the last packet.
  for frame in link.town.empty_room() { link.carry_frame(frame) }
  for _ in 0..5 { link.catch_up() }

  page_bytes = sent.sum(packet => packet.size)
  verdict = if link.delivered.sorted() == sent.sorted() { "Each" } else { "NOT each" }
  Console.print("The pupils fetched {page_bytes.with_commas()} bytes.")
  Console.print(
    "The line carried {link.frame_bytes.with_commas()}, and {link.feedback_bytes.with_commas()} back."
  )
  Console.print("It lost {link.lost} messages.")
  Console.print("{verdict} of the {sent.size.with_commas()} packets arrived once, byte for byte.")
}

fn main() {
  Console.print("With no waiting room:")
  fetch_lessons(WaitingRoom { size: 0, max_wait: 0 })
  Console.print("\nWith a waiting room:")
  fetch_lessons(WaitingRoom { size: 1 << 20, max_wait: 2000 })
}
