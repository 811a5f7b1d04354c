// Times both ends on a school's traffic.
//
//   school staggered|together|shuffled ROUNDS PAGE...
//
// In each round, thirty pupils fetch the next 10 MB of the pages, several at a time. One packet in
// five is small, a tenth of the bytes never repeat, and one frame in a hundred is lost and then
// requested.

import io
import nevertwice { Receiver, Sender }
import random { Rng }

const history_size = 1 << 24
const round_size = 10_000_000
const pupils = 30
const at_once = 6
const max_packet_size = 1460
const packets_per_report = 64

type Order =
  | staggered  // Each pupil reads the pages in order, some way behind the one before.
  | together   // The whole class reads a page before anyone goes on to the next.
  | shuffled   // Each pupil reads them in an order of their own.

data Fetch { pupil: Int, page: Int }

// A computer, with the fetches that it has still to make, last first.
data Desk { starts_after: Int, waiting: List<Fetch>, page: List<u8> = [], sent: Int = 0 }

fn desks_for(order: Order, page_count: Int, edit rng: Rng) -> List<Desk> {
  List.filled_by(at_once, desk => {
    var fetches = List<Fetch>()
    for pupil in desk..pupils by at_once {
      var own = List.filled_by(page_count, page => Fetch { pupil, page })
      if order == :shuffled { rng.shuffle(edit own) }
      fetches.append(own)
    }

    if order == :together { fetches.sort_by(fetch => fetch.page) }

    // By this many packets, the desk before has read its share of the pages.
    lead = round_size / at_once / max_packet_size * desk * (desk + 1) / 2
    Desk { starts_after: if order == :staggered { lead } else { 0 }, waiting: fetches.reversed() }
  })
}

// Loads a page as one pupil sees it, with their own number in three places.
fn Desk.open(edit self, page: [u8], pupil: Int) {
  @page.clear()
  @sent = 0
  for part in page.chunks(page.size / 3 + 1) {
    @page.extend("{pupil * 7919}")
    @page.extend(part)
  }
}

// Both ends of the link, and what they have done so far.
unique type Link {
  sender: Sender = Sender.new(1, history_size),
  receiver: Receiver = Receiver.new(history_size),
  rng: Rng = random.new(1),
  queued: List<List<u8>> = [],
  fetched: Int = 0,
  delivered: Int = 0,
  carried: Int = 0,
  encoding: Duration = 0s,
  decoding: Duration = 0s,
  feedback: Duration = 0s,
}

fn Link.send(edit self, take packet: List<u8>) {
  @fetched += packet.size
  @queued.push(packet)
  if @queued.size == packets_per_report { @flush(loss: 0.01) }
}

// Carries the queued packets, asks for any that were lost, and then reports.
fn Link.flush(edit self, loss: F64) {
  start = Clock.monotonic()
  frames = @queued.map(packet => @sender.encode(packet))

  encoded = Clock.monotonic()
  for i, frame in frames {
    @carried += frame.size
    if @rng.chance(loss) { continue }
    if @receiver.decode(frame) != @queued[i] { panic("a packet was changed") }
    @delivered += @queued[i].size
  }

  decoded = Clock.monotonic()
  for gap in @receiver.gaps() {
    for frame in @sender.handle_feedback(@receiver.request(gap)) {
      @carried += frame.size
      @delivered += @receiver.decode(frame).size
    }
  }

  _ = @sender.handle_feedback(@receiver.report())
  @feedback += Clock.monotonic() - decoded
  @decoding += decoded - encoded
  @encoding += encoded - start
  @queued.clear()
}

fn Link.run_round(edit self, order: Order, pages: [List<u8>], edit rng: Rng) {
  var desks = desks_for(order, pages.size, edit rng), count = 0, noise_owed = 0
  while not desks.is_empty() {
    at = rng.below(max(1, desks.count(each => each.starts_after <= count)))
    if desks[at].sent == desks[at].page.size {
      match desks[at].waiting.pop() {
        some(fetch) => desks[at].open(pages[fetch.page], fetch.pupil)
        none => desks.remove(at)
      }

      continue
    }

    // Most packets are full, and the others leave each pupil's cuts at different places.
    edit desk = desks[at]
    is_short = desk.sent == 0 or rng.chance(0.125)
    size = if is_short { 1 + rng.below(max_packet_size) } else { max_packet_size }
    packet = copy desk.page[desk.sent..].first_items(size)
    desk.sent += packet.size
    noise_owed += packet.size / 9
    count += 1
    @send(packet)

    if noise_owed >= max_packet_size {
      noise_owed -= max_packet_size
      @send(rng.bytes(max_packet_size))
    }

    // With the noise, this makes one packet in five.
    if rng.chance(0.273) {
      small = rng.bytes(40 + rng.below(61))
      noise_owed -= small.size
      @send(small)
    }
  }
}

fn main() -> u8 {
  args = Env.args()
  [order_arg, rounds_arg, ..] = args else return usage()
  order = Order.from_name("{order_arg}") else return usage()
  rounds = rounds_arg.to_int() else return usage()

  var link = Link {}, rng = random.new(2), paths = args[2..].reversed()
  for _ in 0..rounds {
    var pages = List<List<u8>>()
    while pages.sum(page => page.size) < round_size {
      path = paths.pop() else return usage()
      pages.push(io.read("{path}"))
    }

    link.run_round(order, pages, edit rng)
  }

  // A last frame that arrives shows any gap before it.
  link.queued.push([])
  link.flush(loss: 0.0)
  if link.delivered != link.fetched { panic("a packet never arrived") }

  percent = (100.0 * F64(link.carried) / F64(link.fetched)).to_fixed(2)
  Console.print("{link.fetched.with_commas()} bytes took {link.carried.with_commas()} ({percent}%)")
  Console.print(
    "{(link.encoding + link.decoding + link.feedback).ms()} ms: encoding {link.encoding.ms()}, "
      + "decoding {link.decoding.ms()}, feedback {link.feedback.ms()}"
  )
  0
}

fn usage() -> u8 {
  Log.line("usage: school staggered|together|shuffled ROUNDS PAGE..., with 10 MB for each round")
  2
}
