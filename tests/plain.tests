// Compares what the package saves with what a plain, slow matcher would.

import leb128
import nevertwice { HistorySize, Receiver, Sender, header_size }
import random { Rng }

// The plain matcher fingerprints every byte of every packet with a gear hash, and looks up and
// records every anchor. Nothing is ever lost here, so a report confirms the whole stream.
type Plain {
  history_size: Int,
  stream: List<u8> = [],
  confirmed_end: Int = 0,
  // The ends of each fingerprint's windows, in order.
  seen: Map<u64, List<Int>> = Map(),
}

const gear: List<u64> = make_gear()

fn make_gear() -> List<u64> {
  var rng = random.new(0)
  rng.bytes(8 * 256).load_le64s(number => number)
}

// Returns the size of the packet's frame.
fn Plain.encode(edit self, packet: [u8]) -> Int {
  start = @stream.size
  oldest = max(0, start - @history_size)
  var body = List.filled(4, u8(0)), done = 0, fingerprint = u64(0)
  for end in 1..=packet.size {
    fingerprint = (fingerprint <<% 2) +% gear[packet[end - 1]]
    if end < 32 or (fingerprint >> 59 != 0 and end < packet.size) { continue }

    edit earlier = @seen.get_or_insert(fingerprint, [])
    earlier.push(start + end)
    if end <= done { continue }

    source = earlier.last_where(at => oldest < at <= @confirmed_end) else continue
    behind = packet[done..end].common_suffix(@stream[oldest..source]).size
    ahead = packet[end..].common_prefix(@stream[source..@confirmed_end]).size
    if behind + ahead < 12 { continue }

    literal = packet[done..end - behind]
    body.extend(literal)
    for number in [literal.size, start - source + behind, behind + ahead] {
      leb128.put(edit body, u64(number))
    }

    done = end + ahead
  }

  if done < packet.size { leb128.put(edit body, u64(packet.size - done)) }
  body.extend(packet[done..])
  @stream.extend(packet)
  header_size + min(body.size, packet.size)
}

// Returns the packets of pupils who each begin a page when the one before is partway through it.
fn class_reading(page: [u8], pupils: Int, edit rng: Rng) -> List<List<u8>> {
  var timed = List<(Int, List<u8>)>()
  for pupil in 0..pupils {
    changed = rng.below(page.size)
    own = concat([page[..changed], "{pupil}", page[changed..]])
    var sent = 0
    while sent < own.size {
      time = pupil * page.size / 3 + sent
      packet = own[sent..].first_items(if rng.chance(0.3) { 1 + rng.below(1460) } else { 1460 })
      timed.push((time, packet))
      if rng.chance(0.25) { timed.push((time, rng.bytes(40 + rng.below(61)))) }
      sent += packet.size
    }
  }

  timed.sorted_by(each => each.0).map(each => each.1)
}

// The two choose different references, so it's what they put on the line that is compared.
unique type Both { sender: Sender, receiver: Receiver, plain: Plain }

// The size of some packets, and of their frames from the package and from the plain matcher.
data Carried { packets: Int = 0, tuned: Int = 0, plain: Int = 0 }

fn Both.new(history_size: HistorySize) -> Both {
  Both {
    sender: Sender.new(1, history_size),
    receiver: Receiver.new(history_size),
    plain: Plain { history_size },
  }
}

fn Both.carry(edit self, packets: [List<u8>]) -> Carried {
  var carried = Carried {}
  for n, packet in packets {
    frame = @sender.encode(packet)
    expect @receiver.decode(frame) == packet
    carried.packets += packet.size
    carried.tuned += frame.size
    carried.plain += @plain.encode(packet)
    if n % 2 == 1 {
      _ = @sender.handle_feedback(@receiver.report())
      @plain.confirmed_end = @plain.stream.size
    }
  }

  carried
}

fn expect_as_good_as_plain(packets: [List<u8>], history_size: HistorySize) {
  var both = Both.new(history_size)
  carried = both.carry(packets)
  expect carried.plain < carried.packets / 2
  expect carried.tuned <= carried.plain + carried.packets / 50
}

// It was once a file of this package. It's only sample text now, so don't bring it up to date.
const real_text: [u8] = embed "sample.txt"

test "real text saves what the plain matcher does, to within 2% of its size" {
  set_time_limit(120s)
  var rng = random.new(1)
  expect_as_good_as_plain(class_reading(real_text, 30, edit rng), each(1 << 15, 1 << 20))
}

test "so do generated pages, of few letters or many" {
  set_time_limit(120s)
  var rng = random.new(each(0..4))
  letters = each(2, 4, 26, 256)
  page = List.filled_by(8000, _ => u8(rng.below(letters)))
  expect_as_good_as_plain(class_reading(page, 12, edit rng), 1 << 15)
}

fn cut(page: [u8], size: Int) -> List<List<u8>> { page.chunks(size).map(piece => copy piece) }

fn shuffled(take packets: List<List<u8>>, edit rng: Rng) -> List<List<u8>> {
  rng.shuffle(edit packets)
  packets
}

// Returns both matchers once a page has been fetched so many times. The history holds four copies.
fn after_fetching(page: [u8], fetches: Int) -> Both {
  var both = Both.new(1 << 17)
  for _ in 0..fetches { _ = both.carry(cut(page, 1500)) }
  both
}

test "short pieces of a page save as much in any order, however often it has been fetched" {
  set_time_limit(120s)
  (fetches, piece_size) = (each(1, 3, 8), each(64, 100, 300, 1000))

  // The two have different anchors, so on one page either may be luckier with the shortest pieces.
  runs = List.filled_by(8, seed => {
    var rng = random.new(seed)
    page = rng.bytes(30_000)
    var both = after_fetching(page, fetches)
    both.carry(shuffled(cut(page, piece_size), edit rng))
  })

  expect runs.sum(run => run.tuned - run.plain) <= runs.sum(run => run.packets) / 50
}

test "once its first copy has gone, they take little of their size, and again the second time" {
  set_time_limit(120s)
  var rng = random.new(each(0..3))
  page = rng.bytes(30_000)
  var both = after_fetching(page, 8)
  (piece_size, max_percent) = each((100, 40), (300, 11), (600, 6), (1000, 4))
  first = both.carry(shuffled(cut(page, piece_size), edit rng))
  expect first.tuned <= first.packets * max_percent / 100

  second = both.carry(shuffled(cut(page, piece_size), edit rng))
  expect second.tuned <= second.plain + second.packets / 50
}
