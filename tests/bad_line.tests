// Runs both ends over a line that loses, repeats, reorders and damages messages in each direction,
// beside a plain model that remembers everything.

import crc
import leb128
import nevertwice { HistorySize, Receiver, Sender, Span, WaitingRoom, header_size }
import random { Rng }
import ./helpers { position_of }

// A frame on the line, with the packet that it stands for.
data Frame { bytes: List<u8>, session: u32, start: Int, packet: List<u8> }

// Feedback on the line. A report comes with the positions that had been delivered when it was made.
data Feedback { bytes: List<u8>, session: u32, vouches_for: List<Bool> }

data Offer { flow: Int, packet: List<u8>, due: Int }

// All that the current sender has sent, and a flag for each position.
data Model {
  session: u32,
  stream: List<u8> = [],
  packets: Map<Int, List<u8>> = Map(),
  delivered: List<Bool> = [],
  confirmed: List<Bool> = [],
  waiting: List<Offer> = [],
}

unique type Run {
  rng: Rng,
  pages: List<u8>,
  sender: Sender,
  receiver: Receiver,
  room: WaitingRoom,
  now: Int = 0,
  waits: Int = 0,
  model: Model = Model { session: 1 },
  frames: List<Frame> = [],
  feedback: List<Feedback> = [],
  references: Int = 0,
  short_answers: Int = 0,
  causes: Set<nevertwice.Cause> = Set(),
}

// With a room, most packets are offered.
fn Run.new(seed: u64, room_size: Size = 0) -> Run {
  var rng = random.new(seed)

  // The pages have runs and a small alphabet, as well as noise.
  pages = concat([rng.bytes(900), List.filled(300, u8(0)), rng.bytes(600).map(byte => byte % 2)])
  room = WaitingRoom { size: room_size, max_wait: 12 }
  sender = Sender.new(1, any_size(edit rng), room)
  receiver = Receiver.new(any_size(edit rng))
  Run { rng, pages, sender, receiver, room }
}

fn any_size(edit rng: Rng) -> HistorySize { 1024 << rng.below(5) }

fn number(frame: [u8], edit at: Int) -> Int {
  Int(leb128.read(frame, edit at) else panic("cut short"))
}

// Reads a frame against the whole stream, and expects each byte that it refers to to be confirmed.
fn Run.read_plainly(edit self, frame: [u8]) -> List<u8> {
  if frame[4] != 2 { return copy frame[16..] }

  var packet = List<u8>(), at = 20
  while at < frame.size {
    for _ in 0..number(frame, edit at) {
      packet.push(frame[at])
      at += 1
    }

    if at == frame.size { break }
    source = position_of(frame) - number(frame, edit at)
    for position in source..source + number(frame, edit at) {
      expect @model.confirmed[position]
      packet.push(@model.stream[position])
    }

    @references += 1
  }

  packet
}

fn Run.send(edit self) {
  from = @rng.below(@pages.size)
  size = if @rng.chance(0.05) { @rng.below(1800) } else { @rng.below(400) }
  var packet = copy @pages[from..].first_items(size)
  if not packet.is_empty() and @rng.chance(0.3) {
    at = @rng.below(packet.size)
    packet[at] ^= 1
  }

  if @room.size > 0 and @rng.chance(0.9) { return @offer(packet) }
  bytes = @sender.encode(packet)
  @put_on_line(bytes, packet)
}

// The time goes up with each offer, and is added to its packet to tell that from the others.
fn Run.offer(edit self, text: [u8]) {
  @now += 1
  offer = Offer {
    flow: @rng.below(4),
    packet: concat([text, " {@now}"]),
    due: @now + @room.max_wait,
  }

  @model.waiting.push(offer)
  for bytes in @sender.offer(offer.packet, offer.flow, @now) {
    packet = @read_plainly(bytes)
    at = @model.waiting.find_where(each => each.packet == packet) else panic("it isn't waiting")
    flow = @model.waiting.remove(at).flow
    expect @model.waiting[..at].all(earlier => earlier.flow != flow)
    @put_on_line(bytes, packet)
  }

  expect @sender.waiting_count() == @model.waiting.size
  expect @model.waiting.all(each => each.due > @now)
  expect @model.waiting.sum(each => each.packet.size + 16) <= @room.size
  @waits += Int(@model.waiting.has(offer))
}

fn Run.put_on_line(edit self, bytes: [u8], packet: [u8]) {
  expect position_of(bytes) == @model.stream.size
  expect bytes.size <= packet.size + header_size
  expect @read_plainly(bytes) == packet

  start = @model.stream.size
  @model.stream.extend(packet)
  @model.delivered.grow_by(packet.size, false)
  @model.confirmed.grow_by(packet.size, false)
  @model.packets[start] = packet
  @frames.push(Frame { bytes, session: @model.session, start, packet })
}

fn Run.deliver(edit self, frame: Frame) {
  is_current = frame.session == @model.session
  span = Span { start: frame.start, end: frame.start + frame.packet.size }
  packet = @receiver.decode(frame.bytes) catch e {
    match e {
      :damaged => panic("a sound frame was called damaged")
      :duplicate => expect not is_current or @model.delivered[span.start]
      :needs_literal(wanted, cause) => {
        // The checksum is only a last defense, and isn't needed while sessions differ.
        expect wanted == span and cause != :different
        @causes.add(cause)
        @request(wanted, frame.session)
      }
    }

    return
  }

  expect packet == frame.packet
  if is_current { @model.delivered[span.start..span.end].fill(true) }
}

fn Run.request(edit self, span: Span, session: u32) {
  @feedback.push(Feedback { bytes: @receiver.request(span), session, vouches_for: [] })
}

fn Run.report(edit self) -> Feedback {
  bytes = @receiver.report(max_gaps: @rng.below(4))
  Feedback { bytes, session: bytes.load_le32(12), vouches_for: @model.delivered }
}

fn Run.hear(edit self, feedback: Feedback) {
  resent = @sender.handle_feedback(feedback.bytes) catch :overwritten { return }
  if feedback.session == @model.session {
    for position, is_delivered in feedback.vouches_for {
      if is_delivered { @model.confirmed[position] = true }
    }
  }

  for bytes in resent {
    start = position_of(bytes)
    packet = @model.packets[start]
    expect @read_plainly(bytes) == packet and bytes.size <= packet.size + header_size
    @short_answers += Int(bytes.size < packet.size)
    @frames.push(Frame { bytes, session: @model.session, start, packet })
  }
}

// Takes a message off the line. It's mostly the oldest, and may be lost, or left to arrive again.
fn next_arrival<T: Copy + Owned>(edit line: List<T>, edit rng: Rng) -> T? {
  if line.is_empty() { return none }

  // Without this, the backlog would soon be longer than the history, and nothing would be replaced.
  if line.size > 8 { line.remove_range(0, line.size - 4) }
  at = if rng.chance(0.8) { 0 } else { rng.below(line.size) }
  message = line.remove(at)
  if rng.chance(0.1) { line.push(message) }
  if rng.chance(0.1) { none } else { message }
}

fn damaged(message: [u8], edit rng: Rng) -> List<u8> {
  var bytes = copy message
  at = rng.below(bytes.size)
  bytes[at] ^= u8(1 + rng.below(255))
  bytes
}

fn Run.step(edit self) {
  match @rng.below(200) {
    0..=59 => @send()
    60..=134 => if next_arrival(edit @frames, edit @rng) is some(frame) {
      expect @receiver.decode(damaged(frame.bytes, edit @rng)) fails :damaged
      @deliver(frame)
    }
    135..=159 => {
      report = @report()
      @feedback.push(report)
    }
    160..=194 => if next_arrival(edit @feedback, edit @rng) is some(feedback) {
      expect @sender.handle_feedback(damaged(feedback.bytes, edit @rng)) fails :damaged
      @hear(feedback)
    }
    195..=197 => for gap in @receiver.gaps() { @request(gap, @model.session) }
    198 => @receiver = Receiver.new(any_size(edit @rng))
    else => {
      @model = Model { session: @model.session + 1 }
      @sender = Sender.new(@model.session, any_size(edit @rng), @room)
    }
  }
}

test "whatever the line does, packets are exact and references are confirmed" (seed: u64) {
  var run = Run.new(seed)
  for _ in 0..300 { run.step() }

  // One frame and one report get through, so nothing is on its way and holding a place in the
  // index.
  _ = run.receiver.decode(run.sender.encode("hola"))
  _ = run.sender.handle_feedback(run.receiver.report())

  // From then on, a packet costs one reference the second time that it's sent.
  fresh = run.rng.bytes(100)
  expect run.receiver.decode(run.sender.encode(fresh)) == fresh
  _ = run.sender.handle_feedback(run.receiver.report())
  again = run.sender.encode(fresh)
  expect run.receiver.decode(again) == fresh and again.size == header_size + 7
}

test "so are offered ones, and each leaves once, in its flow's order and on time" (seed: u64) {
  set_time_limit(120s)
  var run = Run.new(seed, room_size: 1200)
  for _ in 0..300 { run.step() }
}

test "a long run with a room has packets that wait" {
  var run = Run.new(1, room_size: 1200)
  for _ in 0..5000 { run.step() }
  expect run.waits > 100 and run.references > 250
}

test "a long run meets references, and each way that one can fail" {
  var run = Run.new(1)
  for _ in 0..10_000 { run.step() }
  expect run.references > 500 and run.short_answers > 20
  expect run.causes.has(:missing) and run.causes.has(:overwritten)
}

test "asking for the gaps until there are none delivers every packet exactly once" (seed: u64) {
  var rng = random.new(seed), sender = Sender.new(1, 1 << 14), receiver = Receiver.new(1 << 14)
  page = rng.bytes(600)
  packets = List.filled_by(25, n => concat(["{n}", page[rng.below(300)..]]))
  var delivered = List<List<u8>>()
  for n, packet in packets {
    frame = sender.encode(packet)
    if n == packets.size - 1 or rng.chance(0.7) { delivered.push(receiver.decode(frame)) }
    if rng.chance(0.5) { _ = sender.handle_feedback(receiver.report()) }
  }

  while receiver.gaps().first() is some(gap) {
    for frame in sender.handle_feedback(receiver.request(gap)) {
      if rng.chance(0.7) { delivered.push(receiver.decode(frame)) }
    }
  }

  expect delivered.sorted() == packets.sorted()
}

// A checksum stops nearly every damaged message, so these get a new one, to reach the code behind
// it.
test "a forged message can't crash either end, or make the sender's frames wrong" (seed: u64) {
  set_time_limit(120s)
  var run = Run.new(seed, room_size: each(0, 1200))
  for _ in 0..40 {
    run.send()
    report = run.receiver.report()
    request = run.receiver.request(Span { start: 0, end: run.model.stream.size })
    if run.frames.is_empty() { continue }
    frame = run.frames.remove(0)
    for message in [frame.bytes, report, request] {
      var forged = damaged(message.first_items(16 + run.rng.below(30)), edit run.rng)
      forged.store_le32(0, crc.crc32c(0, forged[4..]))
      _ = run.receiver.decode(forged) catch _ { [] }
      _ = run.sender.handle_feedback(forged) catch _ { [] }
      _ = run.receiver.gaps()
    }

    _ = run.receiver.decode(frame.bytes) catch _ { [] }
    _ = run.sender.handle_feedback(report) catch _ { [] }

    // A forged report can confirm anything that was sent.
    run.model.confirmed.fill(true)
  }
}
