// A new sender that reuses a session counts on bytes of the old one's. No packet comes of that.

import crc
import nevertwice { Receiver, Sender, Span }
import random
import xxh

fn with_crc32c(bytes: [u8]) -> List<u8> { concat([bytes, crc.crc32c(0, bytes).le_bytes()]) }

// Has a new sender lose its first copy of a packet, and take an old report as confirming it.
fn expect_refused_then_recovered(edit receiver: Receiver, old_report: [u8], packet: [u8]) {
  var sender = Sender.new(7, 1 << 20)
  _lost = sender.encode(packet)
  _ = sender.handle_feedback(old_report)

  span = Span { start: packet.size, end: 2 * packet.size }
  _ = receiver.decode(sender.encode(packet)) catch refusal {
    expect refusal is :needs_literal(wanted, _) and wanted == span
    resent = sender.handle_feedback(receiver.request(span))
    expect resent.map(frame => receiver.decode(frame)) == [packet]
    return
  }

  panic("a packet was rebuilt from the old sender's bytes")
}

test "a packet that ends in its own CRC-32C isn't swapped for an old one" {
  var rng = random.new(1), old_sender = Sender.new(7, 1 << 20), receiver = Receiver.new(1 << 20)
  _ = receiver.decode(old_sender.encode(with_crc32c(rng.bytes(996))))
  report = receiver.report()
  expect_refused_then_recovered(edit receiver, report, with_crc32c(rng.bytes(996)))
}

test "nor is it taken for a repeat of the old one in its place" {
  var rng = random.new(1), old_sender = Sender.new(7, 1024), receiver = Receiver.new(1024)
  _ = receiver.decode(old_sender.encode(with_crc32c(rng.bytes(996))))
  report = receiver.report()

  // This overwrites what the new frame will refer to.
  _ = receiver.decode(old_sender.encode(with_crc32c(rng.bytes(996))))
  expect_refused_then_recovered(edit receiver, report, with_crc32c(rng.bytes(996)))
}

// The checksums that a packet may carry. Each of the CRCs and sums cancels out in another of its
// own kind, so none of those would do as the check of a rebuilt packet.
type Trailer = nothing | crc32c | crc32 | crc64 | mpeg_crc | sum | parity | xxh32 | half_xxh64

const mpeg = crc.HighCrc.of(0x04c1_1db7, 32)

fn with_trailer(take bytes: List<u8>, trailer: Trailer) -> List<u8> {
  var sum = u32(0), parity = u32(0)
  for at in 0..bytes.size by 4 {
    sum = sum +% bytes.load_le32(at)
    parity ^= bytes.load_le32(at)
  }

  match trailer {
    :nothing => {}
    :crc32c => bytes.put_le32(crc.crc32c(0, bytes))
    :crc32 => bytes.put_le32(crc.crc32(0, bytes))
    :crc64 => bytes.put_le64(crc.crc64(0, bytes))
    :mpeg_crc => bytes.put_be32(mpeg.update_raw(0xffff_ffff, bytes))
    :sum => bytes.put_le32(~sum)
    :parity => bytes.put_le32(parity)
    :xxh32 => bytes.put_le32(xxh.xxh32(bytes))
    :half_xxh64 => bytes.put_le32(u32.wrap(xxh.xxh64(bytes)))
  }

  bytes
}

fn checked_records(count: Int, size: Size, trailer: Trailer, edit rng: random.Rng) -> List<u8> {
  List.filled_by(count, _ => with_trailer(rng.bytes(size), trailer)).flatten()
}

test "whatever checksums packets carry, a new one never passes for an old one" (seed: u64) {
  var rng = random.new(seed)
  (count, size) = (1 + rng.below(3), 4 * (8 + rng.below(60)))
  for trailer in Trailer.all {
    var old_sender = Sender.new(7, 1024), receiver = Receiver.new(1024)
    _ = receiver.decode(old_sender.encode(checked_records(count, size, trailer, edit rng)))
    report = receiver.report()

    // The receiver may hold another packet in the new one's place, and may have lost the first.
    for _ in 0..rng.below(3) {
      _ = receiver.decode(old_sender.encode(checked_records(count, size, trailer, edit rng)))
    }

    packet = checked_records(count, size, trailer, edit rng)
    expect_refused_then_recovered(edit receiver, report, packet)
  }
}
