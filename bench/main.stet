// Times both ends, and measures the savings, on files of your own.
//
//   bench HISTORY_MIB PUPILS FILE...
//
// Every pupil fetches each file, cut at different places. Reports lag by 64 packets.

import io
import nevertwice { HistorySize, Receiver, Sender }

const packets_per_report = 64

fn main() -> u8 {
  args = Env.args()
  [history_arg, pupils_arg, _, ..] = args else return usage()
  history_mib = history_arg.to_int() else return usage()
  history_size = HistorySize.of(history_mib.checked_mul(1 << 20) else 0) else return usage()
  pupils = pupils_arg.to_int() else return usage()
  if not (1 <= pupils <= 100) { return usage() }

  files = args[2..].map(path => io.read("{path}"))
  var packets = List<[u8]>()
  for file in files {
    for pupil in 0..pupils {
      for packet in file.chunks(1460 - 7 * pupil) { packets.push(packet) }
    }
  }

  var sender = Sender.new(1, history_size), receiver = Receiver.new(history_size)
  var carried = 0, encoding = 0s, decoding = 0s
  for batch in packets.chunks(packets_per_report) {
    start = Clock.monotonic()
    frames = batch.map(packet => sender.encode(packet))
    encoded = Clock.monotonic()
    delivered = frames.map(frame => receiver.decode(frame))
    decoding += Clock.monotonic() - encoded
    encoding += encoded - start

    for i, packet in batch {
      if delivered[i] != packet { panic("a packet was changed") }
    }

    carried += frames.sum(frame => frame.size)
    _ = sender.handle_feedback(receiver.report())
  }

  total = packets.sum(packet => packet.size)
  percent = (100.0 * F64(carried) / F64(total)).to_fixed(2)
  Console.print("{total.with_commas()} bytes took {carried.with_commas()} ({percent}%)")
  Console.print("encoding {speed(total, encoding)}, decoding {speed(total, decoding)}")
  0
}

fn speed(bytes: Int, time: Duration) -> Text {
  "{(F64(bytes) / time.float_seconds() / 1e6).to_fixed(0)} MB/s"
}

fn usage() -> u8 {
  Log.line("usage: bench HISTORY_MIB PUPILS FILE..., with a power of two, and 1 to 100 pupils")
  2
}
