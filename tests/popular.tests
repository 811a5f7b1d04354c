// A page costs no more for being popular, while its first copy is in both histories.

import nevertwice { HistorySize, Receiver, Sender }
import random

const page = noise(1, 200_000)

fn noise(seed: Int, size: Size) -> List<u8> {
  var rng = random.new(seed)
  rng.bytes(size)
}

// The pupils take turns, packet by packet.
data Fetch {
  piece_size: Int = 1460,
  pupils: Int = 1,
  is_shuffled: Bool = false,
  // How many bytes that never repeat are in front of each packet.
  prefix_size: Size = 0,
  seed: Int = 2,
}

unique type Link { sender: Sender, receiver: Receiver }

fn Link.new(history_size: HistorySize = 1 << 24) -> Link {
  Link { sender: Sender.new(1, history_size), receiver: Receiver.new(history_size) }
}

fn Link.report(edit self) { _ = @sender.handle_feedback(@receiver.report()) }

// Reports after every sixteen packets and at the end. Returns what each pupil's frames take.
fn Link.fetch(edit self, bytes: [u8], how: Fetch = Fetch {}) -> ignorable List<Int> {
  var rng = random.new(how.seed), pieces = bytes.chunks(how.piece_size).list()
  if how.is_shuffled { rng.shuffle(edit pieces) }

  var carried = List.filled(how.pupils, 0), sent = 0
  for piece in pieces {
    for edit own in carried {
      packet = concat([rng.bytes(how.prefix_size), piece])
      frame = @sender.encode(packet)
      expect @receiver.decode(frame) == packet
      own += frame.size
      sent += 1
      if sent % 16 == 0 { @report() }
    }
  }

  @report()
  carried
}

test "two pupils who fetch short pieces at once each take what one alone does" {
  set_time_limit(120s)
  how = each(
    Fetch { piece_size: 100, is_shuffled: true },
    Fetch { piece_size: 256, prefix_size: 40 },
  )
  carried = [1, 2].map(pupils => {
    var link = Link.new()
    link.fetch(page)
    link.fetch(noise(3, 8_000_000))
    link.fetch(page[7..], Fetch { ..how, pupils })
  })

  for own in carried[1] { expect own <= carried[0][0] * 11 / 10 }
}

test "so does the next pupil, after a class has fetched it in small packets" {
  set_time_limit(120s)
  var link = Link.new()
  link.fetch(page)
  link.fetch(page, Fetch { piece_size: each(256, 536), pupils: 30 })
  expect link.fetch(page[7..], Fetch { is_shuffled: true })[0] <= 3918
}

fn any_fetch(edit rng: random.Rng) -> Fetch {
  Fetch {
    piece_size: 64 + rng.below(32 << rng.below(7)),
    pupils: 1 + rng.below(4),
    is_shuffled: rng.chance(0.5),
    prefix_size: 40 * rng.below(2),
    seed: rng.below(1 << 32),
  }
}

test "however others have fetched a page since, each pupil takes what one alone does" (seed: u64) {
  set_time_limit(120s)
  var rng = random.new(seed), popular = Link.new(1 << 20), quiet = Link.new(1 << 20)
  short_page = rng.bytes(40_000)
  for bytes in [short_page, rng.bytes(rng.below(200_000))] {
    popular.fetch(bytes)
    quiet.fetch(bytes)
  }

  for _ in 0..rng.below(3) { popular.fetch(short_page, any_fetch(edit rng)) }

  how = any_fetch(edit rng)
  alone = quiet.fetch(short_page[7..], Fetch { ..how, pupils: 1 })[0]
  for own in popular.fetch(short_page[7..], how) { expect own <= alone * 11 / 10 }
}
