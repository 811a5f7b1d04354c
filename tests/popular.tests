// A page costs no more for being popular, while its first copy is in both histories.

import random
import ./helpers { Fetch, Link, noise }

const page = noise(1, 200_000)

test "two pupils who fetch short pieces at once each take what one alone does" {
  set_time_limit(120s)
  how = each(
    Fetch { piece_size: 100, is_shuffled: true },
    Fetch { piece_size: 256, prefix_size: 40 },
  )
  carried = [1, 2].map(pupils => {
    var link = Link.new()
    link.fetch(page)
    link.fetch(noise(3, 8_000_000))
    link.fetch(page[7..], Fetch { ..how, pupils })
  })

  for own in carried[1] { expect own <= carried[0][0] * 11 / 10 }
}

test "so does the next pupil, after a class has fetched it in small packets" {
  set_time_limit(120s)
  var link = Link.new()
  link.fetch(page)
  link.fetch(page, Fetch { piece_size: each(256, 536), pupils: 30 })
  expect link.fetch(page[7..], Fetch { is_shuffled: true })[0] <= 3918
}

fn any_fetch(edit rng: random.Rng) -> Fetch {
  Fetch {
    piece_size: 64 + rng.below(32 << rng.below(7)),
    pupils: 1 + rng.below(4),
    is_shuffled: rng.chance(0.5),
    prefix_size: 40 * rng.below(2),
    seed: rng.below(1 << 32),
  }
}

test "however others have fetched a page since, each pupil takes what one alone does" (seed: u64) {
  set_time_limit(120s)
  var rng = random.new(seed), popular = Link.new(1 << 20), quiet = Link.new(1 << 20)
  short_page = rng.bytes(40_000)
  for bytes in [short_page, rng.bytes(rng.below(200_000))] {
    popular.fetch(bytes)
    quiet.fetch(bytes)
  }

  for _ in 0..rng.below(3) { popular.fetch(short_page, any_fetch(edit rng)) }

  how = any_fetch(edit rng)
  alone = quiet.fetch(short_page[7..], Fetch { ..how, pupils: 1 })[0]
  for own in popular.fetch(short_page[7..], how) { expect own <= alone * 11 / 10 }
}
