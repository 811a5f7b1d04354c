import /tests/helpers { noise }

const source: [u8] = embed "../tests/sample.txt"

// Real text as HTML, whose markup repeats all through it as a real page's does.
fn listing() -> List<u8> {
  var html = List<u8>()
  for number, line in source.split('\n').list() {
    html.extend("<tr><td><a href=\"#L{number}\" id=\"L{number}\">{number}</a></td><td>")
    for word in line.words() {
      class = if word[0].is_letter() { "identifier" } else { "punctuation" }
      html.append(concat(["<span class=\"token {class}\" translate=\"no\">", word, "</span> "]))
    }

    html.extend("</td></tr>\n")
  }

  copy html.first_items(page_size)
}

fn random_page() -> List<u8> { noise(7, page_size) }

test "with no room, nearly every copy goes in full" {
  set_time_limit(120s)
  expect 88.0 < fetch_at_once(random_page(), Setup { room_size: 0 }).percent() < 89.0
}

test "with one, a page takes 7%, or 11% if each packet has 40 bytes of its own" {
  set_time_limit(120s)
  (prefix_size, max_percent) = each((0, 7.0), (40, 11.0))
  expect fetch_at_once(each(random_page(), listing()), Setup { prefix_size }).percent()
    <= max_percent
}

test "it takes 9% on a line that loses one frame in twenty, and the answers take 1%" {
  set_time_limit(120s)
  setup = Setup { loss: 0.05, seed: each(1..=3) }
  outcome = fetch_at_once(each(random_page(), listing()), setup)
  expect outcome.percent() <= 9.0 and 0.0 < outcome.answers_percent() <= 1.0
}

test "a long page takes 15% on a line that loses one frame in five, or 6% if it's fetched in turn" {
  set_time_limit(120s)
  (setup, max_percent) = each((Setup {}, 15.0), (Setup { room_size: 0, start_step: 2 }, 6.0))
  page = noise(7, 2_000_000)
  runs = List.filled_by(5, seed => {
    fetch_at_once(page, Setup { ..setup, size_step: 0, loss: 0.2, seed }).percent()
  })

  expect runs.sum() / 5.0 <= max_percent
}
