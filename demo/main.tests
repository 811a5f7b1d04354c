import system { FakeStdout }

test "every packet arrives, and with a room the line carries under a tenth of the pages" {
  set_time_limit(120s)
  var stdout = FakeStdout.new()
  with Console = edit stdout { main() }

  printed = stdout.out.utf8_lossy()
  [without, with_room] = printed.split_text("\n\n").list() else panic("it printed {printed}")
  expect percent_carried(without) > 50 and percent_carried(with_room) < 10
}

fn percent_carried(printed: Str) -> Int {
  numbers = printed.replace(",", "").words().filter_map(word => word.to_int())
  [fetched, carried, carried_back, lost, _] = numbers else panic("it printed {printed}")
  expect lost > 0 and printed.contains("\nEach of the")
  100 * (carried + carried_back) / fetched
}

fn new_link(seed: u64) -> Link {
  Link { town: Sender.new(1, 1024), school: Receiver.new(1024), rng: random.new(seed) }
}

test "a packet that's lost when no other follows it still arrives" {
  var link = new_link(1)
  _lost = link.town.encode("adiós")
  for _ in 0..5 { link.catch_up() }
  expect link.delivered == ["adiós".bytes]
}

test "whichever frames are lost, the timer brings each packet once" (seed: u64, losses: [Bool; 6]) {
  var link = new_link(seed)
  packets = List.filled_by(losses.size, n => concat(["paquete {n}"]))
  for n, packet in packets {
    frame = link.town.encode(packet)
    if not losses[n] { link.carry_frame(frame) }
  }

  for _ in 0..10 { link.catch_up() }
  expect link.delivered.sorted() == packets
}
