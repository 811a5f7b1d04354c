import system { FakeStdout }

test "every packet arrives, and the line carries under a tenth of the pages" {
  set_time_limit(120s)
  var stdout = FakeStdout.new()
  with Console = edit stdout { main() }

  printed = stdout.out.utf8_lossy()
  numbers = printed.replace(",", "").words().filter_map(word => word.to_int())
  [fetched, carried, carried_back, lost, _] = numbers else panic("it printed {printed}")
  expect carried + carried_back < fetched / 10 and lost > 0
  expect printed.contains("\nEach of the")
}
