// Each packet's flow is its ticket. The older ones count on later positions.
fn holding_three() -> Agenda {
  var agenda = Agenda.new()
  for ticket in 1..=3 { agenda.hold(ticket, ticket, counts_on: 400 - 100 * ticket) }
  agenda
}

fn Agenda.next_from(edit self, reachable_from: Position) -> Flow? {
  @reopen(reachable_from)
  @next()
}

test "a report has every held packet judged again, oldest first, but only once" {
  var agenda = holding_three()
  agenda.note_report()
  expect agenda.next_from(0) == 1
  agenda.hold(1, 1, counts_on: 500)
  agenda.remove(2)
  expect agenda.next_from(0) == 3
  expect agenda.next_from(0) is none
}

test "without a report, only the packets whose bytes are out of reach are" {
  var agenda = holding_three()
  expect agenda.next_from(100) is none
  agenda.remove(3)
  agenda.add(4, 4)
  expect agenda.next_from(201) == 2
  expect agenda.next_from(201) == 4
  expect agenda.next_from(201) is none
}
