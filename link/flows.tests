fn burst(start: Position, end: Position, flow: Flow?) -> Burst {
  Burst { span: Span { start, end }, flow }
}

// Sends a packet of ten bytes from each of these flows in turn.
fn after_packets(capacity: Size, senders: [Flow?]) -> Flows {
  var flows = Flows.new(capacity)
  for n, flow in senders { flows.add(Span { start: 10 * n, end: 10 * n + 10 }, flow) }
  flows
}

test "a flow's packets in a row are one burst, which a report has to cover whole" {
  var flows = after_packets(8, [1, 1, none, 2, 2])
  expect flows.around(each(0, 19)) == burst(0, 20, 1)
  expect flows.around(20) == burst(20, 30, none)
  expect flows.around(50) is none

  flows.forget_until(40)
  expect flows.bursts == [burst(30, 50, 2)]
}

test "the latest bursts are kept, and a forgotten one is never put down to another flow" {
  (capacity, count) = (each(0, 1, 3), each(1..15))
  flows = after_packets(capacity, List.filled_by(count, n => some(Int(n))))
  for n in 0..count {
    found = flows.around(10 * n)
    expect found == burst(10 * n, 10 * n + 10, n) or (found is none and n < count - capacity)
  }
}
