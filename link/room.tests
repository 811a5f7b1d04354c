fn Room.put(edit self, flow: Flow, packet: Str) { _ = @add(flow, packet, anchors.scan(packet)) }

test "each flow's packets come out in order, and give back their space" {
  var room = Room.new(WaitingRoom { size: 100, max_wait: 5 })
  (one, other) = each((1, 2), (0, -1), (Int.max_value(), Int.min_value()))
  room.put(one, "uno")
  room.put(other, "")
  room.put(one, "tres")
  expect room.count() == 3 and room.used == 55
  expect room.remove_first_of(7) is none

  expect room.remove_first_of(one)?.packet == "uno".bytes
  expect room.oldest()?.flow == other
  expect room.remove_first_of(one)?.packet == "tres".bytes
  expect room.first_of(one) is none and room.used == 16
}

test "a packet is due the longest wait after the latest time" {
  (latest, max_wait, due) = each((10, 5, 15), (-10, 5, -5), (10, Int.max_value(), Int.max_value()))
  var room = Room.new(WaitingRoom { size: 100, max_wait })
  room.set_time(latest)
  room.set_time(latest - 1)
  room.put(1, "uno")
  expect room.oldest()?.due == due
}
