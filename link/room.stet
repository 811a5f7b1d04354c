// The packets that are waiting, in the order of their offers and by flow.

import sorted { SortedMap }
import ./anchors { Anchors }
import ./flows { Flow }

// A length of time.
pub type Milliseconds = Int where it >= 0

// How many bytes of packets may wait, and for how long. If either is 0, nothing waits.
pub data WaitingRoom { size: Size, max_wait: Milliseconds }

// A packet can only wait for bytes whose flow is remembered (flows.stet).
internal fn WaitingRoom.bursts_to_remember(self) -> Size {
  if @size == 0 or @max_wait == 0 { 0 } else { max(1024, @size / 32) }
}

// Offers are numbered from 0, so the oldest packet has the lowest ticket.
pub type Ticket = Int

pub data Waiting { ticket: Ticket, flow: Flow, due: Int, packet: List<u8>, anchors: Anchors }

// Even an empty packet takes some room, so that there's a limit to how many wait.
pub fn space_for(packet: [u8]) -> Int { packet.size + 16 }

// A flow has no queue of its own, since that would keep its memory after it had drained.
pub type Room {
  pub readonly limits: WaitingRoom,
  // The latest time that it has been told.
  pub readonly now: Int = Int.min_value(),
  pub readonly used: Size = 0,
  next_ticket: Ticket = 0,
  by_age: SortedMap<Ticket, Waiting> = SortedMap.new(),
  by_flow: SortedMap<(Flow, Ticket), ()> = SortedMap.new(),
}

pub fn Room.new(limits: WaitingRoom) -> Room { Room { limits } }

pub fn Room.set_time(edit self, now: Int) { @now = max(@now, now) }

pub fn Room.count(self) -> Size { @by_age.size }

pub fn Room.oldest(self) -> read Waiting? { (try @by_age.first()).value }

pub fn Room.first_of(self, flow: Flow) -> read Waiting? {
  var later = @by_flow.iter().at_least((flow, 0))
  (its_flow, ticket) = (try later.next()).key
  if its_flow != flow { return none }
  @by_age.get(ticket)
}

// Whether a packet could wait if the room were empty.
pub fn Room.could_hold(self, packet: [u8]) -> Bool {
  space_for(packet) <= @limits.size and @limits.max_wait > 0
}

pub fn Room.add(edit self, flow: Flow, packet: [u8], take anchors: Anchors) -> Ticket {
  require @used + space_for(packet) <= @limits.size

  ticket = @next_ticket
  @next_ticket += 1
  @used += space_for(packet)

  // A wait that would run past the last time there is ends then.
  due = @now.saturating_add(@limits.max_wait)
  _ = @by_age.put(ticket, Waiting { ticket, flow, due, packet, anchors })
  _ = @by_flow.put((flow, ticket), ())
  ticket
}

// Removes the first of a flow's packets. There's no other way out, so a flow stays in order.
pub fn Room.remove_first_of(edit self, flow: Flow) -> Waiting? {
  ticket = (try @first_of(flow)).ticket
  waiting = try @by_age.remove(ticket)
  _ = @by_flow.remove((flow, ticket))
  @used -= space_for(waiting.packet)
  waiting
}
