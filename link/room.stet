// The packets that are waiting, in the order of their offers and by flow.

import sorted { SortedMap }
import ./anchors { Anchors }
import ./flows { Flow }

// A length of time.
pub type Milliseconds = Int where it >= 0

// How many bytes of packets may wait, and for how long. If either is 0, nothing waits.
pub data WaitingRoom { size: Size, max_wait: Milliseconds }

pub const no_room = WaitingRoom { size: 0, max_wait: 0 }

// A packet can only wait for bytes whose flow is remembered (flows.stet).
internal fn WaitingRoom.bursts_to_remember(self) -> Size {
  if @size == 0 or @max_wait == 0 { 0 } else { max(1024, @size / 32) }
}

// Offers are numbered from 0, so the oldest packet has the lowest ticket.
pub type Ticket = Size

pub data Waiting { ticket: Ticket, flow: Flow, due: Int, packet: List<u8>, anchors: Anchors }

// What the claims remember of an offer.
pub spec data Offer { flow: Flow, packet: List<u8>, due: Int }

// Even an empty packet takes some room, so that there's a limit to how many wait.
pub fn space_for(packet: [u8]) -> Int { packet.size + 16 }

// A flow has no queue of its own, since that would keep its memory after it had drained.
pub type Room {
  pub readonly limits: WaitingRoom,
  // The latest time that it has been told.
  pub readonly now: Int = Int.min_value(),
  pub readonly used: Size = 0,
  next_ticket: Ticket = 0,
  by_age: SortedMap<Ticket, Waiting> = SortedMap.new(),
  by_flow: SortedMap<(Flow, Ticket), ()> = SortedMap.new(),
  // Every offer by its ticket, and the tickets in the order that they left. They're only for
  // proofs.
  pub readonly offered: ProofOnly<List<Offer>> = proof_only([]),
  pub readonly left: ProofOnly<List<Ticket>> = proof_only([]),
}
  // Rule 10: the waiting packets fit.
  claim @used == @by_age.entries().sum(entry => entry.value.packet.size + 16)
  claim @used <= @limits.size

  // Rule 9: each packet is either waiting or has left.
  claim @offered.size == @next_ticket
  claim every ticket in @left { ticket < @offered.size }
  claim every ticket in 0..@offered.size { @is_waiting(ticket) != @has_left(ticket) }

  // None has left twice, or ahead of an earlier one of its flow.
  claim every j, later in @left {
    every i in 0..j {
      @left[i] < later or @offered[@left[i]].flow != @offered[later].flow
    }
  }

  claim every entry in @by_age.entries() {
    every ticket in @left {
      ticket < entry.key or @offered[ticket].flow != entry.value.flow
    }
  }

  // Packets fall due in the order of their offers.
  claim every j, later in @offered {
    later.due <= @due_if_offered() and every i in 0..j { @offered[i].due <= later.due }
  }

  // Both maps have the same packets, just as they were offered.
  claim @by_age.is_valid() and @by_flow.is_valid()
  claim every entry in @by_age.entries() {
    entry.key == entry.value.ticket
      and @was_offered(entry.value)
      and any other in @by_flow.entries() { other.key == (entry.value.flow, entry.key) }
  }

  claim every entry in @by_flow.entries() {
    any other in @by_age.entries() { entry.key == (other.value.flow, other.key) }
  }

  claim every method { @limits == old @limits }

pub fn Room.new(limits: WaitingRoom) -> Room {
  claim result.limits == limits and result.offered.is_empty()

  Room { limits }
}

pub fn Room.set_time(edit self, now: Int) { @now = max(@now, now) }

pub fn Room.count(self) -> Size { @by_age.size }

pub fn Room.oldest(self) -> read Waiting? {
  claim if result is some(oldest) {
    @has(oldest) and every ticket in 0..oldest.ticket { not @is_waiting(ticket) }
  } else {
    @used == 0 and @is_empty()
  }

  (try @by_age.first()).value
}

pub fn Room.first_of(self, flow: Flow) -> read Waiting? {
  claim if result is some(first) {
    @has(first) and first.flow == flow and @has_none_of(flow, first.ticket)
  } else {
    @has_none_of(flow, @offered.size)
  }

  var later = @by_flow.iter().at_least((flow, 0))
  (its_flow, ticket) = (try later.next()).key
  if its_flow != flow { return none }
  @by_age.get(ticket)
}

// Whether a packet could wait if the room were empty.
pub fn Room.could_hold(self, packet: [u8]) -> Bool {
  space_for(packet) <= @limits.size and @limits.max_wait > 0
}

pub fn Room.add(edit self, flow: Flow, packet: [u8], take anchors: Anchors) -> Ticket {
  require @used + space_for(packet) <= @limits.size

  claim @has_taken(old self, flow, packet) and @left == old @left

  ticket = @next_ticket
  @offered = proof_only(@offered + [Offer { flow, packet, due: @due_if_offered() }])
  @next_ticket += 1
  @used += space_for(packet)

  // A wait that would run past the last time there is ends then.
  due = @now.saturating_add(@limits.max_wait)
  _ = @by_age.put(ticket, Waiting { ticket, flow, due, packet, anchors })
  _ = @by_flow.put((flow, ticket), ())
  ticket
}

// Lets a packet by without waiting.
pub fn Room.pass(edit self, flow: Flow, packet: [u8]) {
  proved require @has_none_of(flow, @offered.size)

  claim @has_taken(old self, flow, packet) and @left == old @left + [old @next_ticket]

  @offered = proof_only(@offered + [Offer { flow, packet, due: @due_if_offered() }])
  @left = proof_only(@left + [@next_ticket])
  @next_ticket += 1
}

// Removes the first of a flow's packets. There's no other way out, so a flow stays in order.
pub fn Room.remove_first_of(edit self, flow: Flow) -> Waiting? {
  claim @offered == old @offered and @now == old @now
  claim if result is some(removed) {
    @was_offered(removed) and @left == old @left + [removed.ticket] and @used < old @used
  } else {
    (old self).has_none_of(flow, @offered.size)
  }

  ticket = (try @first_of(flow)).ticket
  waiting = try @by_age.remove(ticket)
  _ = @by_flow.remove((flow, ticket))
  @used -= space_for(waiting.packet)
  @left = proof_only(@left + [ticket])
  waiting
}

// The claims above are written in terms of these definitions.

pub spec fn Room.is_waiting(self, ticket: Int) -> Bool {
  any entry in @by_age.entries() { entry.key == ticket }
}

pub spec fn Room.has_left(self, ticket: Int) -> Bool {
  any each in @left { each == ticket }
}

pub spec fn Room.is_empty(self) -> Bool { @by_age.entries().size == 0 }

pub spec fn Room.has_nothing_due(self) -> Bool {
  every ticket, offer in @offered { offer.due > @now or not @is_waiting(ticket) }
}

pub spec fn Room.has(self, waiting: Waiting) -> Bool {
  @is_waiting(waiting.ticket) and @was_offered(waiting)
}

pub spec fn Room.was_offered(self, waiting: Waiting) -> Bool {
  @offered.get(waiting.ticket) is some(offer)
    and offer.flow == waiting.flow
    and offer.packet == waiting.packet
    and offer.due == waiting.due
}

// Whether no packet of a flow is waiting, before a ticket.
pub spec fn Room.has_none_of(self, flow: Flow, until: Int) -> Bool {
  every entry in @by_age.entries() { entry.value.flow != flow or entry.key >= until }
}

pub spec fn Room.due_if_offered(self) -> Int { min(@now + @limits.max_wait, Int.max_value()) }

// Whether there has been just this one offer since an earlier state, at the same time.
pub spec fn Room.has_taken(self, earlier: Room, flow: Flow, packet: [u8]) -> Bool {
  @now == earlier.now
    and @offered == earlier.offered + [Offer { flow, packet, due: @due_if_offered() }]
}
