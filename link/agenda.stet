// Says which waiting packets have to be judged, so that an offer needn't look at all the others.
//
// It lists the first packet of each flow. One that's held for a report stays held until a report
// comes, or until the bytes that it counts on go out of reach.

import sorted { Entry, SortedMap }
import ./flows { Flow }
import ./room { Ticket }
import ./spans { Position }

pub type Agenda {
  pub readonly unjudged: SortedMap<Ticket, Flow> = SortedMap.new(),
  // The rest, by the earliest position that each counts on.
  held: SortedMap<(Position, Ticket), Flow> = SortedMap.new(),
  counts_on: Map<Ticket, Position> = Map(),
  has_new_report: Bool = false,
}

pub fn Agenda.new() -> Agenda { Agenda {} }

pub fn Agenda.add(edit self, ticket: Ticket, flow: Flow) { _ = @unjudged.put(ticket, flow) }

pub fn Agenda.hold(edit self, ticket: Ticket, flow: Flow, counts_on: Position) {
  _ = @held.put((counts_on, ticket), flow)
  @counts_on[ticket] = counts_on
}

pub fn Agenda.remove(edit self, ticket: Ticket) {
  _ = @unjudged.remove(ticket)
  if @counts_on.swap_remove(ticket) is some(position) { _ = @held.remove((position, ticket)) }
}

pub fn Agenda.note_report(edit self) { @has_new_report = true }

// Lists the held packets that may no longer have a reason to wait.
pub fn Agenda.reopen(edit self, reachable_from: Position) {
  while @held.first() is some(first) and (@has_new_report or first.key.0 < reachable_from) {
    decreases @held.size

    Entry { key: (_, ticket), value: flow } = @held.pop_first() else break
    @counts_on.swap_remove(ticket)
    @add(ticket, flow)
  }

  @has_new_report = false
}

// Removes the oldest packet that has to be judged, and returns its flow.
pub fn Agenda.next(edit self) -> Flow? { @unjudged.pop_first()?.value }
