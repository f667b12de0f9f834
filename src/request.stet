// What a terminal wants of one frame, and what each step of planning has given it.
//
// There are three steps: guarantees, urgent claims, and sharing the rest. Each fills in a field of
// its own, and leaves the others alone.

part proofs/steps

import ./network { SlotCount, TerminalId }

// Every step reads all the requests, so they're kept small.
type Wanted = u16 where it >= 1

internal data Request {
  terminal: TerminalId,

  // Its uncovered slots, up to one carrier's worth.
  wanted: Wanted,

  // How many of those its guarantee gives it.
  guaranteed: u16,

  // How many more it claims as urgent, and how many of those it's given.
  claimed: u16 = 0,
  urgent: u16 = 0,

  // Its share of the rest of the frame.
  extra: u16 = 0,
}

// The slots, and the places in the plan, that one step leaves for the next.
internal data Room { slots: Size, places: Size }

// Returns the slots that it has before the rest is shared.
internal fn Request.reserved(self) -> Int { Int(@guaranteed) + @urgent }

// Whether it's only in the plan if sharing the rest gives it a place.
internal fn Request.needs_place(self) -> Bool { @reserved() == 0 }

// Whether its uncovered backlog would fill a carrier for a frame.
internal fn Request.is_busy(self, carrier_slots: SlotCount) -> Bool { @wanted == carrier_slots }

internal fn Request.extra_wanted(self) -> Int { @wanted - @reserved() }

internal fn Request.granted(self) -> Int { @reserved() + @extra }

internal spec fn are_in_order(requests: [Request]) -> Bool {
  every j in 0..requests.size {
    every i in 0..j { requests[i].terminal < requests[j].terminal }
  }
}

// Whether these are all positions of requests that want extra slots.
internal spec fn want_more(requests: [Request], positions: [Size]) -> Bool {
  every at in positions {
    at < requests.size and requests[at].reserved() < requests[at].wanted
  }
}

// The slots that each step has given, and the places that it has added to the plan.
internal spec fn slots_by_guarantee(requests: [Request]) -> Int {
  requests.sum(request => Int(request.guaranteed))
}

internal spec fn places_by_guarantee(requests: [Request]) -> Int {
  requests.count(request => request.guaranteed > 0)
}

internal spec fn urgent_slots(requests: [Request]) -> Int {
  requests.sum(request => Int(request.urgent))
}

internal spec fn urgent_places(requests: [Request]) -> Int {
  requests.count(request => request.guaranteed == 0 and request.urgent > 0)
}

internal spec fn extra_slots(requests: [Request]) -> Int {
  requests.sum(request => Int(request.extra))
}

internal spec fn extra_places(requests: [Request]) -> Int {
  requests.count(request => request.guaranteed == 0 and request.urgent == 0 and request.extra > 0)
}
