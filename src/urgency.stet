// Meets the terminals' urgent claims, after the guarantees and before the rest is shared.
//
// Claims get at most half of what's spare, so ordinary traffic always has the other half. When
// that's too little, claimants take turns at places in the plan and at slots that don't divide
// evenly. Each has a line of its own: with one for both, a claimant would keep its position among
// those that it shares a plan with, and the same ones would get the odd slots every time.

part proofs/claims

import ./leveling { Had, deal }
import ./network { Frame, Network, TerminalId }
import ./request { Request, Room, urgent_places, urgent_slots }

pub type AllowanceError = unknown_terminal

AllowanceError is Shown {
  fn text(self) -> Text { "the terminal isn't below Network.terminals" }
}

// The frame of a terminal's last turn, and its position in that frame's line. The earliest is next.
type LastTurn { frame: Frame, position: Size }

LastTurn is Ordered

internal type Urgency {
  pub readonly allowances: List<u32>,
  last_places: List<LastTurn>,
  last_odd_slots: List<LastTurn>,
}
  claim @last_places.size == @allowances.size and @last_odd_slots.size == @allowances.size

internal fn Urgency.new(network: Network) -> Urgency {
  claim result.allowances.size == network.terminals
  claim every allowance in result.allowances { allowance == 0 }

  // Both lines start in order of terminal.
  line = List.filled_by(network.terminals, id => LastTurn { frame: 0, position: id })

  Urgency {
    allowances: List.filled(network.terminals, u32(0)),
    last_places: line,
    last_odd_slots: line,
  }
}

internal fn Urgency.set_allowance(edit self, terminal: TerminalId, slots: u32)
    fails AllowanceError {
  claim succeeds == (terminal < old @allowances.size)
  claim @allowances.size == old @allowances.size and every id, allowance in @allowances {
    allowance == if id == terminal { slots } else { (old @allowances)[id] }
  }

  claim if fails { identical(self, old self) }

  if terminal >= @allowances.size { fail :unknown_terminal }
  @allowances[terminal] = slots
}

// Whether only the urgent slots have changed, and nobody has more of them than it claimed.
internal spec fn only_meets_claims(before: [Request], after: [Request]) -> Bool {
  after.size == before.size and every i, request in after {
    request.terminal == before[i].terminal
      and request.wanted == before[i].wanted
      and request.guaranteed == before[i].guaranteed
      and request.claimed == before[i].claimed
      and request.extra == before[i].extra
      and request.urgent <= request.claimed
  }
}

// A request that has a claim: its position among the requests, and whether its guarantee gives it a
// place. Claimants are sorted, so they carry no more of the request than they need.
type Claimant { at: Size, terminal: TerminalId, claimed: u16, has_place: Bool }

spec fn are_among(claimants: [Claimant], requests: [Request]) -> Bool {
  every claimant in claimants {
    claimant.at < requests.size
      and claimant.terminal == requests[claimant.at].terminal
      and claimant.claimed == requests[claimant.at].claimed
      and claimant.has_place == (requests[claimant.at].guaranteed > 0)
  }
}

spec fn places_needed(claimants: [Claimant]) -> Int {
  claimants.count(claimant => not claimant.has_place)
}

spec fn slots_claimed(claimants: [Claimant]) -> Int {
  claimants.sum(claimant => Int(claimant.claimed))
}

spec fn is_claimant(request: Request, has_place: Bool) -> Bool {
  request.claimed > 0 and (request.guaranteed > 0) == has_place
}

spec fn claimed_by(requests: [Request], has_place: Bool) -> Int {
  requests.sum(request => if is_claimant(request, has_place) { Int(request.claimed) } else { 0 })
}

// Sets each request's `urgent`, out of the room that the guarantees leave spare. Returns the rest.
internal fn Urgency.meet_claims(
  edit self,
  edit requests: [Request],
  spare: Room,
  names_everyone: Bool,
  frame: Frame,
) -> Room {
  proved require requests.size <= 65_536
    and every request in requests { request.terminal < @allowances.size and request.urgent == 0 }

  claim never panics
  claim @allowances == old @allowances
  claim only_meets_claims(old requests, requests)
  claim result.slots == spare.slots - urgent_slots(requests)
  claim result.places == spare.places - urgent_places(requests)
  claim urgent_slots(requests) <= spare.slots / 2
  claim names_everyone or urgent_places(requests) <= spare.places / 2

  // Within those limits, every claim is met in full.
  spec fit = (old requests).sum(request => Int(request.claimed)) <= spare.slots / 2
    and (old requests).count(request => request.claimed > 0 and request.guaranteed == 0)
      <= if names_everyone { spare.places } else { spare.places / 2 }
  claim if fit {
    every request in requests { request.urgent == request.claimed }
  }

  placed = claimants_among(requests, has_place: true)
  var unplaced = claimants_among(requests, has_place: false)
  places = if names_everyone { spare.places } else { spare.places / 2 }
  lacks_places = unplaced.size > places
  if lacks_places {
    unplaced.sort_by(claimant => @last_places[claimant.terminal])
    unplaced.truncate(places)
  }

  var sharers = placed + unplaced
  proof claims_add_up(requests)
  prove if fit { slots_claimed(sharers) <= spare.slots / 2 }
  sharers.sort_by(claimant => @last_odd_slots[claimant.terminal])
  prove places_needed(sharers) <= places
  prove are_among(sharers, requests)
  wants = sharers.map(claimant => claimant.claimed)
  shares = deal(List.filled(sharers.size, Had(0)), wants, spare.slots / 2, lot: 0)
  prove if fit { not lacks_places }
  prove if fit { wants.sum() <= spare.slots / 2 }
  proof none_falls_short(wants, shares)

  prove if fit {
    every at, request in requests {
      request.claimed == 0 or any claimant in sharers { claimant.at == at }
    }
  }

  add_shares(edit requests, sharers, shares)

  level = even_share(wants, shares)
  for position, claimant in sharers {
    if shares[position] > level {
      @last_odd_slots[claimant.terminal] = LastTurn { frame, position }
    }
  }

  // One whose place came with no slot hasn't had its turn.
  for position, claimant in unplaced {
    if lacks_places and requests[claimant.at].urgent > 0 {
      @last_places[claimant.terminal] = LastTurn { frame, position }
    }
  }

  rest_of(spare, requests)
}

fn rest_of(spare: Room, requests: [Request]) -> Room {
  proved require requests.size <= 65_536
  proved require urgent_slots(requests) <= spare.slots and urgent_places(requests) <= spare.places
  claim never panics
  claim result.slots == spare.slots - urgent_slots(requests)
  claim result.places == spare.places - urgent_places(requests)

  slots = requests.sum(request => Int(request.urgent))
  places = requests.count(request => request.guaranteed == 0 and request.urgent > 0)
  Room { slots: spare.slots - slots, places: spare.places - places }
}

// Returns the claimants that have a place by their guarantees, or else those that haven't.
fn claimants_among(requests: [Request], has_place: Bool) -> List<Claimant> {
  claim never panics
  claim result.size <= requests.size and are_among(result, requests)
  claim every claimant in result { claimant.has_place == has_place }

  claim every at, request in requests {
    if is_claimant(request, has_place) {
      any claimant in result { claimant.at == at }
    }
  }

  claim result.size == requests.count(request => is_claimant(request, has_place))
  claim slots_claimed(result) == claimed_by(requests, has_place)

  var claimants = List<Claimant>()
  for at, request in requests {
    if request.claimed > 0 and (request.guaranteed > 0) == has_place {
      claimants.push(Claimant {
        at,
        terminal: request.terminal,
        claimed: request.claimed,
        has_place,
      })
    }
  }

  claimants
}

fn add_shares(edit requests: [Request], sharers: [Claimant], shares: [u16]) {
  proved require are_among(sharers, requests) and shares.size == sharers.size
  proved require every i, share in shares { share <= sharers[i].claimed }
  proved require every request in requests { request.urgent == 0 }
  claim never panics
  claim only_meets_claims(old requests, requests)
  claim urgent_slots(requests) <= shares.sum()
  claim urgent_places(requests) <= places_needed(sharers)
  claim if every i, share in shares { share == sharers[i].claimed } {
    every claimant in sharers { requests[claimant.at].urgent == claimant.claimed }
  }

  for i, claimant in sharers {
    invariant urgent_slots(requests) <= shares[..i].sum()
    invariant urgent_places(requests) <= places_needed(sharers[..i])

    requests[claimant.at].urgent = shares[i]
  }
}

// Returns the least that anybody who wants more was dealt. Any share above it has an odd slot.
fn even_share(wants: [u16], shares: [u16]) -> u16 {
  proved require wants.size == shares.size
  claim never panics

  var least = u16.max_value()
  for i, share in shares {
    if share < wants[i] { least = min(least, share) }
  }

  least
}
