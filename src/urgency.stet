// Meets the terminals' urgent claims, after the guarantees and before the rest is shared.
//
// Claims get at most half of what's spare, so ordinary traffic always has the other half. When
// that's too little, claimants take turns at places in the plan and at slots that don't divide
// evenly. Each has a line of its own: with one for both, a claimant would keep its position among
// those that it shares a plan with, and the same ones would get the odd slots every time.

import ./leveling { Had, deal }
import ./network { Frame, Network, TerminalId }
import ./sharing { Request }

pub type AllowanceError = unknown_terminal

AllowanceError is Shown {
  fn text(self) -> Text { "the terminal isn't below Network.terminals" }
}

// The frame of a terminal's last turn, and its position in that frame's line. The earliest is next.
type LastTurn { frame: Frame, position: Size }

LastTurn is Ordered

internal type Urgency {
  pub readonly allowances: List<u32>,
  last_places: List<LastTurn>,
  last_odd_slots: List<LastTurn>,
}
  claim @last_places.size == @allowances.size and @last_odd_slots.size == @allowances.size

internal fn Urgency.new(network: Network) -> Urgency {
  claim result.allowances.size == network.terminals
  claim every allowance in result.allowances { allowance == 0 }

  // Both lines start in order of terminal.
  line = List.filled_by(network.terminals, id => LastTurn { frame: 0, position: id })

  Urgency {
    allowances: List.filled(network.terminals, u32(0)),
    last_places: line,
    last_odd_slots: line,
  }
}

internal fn Urgency.set_allowance(edit self, terminal: TerminalId, slots: u32)
    fails AllowanceError {
  if terminal >= @allowances.size { fail :unknown_terminal }
  @allowances[terminal] = slots
}

// Adds the slots that meet each request's claim to its guaranteed ones. The spare slots and the
// free places are all that the guarantees leave.
internal fn Urgency.meet_claims(
  edit self,
  edit requests: [Request],
  spare_slots: Size,
  free_places: Size,
  names_everyone: Bool,
  frame: Frame,
) {
  var placed = List<Size>(), unplaced = List<Size>()
  for at, request in requests {
    if request.claimed == 0 { continue }
    if request.guaranteed > 0 { placed.push(at) } else { unplaced.push(at) }
  }

  places = if names_everyone { free_places } else { free_places / 2 }
  lacks_places = unplaced.size > places
  if lacks_places {
    unplaced.sort_by(at => @last_places[requests[at].terminal])
    unplaced.truncate(places)
  }

  var sharers = placed + unplaced
  sharers.sort_by(at => @last_odd_slots[requests[at].terminal])
  wants = sharers.map(at => requests[at].claimed)
  shares = deal(List.filled(sharers.size, Had(0)), wants, spare_slots / 2, lot: 0)

  level = even_share(wants, shares)
  for position, at in sharers {
    requests[at].guaranteed += shares[position]
    if shares[position] > level {
      @last_odd_slots[requests[at].terminal] = LastTurn { frame, position }
    }
  }

  // One whose place came with no slot hasn't had its turn.
  for position, at in unplaced {
    if lacks_places and requests[at].guaranteed > 0 {
      @last_places[requests[at].terminal] = LastTurn { frame, position }
    }
  }
}

// Returns the least that anybody who wants more was dealt. Any share above it has an odd slot.
fn even_share(wants: [u16], shares: [u16]) -> u16 {
  proved require wants.size == shares.size

  var least = u16.max_value()
  for i, share in shares {
    if share < wants[i] { least = min(least, share) }
  }

  least
}
