// Counts how far each terminal's extra slots are ahead of the least served busy terminal's.
//
// That's its lead, and every frame counts toward it. When a plan can't name everyone, extra slots
// go first to the smallest leads, and when it can, the odd ones do. So terminals that stay busy
// stay level with each other.

import ./leveling { Had }
import ./network { Network, SlotCount, TerminalId }
import ./request { Request, are_in_order }

internal type Leads {
  // One carrier's worth of slots.
  pub readonly carrier_slots: SlotCount,
  pub readonly by_terminal: List<i32>,
}
  // No debt or credit is more than two carriers' worth, however long it took to build up.
  claim every lead in @by_terminal { -2 * @carrier_slots <= lead <= 2 * @carrier_slots }

internal fn Leads.new(network: Network) -> Leads {
  claim result.carrier_slots == network.slots_per_frame
    and result.by_terminal.size == network.terminals

  Leads {
    carrier_slots: network.slots_per_frame,
    by_terminal: List.filled(network.terminals, i32(0)),
  }
}

// Whether these are all requests that terminals on its network could make.
internal spec fn Leads.covers(self, requests: [Request]) -> Bool {
  every request in requests {
    request.terminal < @by_terminal.size and request.wanted <= @carrier_slots
  }
}

internal fn Leads.of(self, request: Request) -> i32 { @by_terminal[request.terminal] }

type Limit = i32 where 0 < it <= 2 * 65_535

// Returns the furthest that a terminal can be counted as ahead or behind.
fn lead_limit(carrier_slots: SlotCount) -> Limit { i32(2 * carrier_slots) }

// Whether it's as far ahead as can be counted.
internal fn Leads.is_at_limit(self, request: Request) -> Bool {
  @of(request) == lead_limit(@carrier_slots)
}

// Returns how many terminals have fallen behind, because they couldn't send any more in a frame.
internal fn Leads.count_behind(self) -> Int { @by_terminal.count(lead => lead < 0) }

// Counts a frame's extra slots, and then measures every lead afresh.
internal fn Leads.record(edit self, requests: [Request]) {
  proved require are_in_order(requests) and @covers(requests)
  proved require every request in requests { request.extra <= request.wanted }
  claim never panics
  claim @carrier_slots == old @carrier_slots and @by_terminal.size == old @by_terminal.size

  limit = lead_limit(@carrier_slots)
  standings = count_extras(edit @by_terminal, requests, @carrier_slots)
  measure_from(edit @by_terminal, standings.baseline(limit), limit, standings.on_whole_carriers)
}

// Where the leads stand once a frame's extra slots have been added to them.
type Standings {
  // The least of any busy terminal that went short. One with a whole carrier doesn't count, since
  // it may never be able to catch up.
  least_served: Had,

  // The most of any that needed a place. One with reserved slots doesn't count, since it may run
  // ahead for ever on what nobody else can use.
  furthest_ahead: Had,
  on_whole_carriers: List<(TerminalId, Had)>,
}

fn count_extras(edit leads: [i32], requests: [Request], carrier_slots: SlotCount) -> Standings {
  proved require are_in_order(requests)
  proved require every lead in leads { -2 * carrier_slots <= lead <= 2 * carrier_slots }
  proved require every request in requests {
    request.terminal < leads.size and request.extra <= carrier_slots
  }

  claim never panics
  claim every lead in leads { -2 * carrier_slots <= lead }
  claim every (terminal, _) in result.on_whole_carriers { terminal < leads.size }

  // If nobody busy goes short, they all move on by a carrier's worth, and old leads run out.
  var least_served = Had(carrier_slots), furthest_ahead = Had(-lead_limit(carrier_slots))
  var on_whole_carriers = List<(TerminalId, Had)>()
  for request in requests {
    lead = Had(leads[request.terminal] + request.extra)
    leads[request.terminal] = lead
    if request.needs_place() { furthest_ahead = max(furthest_ahead, lead) }
    if request.granted() == carrier_slots {
      on_whole_carriers.push((request.terminal, lead))
    } else if request.is_busy(carrier_slots) {
      least_served = min(least_served, lead)
    }
  }

  Standings { least_served, furthest_ahead, on_whole_carriers }
}

// Returns the lead that the others are to be measured from, which is usually the least served's.
// But terminals that are busy for just a moment can hold that down, until all that stay busy are at
// the limit and look alike. So the baseline stays within the limit of the furthest ahead.
fn Standings.baseline(self, limit: Limit) -> Had { max(@least_served, @furthest_ahead - limit) }

// Brings everyone up to the baseline, so that nobody saves up credit by being quiet, and makes that
// the new zero unless it's below the old one. Evening out keeps a lead under the limit when it can,
// so what's over is forgiven, as slots that nobody else could use.
fn measure_from(
  edit leads: [i32],
  baseline: Had,
  limit: Limit,
  on_whole_carriers: [(TerminalId, Had)],
) {
  proved require every (terminal, _) in on_whole_carriers { terminal < leads.size }
  proved require every lead in leads { -limit <= lead }
  claim never panics
  claim every lead in leads { -limit <= lead <= limit }

  new_zero = max(baseline, 0)
  for edit lead in leads { lead = min(max(lead, baseline) - new_zero, limit) }

  // Only those that couldn't send any more may stay behind it.
  for (terminal, lead) in on_whole_carriers {
    leads[terminal] = (lead - new_zero).clamp(-limit, limit)
  }
}
