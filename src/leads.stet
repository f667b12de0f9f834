// Counts how far each terminal's spare slots are ahead of the least served busy terminal's.
//
// That's its lead, and every frame counts toward it. When a plan can't name everyone, spare slots
// go first to the smallest leads, and when it can, the odd ones do. So terminals that stay busy
// stay level with each other.

import ./leveling { Had }
import ./network { Network, SlotCount, TerminalId }
import ./request { Request, are_in_order }

internal type Leads { pub readonly carrier: SlotCount, pub readonly by_terminal: List<i32> }
  // No debt or credit is more than two carriers' worth, however long it took to build up.
  claim every lead in @by_terminal { -2 * @carrier <= lead <= 2 * @carrier }

internal fn Leads.new(network: Network) -> Leads {
  claim result.carrier == network.slots_per_frame and result.by_terminal.size == network.terminals

  Leads { carrier: network.slots_per_frame, by_terminal: List.filled(network.terminals, i32(0)) }
}

// Whether these are all requests that terminals on its network could make.
internal spec fn Leads.covers(self, requests: [Request]) -> Bool {
  every request in requests {
    request.terminal < @by_terminal.size and request.wanted <= @carrier
  }
}

internal fn Leads.of(self, request: Request) -> i32 { @by_terminal[request.terminal] }

// Whether its uncovered backlog would fill a carrier for a frame.
internal fn Leads.is_busy(self, request: Request) -> Bool { request.wanted == @carrier }

// Whether it's as far ahead as can be counted.
internal fn Leads.is_at_limit(self, request: Request) -> Bool { @of(request) == 2 * @carrier }

// Returns how many terminals have fallen behind, because they couldn't send any more in a frame.
internal fn Leads.count_behind(self) -> Int { @by_terminal.count(lead => lead < 0) }

// Counts a frame's spare slots, and then measures from the least served busy terminal that went
// short. One with a whole carrier doesn't count as that, since it may never be able to catch up.
internal fn Leads.record(edit self, requests: [Request]) {
  proved require are_in_order(requests) and @covers(requests)
  proved require every request in requests { request.extra <= request.wanted }
  claim never panics
  claim @carrier == old @carrier and @by_terminal.size == old @by_terminal.size

  carrier = i32(@carrier)
  limit = 2 * carrier
  edit leads = @by_terminal[..]

  // If nobody busy goes short, they all move on by a carrier's worth, and old leads run out.
  var least = carrier, most = -limit, on_whole_carriers = List<(TerminalId, Had)>()
  for request in requests {
    lead = Had(leads[request.terminal] + request.extra)
    leads[request.terminal] = lead
    if request.needs_place() { most = max(most, lead) }
    if request.granted() == carrier {
      on_whole_carriers.push((request.terminal, lead))
    } else if request.wanted == carrier {
      least = min(least, lead)
    }
  }

  // Terminals that are busy for just a moment can hold the least down, until all that stay busy are
  // at the limit and look alike. So it's raised to keep them apart, though not for those with
  // reserved slots, which may run ahead for ever on what nobody else can use.
  least = max(least, most - limit)

  // Only those with whole carriers can fall behind it, so nobody saves up credit by being quiet.
  // Evening out keeps a lead under the limit when it can, so what's over is forgiven, as slots that
  // nobody else could use.
  rise = max(least, 0)
  for edit lead in leads { lead = min(max(lead, least) - rise, limit) }
  for (terminal, lead) in on_whole_carriers { leads[terminal] = (lead - rise).clamp(-limit, limit) }
}
