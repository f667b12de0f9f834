// Requests and leads for the tests of sharing.stet and need.stet.

import ./leads { Leads }
import ./network { Network }
import ./request { Request }

internal type Few = Int where 0 <= it <= 9

const six_terminals = Network {
  carriers: 8,
  slots_per_frame: 12,
  slot_bytes: 12,
  terminals: 6,
  max_plan_bytes: 24,
}

// Each pair is what a terminal wants, and how much of that is guaranteed.
internal fn requests_for(demands: [(Int, Int)]) -> List<Request> {
  List.filled_by(demands.size, i => {
    Request { terminal: u16(i), wanted: u16(demands[i].0), guaranteed: u16(demands[i].1) }
  })
}

// One frame leaves each terminal with its lead, since one more is busy and gets nothing.
internal fn leads_of(ahead: [Int]) -> Leads {
  var leads = Leads.new(Network { ..six_terminals, terminals: ahead.size + 1 })
  var earlier = requests_for(List.filled(ahead.size + 1, (12, 0)))
  for at, lead in ahead { earlier[at].extra = u16(lead) }
  leads.record(earlier)
  leads
}
