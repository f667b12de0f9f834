// The gateway's scheduler: reports go in, and a plan comes out for each frame.

import ./guarantees { GuaranteeError, Guarantees, carries_rate, never_overbooked }
import ./leads { Leads }
import ./ledger {
  Ledger, ReportError, Reported, TakeBackError, always_asks_just_enough, total_overflows,
}
import ./network { Frame, Network, SlotCount, TerminalId, max_frame }
import ./plan { Grant, Plan, fits_budget, places_in, slots_of }
import ./report { Report }
import ./request {
  Request, Room, are_in_order, places_by_guarantee, slots_by_guarantee, steps_add_up,
  the_others_need_places, urgent_places,
}
import ./sharing { share_spare, turns_before }
import ./urgency { AllowanceError, Urgency }

pub type Scheduler {
  ledger: Ledger,
  guarantees: Guarantees,
  urgency: Urgency,
  leads: Leads,
  max_grants: Int,
  first_turn: TerminalId = 0,
}
  claim @guarantees.network == @ledger.network
  claim @urgency.allowances.size == @ledger.network.terminals
  claim @leads.carrier_slots == @ledger.network.slots_per_frame
  claim @leads.by_terminal.size == @ledger.network.terminals
  claim fits_budget(@ledger.network, @max_grants)
  claim @first_turn < @ledger.network.terminals

  // Guarantees leave a place in the plan for the others, unless it has one for everybody.
  claim @guarantees.max_terminals_per_frame
    == @max_grants - Int(@max_grants < @ledger.network.terminals)

// Terminals refuse a frame that they've already seen. So after a restart, first_frame has to be
// later than any that was planned before, as it is if frames are counted from a clock.
pub fn Scheduler.new(network: Network, first_frame: Frame = 0) -> Scheduler {
  claim result.ledger.network == network and result.next_frame() == first_frame
  claim every terminal: TerminalId {
    if terminal < network.terminals {
      result.uncovered_slots(terminal) == 0 and result.uncovered_urgent_slots(terminal) == 0
    }
  }

  claim every allowance in result.urgency.allowances { allowance == 0 }

  // It can't know what was granted before it started, so no report from then counts.
  claim every frame: Int { not result.ledger.remembers(frame) }
  claim every terminal: TerminalId { result.ledger.newest_report(terminal) == Reported {} }

  // Whatever a terminal's first report says, it's newer than what's known.
  claim every report: Report {
    result.ledger.newest_report(report.terminal).is_older_than(report)
  }

  Scheduler {
    ledger: Ledger.new(network, first_frame),
    guarantees: Guarantees.new(network),
    urgency: Urgency.new(network),
    leads: Leads.new(network),
    max_grants: Plan.max_grants(network),
  }
}

// Returns the frame that the next plan will be for.
pub fn Scheduler.next_frame(self) -> Size { @ledger.next_frame }

// Guarantees a terminal this many bytes of backlog for each frame, over any 64 frames in a row. It
// replaces the terminal's earlier rate, which starts at 0, and 64 frames in which the rate changes
// carry the lowest. A failure changes nothing.
pub fn Scheduler.set_guarantee(edit self, terminal: TerminalId, bytes_per_frame: u32)
    fails GuaranteeError {
  claim if succeeds {
    every first: Size {
      carries_rate(@guarantees.booked_from(terminal, first), bytes_per_frame, @ledger.network)
    }
  }

  claim every other: TerminalId {
    every frame: Size {
      other == terminal
        or @guarantees.booked(other, frame) == (old @guarantees).booked(other, frame)
    }
  }

  claim if fails { identical(self, old self) }
  claim identical(self, Scheduler { ..old self, guarantees: @guarantees })

  @guarantees.set(terminal, bytes_per_frame, @next_frame())
}

// Lets a terminal claim up to this many slots in each frame for urgent backlog, beyond its
// guarantee and ahead of the others' ordinary demand. It replaces the earlier allowance, which
// starts at 0. It books nothing, and what isn't used in a frame isn't saved up. A steady call can
// still come out of its terminal's fair share, unless it's guaranteed. A failure changes nothing.
pub fn Scheduler.set_urgent_allowance(edit self, terminal: TerminalId, slots_per_frame: u32)
    fails AllowanceError {
  claim succeeds == (terminal < @ledger.network.terminals)
  claim every id, allowance in @urgency.allowances {
    allowance == if id == terminal { slots_per_frame } else { (old @urgency.allowances)[id] }
  }

  claim if fails { identical(self, old self) }
  claim identical(self, Scheduler { ..old self, urgency: @urgency })

  @urgency.set_allowance(terminal, slots_per_frame)
}

// Returns how many slots are the terminal's in that frame if it needs them.
pub fn Scheduler.guaranteed_slots(self, terminal: TerminalId, frame: Size) -> Int {
  require terminal < @ledger.network.terminals
  claim result == @guarantees.booked(terminal, frame)

  @guarantees.slots_in(terminal, frame)
}

// Returns how many slots of the terminal's reported backlog, of both classes, no plan has granted
// yet.
pub fn Scheduler.uncovered_slots(self, terminal: TerminalId) -> Int {
  require terminal < @ledger.network.terminals
  claim result == @ledger.uncovered_slots(terminal)

  @ledger.uncovered_slots(terminal)
}

// Returns how many of those slots are urgent. Outstanding grants cover the urgent ones first.
pub fn Scheduler.uncovered_urgent_slots(self, terminal: TerminalId) -> Int {
  require terminal < @ledger.network.terminals
  claim result == @ledger.uncovered_urgent_slots(terminal)

  @ledger.uncovered_urgent_slots(terminal)
}

// Reports may come late, twice, out of order or not at all. This returns false for one that's no
// newer than what's already known, so never for a terminal's first. A failure changes nothing.
pub fn Scheduler.receive(edit self, report: Report) -> ignorable Bool fails ReportError {
  claim never panics except [total_overflows]

  // Every report is taken that's from a real terminal, for a recent frame, and the newest so far.
  claim succeeds
    == (report.terminal < @ledger.network.terminals and (old @ledger).remembers(report.frame))
  claim if succeeds {
    result == (old @ledger).newest_report(report.terminal).is_older_than(report)
  }

  claim if succeeds and result {
    @ledger.newest_report(report.terminal) == Reported.from(report)
  }

  // Backlog that an outstanding grant covers isn't counted as new, and all the rest is.
  claim if succeeds and result { @ledger.asks_just_enough(report.terminal) }

  // Nothing else changes, not even another terminal's backlog or an outstanding grant.
  claim if fails or not result { identical(self, old self) }
  claim @differs_only_in_backlogs(old self)
  claim every terminal: TerminalId {
    (terminal == report.terminal or @has_same_backlog(terminal, old self)) and every frame: Frame {
      @ledger.outstanding(terminal, frame) == (old @ledger).outstanding(terminal, frame)
    }
  }

  @ledger.record_report(report)
}

// Plans the next frame. Its grants are outstanding from now on, so call this once for each frame.
pub fn Scheduler.next_plan(edit self) -> Plan {
  require @next_frame() <= max_frame
  claim never panics except [total_overflows]
  claim result.frame == (old self).next_frame() and @next_frame() == result.frame + 1
  claim identical(@guarantees, old @guarantees) and @urgency.allowances == old @urgency.allowances

  // The broadcast is within its budget.
  claim result.network == @ledger.network
  claim result.encode().size <= result.network.max_plan_bytes

  // Each terminal has its guaranteed demand whatever anybody else asks for, is never granted the
  // same backlog twice, and doesn't wait for ever.
  claim every terminal: TerminalId {
    if terminal < result.network.terminals {
      slots = slots_of(result.bursts, terminal)
      slots >= (old self).guaranteed_demand(terminal)
        and @has_covered(terminal, slots, old self)
        and @counts_as_outstanding(terminal, slots, old self)
        and (slots > 0 or @nears_its_turn(terminal, old self))
    }
  }

  // Reports are a frame older, and otherwise as they were.
  claim @ledger.has_same_reports(old @ledger) and @ledger.has_aged_a_frame(old @ledger)

  // When the rest is shared, urgent claims have had no more than they may.
  claim before share_spare(requests: met) { (old self).are_within_allowances(met) }
  claim before share_spare(room: left) { 2 * left.slots >= (old self).spare_slots() }

  frame = @next_frame()
  var requests = @requests()
  names_everyone = requests.size <= @max_grants
  spare = @spare_beside(requests)
  rest = if requests.any(request => request.claimed > 0) {
    @urgency.meet_claims(edit requests, spare, names_everyone, frame)
  } else {
    spare
  }

  proof the_others_need_places(requests)
  prove urgent_places(requests) == spare.places - rest.places
  prove places_by_guarantee(requests) == @max_grants - spare.places
  prove (rest.slots > 0) == (@spare_slots() > 0)
  prove every request in requests { not request.needs_place() or rest.places > 0 }

  @first_turn = share_spare(edit requests, edit @leads, rest, names_everyone, @first_turn, frame)
  prove every request in requests {
    request.granted() > 0
      or @place_in_line(request.terminal)
        <= (old self).place_in_line(request.terminal) - Int(rest.slots > 0)
  }

  proof steps_add_up(requests)
  prove places_by_guarantee(requests) == @max_grants - spare.places
  prove urgent_places(requests) == spare.places - rest.places
  prove requests.count(request => request.granted() > 0) <= @max_grants
  plan = pack(@ledger.network, frame, requests)

  // No step gives a terminal more than it wants, so only uncovered backlog is granted.
  prove every request in requests { request.granted() <= request.wanted }
  prove every terminal: TerminalId {
    terminal >= plan.network.terminals
      or slots_of(plan.bursts, terminal) <= @uncovered_slots(terminal)
  }

  @ledger.record_plan(plan)
  plan
}

// Says that a frame's plan never went out, so the backlog that it covered can be granted from the
// next plan on. Guarantees, allowances, turns and totals stand as if it had gone out. It's only for
// a plan that no terminal heard, or the same bytes would be granted twice.
//
// The frame can be any that a report could name. Saying it again changes nothing, and nor does a
// failure.
pub fn Scheduler.take_back_plan(edit self, frame: Int) fails TakeBackError {
  claim never panics

  // It takes just the frames that a report could name, and says which way another is out.
  claim succeeds == (old @ledger).remembers(frame)
  claim if frame >= (old self).next_frame() {
    fails :not_planned_yet
  } else {
    succeeds or fails :too_old
  }

  // That frame's slots are no longer outstanding for any report, and all the others still are.
  claim if succeeds { @ledger.has_freed(frame, old @ledger) }

  // None of them is left to be freed again.
  claim if succeeds {
    every terminal in 0..@ledger.network.terminals { @ledger.granted_in(terminal, frame) == 0 }
  }

  // The counts of both classes show it at once.
  claim every terminal: TerminalId {
    if terminal < @ledger.network.terminals { @ledger.asks_just_enough(terminal) }
  } by {
    always_asks_just_enough(@ledger, terminal)
  }

  // Nobody loses any backlog or gains more than the plan gave it. A terminal that has reported
  // since has asked for those bytes again, so it gains nothing.
  claim every terminal: TerminalId {
    if succeeds and terminal < @ledger.network.terminals {
      0
        <= @uncovered_slots(terminal) - (old self).uncovered_slots(terminal)
        <= if @ledger.newest_report(terminal).frame < frame {
          (old @ledger).granted_in(terminal, frame)
        } else {
          0
        }
    }
  }

  // Nothing else changes.
  claim if fails { identical(self, old self) }
  claim @differs_only_in_backlogs(old self) and @ledger.has_same_reports(old @ledger)

  @ledger.take_back_plan(frame)
}

// Returns the slots, and the places in the plan, that the guarantees leave.
fn Scheduler.spare_beside(self, requests: [Request]) -> Room {
  proved require requests.size <= 65_536
  proved require slots_by_guarantee(requests) <= @ledger.network.total_slots()
  proved require places_by_guarantee(requests) <= @max_grants
  claim never panics
  claim result.slots == @ledger.network.total_slots() - slots_by_guarantee(requests)
  claim result.places == @max_grants - places_by_guarantee(requests)

  Room {
    slots: @ledger.network.total_slots() - requests.sum(request => Int(request.guaranteed)),
    places: @max_grants - requests.count(request => request.guaranteed > 0),
  }
}

fn pack(network: Network, frame: Frame, requests: [Request]) -> Plan {
  proved require are_in_order(requests)
  proved require every request in requests {
    request.terminal < network.terminals and request.granted() <= network.slots_per_frame
  }

  proved require requests.sum(request => request.granted()) <= network.total_slots()
  claim never panics
  claim result.network == network and result.frame == frame
  claim every request in requests {
    slots_of(result.bursts, request.terminal) >= request.granted()
  }

  claim places_in(result.bursts) == requests.count(request => request.granted() > 0)
  claim if every request in requests { request.granted() <= request.wanted } {
    every terminal: TerminalId {
      guaranteed_in(requests, terminal)
        <= slots_of(result.bursts, terminal)
        <= wanted_in(requests, terminal)
    }
  }

  var plan = Plan.empty(network, frame)
  for at, request in requests {
    invariant plan.network == network
      and plan.idle_slots() == network.total_slots() - requests[..at].sum(each => each.granted())
    invariant every burst in plan.bursts { at > 0 and burst.terminal <= requests[at - 1].terminal }

    // So far, each terminal's bursts hold at least its guarantee, and no more than it wants.
    invariant if every each in requests { each.granted() <= each.wanted } {
      every terminal: TerminalId {
        guaranteed_in(requests[..at], terminal)
          <= slots_of(plan.bursts, terminal)
          <= wanted_in(requests[..at], terminal)
      }
    }

    if request.granted() > 0 {
      plan.add(Grant { terminal: request.terminal, slots: request.granted() })
    }
  }

  plan
}

// Returns what each terminal wants of the next frame, leaving out those that want nothing.
fn Scheduler.requests(self) -> List<Request> {
  claim never panics
  claim are_in_order(result) and result.size <= @ledger.network.terminals
  claim every request in result {
    request.urgent == 0
      and request.extra == 0
      and request.guaranteed <= request.wanted <= @ledger.network.slots_per_frame
      and request.terminal < @ledger.network.terminals
  }

  claim every request in result {
    request.guaranteed == @guaranteed_demand(request.terminal)
      and request.claimed == @urgent_claim(request.terminal)
      and request.guaranteed + request.claimed <= request.wanted
  }

  claim every terminal: TerminalId {
    if terminal < @ledger.network.terminals and @uncovered_slots(terminal) > 0 {
      any request in result { request.terminal == terminal }
    }
  }

  claim slots_by_guarantee(result) == @guaranteed_demands(@ledger.network.terminals)

  // The guaranteed demands fit on the carriers and in the plan.
  claim slots_by_guarantee(result) <= @ledger.network.total_slots()
  claim places_by_guarantee(result) <= @guarantees.max_terminals_per_frame
  claim every terminal: TerminalId {
    if terminal < @ledger.network.terminals {
      guaranteed_in(result, terminal) == @guaranteed_demand(terminal)
        and wanted_in(result, terminal) <= @uncovered_slots(terminal)
    }
  }

  var requests = List<Request>()
  requests.reserve(@ledger.network.terminals)
  for id in 0..@ledger.network.terminals {
    invariant are_in_order(requests) and requests.size <= id
    invariant every request in requests { request.terminal < id }
    invariant slots_by_guarantee(requests) == @guaranteed_demands(id)
    invariant every other: TerminalId {
      if other < id and @uncovered_slots(other) > 0 {
        any request in requests { request.terminal == other }
      }
    }

    invariant slots_by_guarantee(requests) <= @guarantees.slots_before(id, @next_frame())
    invariant places_by_guarantee(requests) <= @guarantees.places_before(id, @next_frame())
    invariant every other: TerminalId {
      if other < id {
        guaranteed_in(requests, other) == @guaranteed_demand(other)
          and wanted_in(requests, other) <= @uncovered_slots(other)
      } else {
        guaranteed_in(requests, other) == 0 and wanted_in(requests, other) == 0
      }
    }

    terminal = u16(id)

    // A terminal has one transmitter, so it can't use more than one carrier's slots.
    wanted = min(@ledger.uncovered_slots(terminal), @ledger.network.slots_per_frame)
    if wanted > 0 {
      guaranteed = min(wanted, @guarantees.slots_in(terminal, @next_frame()))
      claimed = @claim_of(terminal, wanted, guaranteed)
      requests.push(Request { terminal, wanted: u16(wanted), guaranteed: u16(guaranteed), claimed })
    }
  }

  proof never_overbooked(@guarantees, @next_frame())
  requests
}

// Returns how many of the slots that a terminal wants are claimed as urgent, beyond its guarantee.
fn Scheduler.claim_of(self, terminal: TerminalId, wanted: SlotCount, guaranteed: Size) -> u16 {
  allowance = @urgency.allowances[terminal]
  if allowance == 0 { return 0 }
  urgent = min(wanted, @ledger.uncovered_urgent_slots(terminal))
  u16((urgent - guaranteed).clamp(0, allowance))
}

// Whether it has the same guarantees, allowances, turns, leads and frame as `earlier`, and counts
// reports for the same frames. That leaves what was reported, and the grants that cover it.
spec fn Scheduler.differs_only_in_backlogs(self, earlier: Scheduler) -> Bool {
  @ledger.network == earlier.ledger.network
    and identical(self, Scheduler { ..earlier, ledger: @ledger })
    and @next_frame() == earlier.next_frame()
    and every frame: Int { @ledger.remembers(frame) == earlier.ledger.remembers(frame) }
}

spec fn Scheduler.has_same_backlog(self, terminal: TerminalId, earlier: Scheduler) -> Bool {
  if @ledger.network != earlier.ledger.network { return false }
  if @ledger.newest_report(terminal) != earlier.ledger.newest_report(terminal) { return false }
  terminal >= @ledger.network.terminals
    or (@uncovered_slots(terminal) == earlier.uncovered_slots(terminal)
      and @uncovered_urgent_slots(terminal) == earlier.uncovered_urgent_slots(terminal))
}

// Whether these slots were uncovered `earlier` and now aren't, with the urgent ones covered first.
// The rest are still asked for, until their report is too old.
spec fn Scheduler.has_covered(self, terminal: TerminalId, slots: Int, earlier: Scheduler) -> Bool {
  if @ledger.network != earlier.ledger.network or terminal >= @ledger.network.terminals {
    return false
  }

  rest = earlier.uncovered_slots(terminal) - slots
  urgent_rest = max(earlier.uncovered_urgent_slots(terminal) - slots, 0)
  if @ledger.remembers(@ledger.newest_report(terminal).frame) {
    @uncovered_slots(terminal) == rest and @uncovered_urgent_slots(terminal) == urgent_rest
  } else {
    @uncovered_slots(terminal) <= rest
  }
}

// Whether these slots, in the frame that `earlier` was to plan next, are outstanding for every
// report from before it, and are those that taking the plan back would free.
spec fn Scheduler.counts_as_outstanding(
  self,
  terminal: Int,
  slots: Int,
  earlier: Scheduler,
) -> Bool {
  planned = earlier.next_frame()
  @ledger.outstanding(terminal, planned) == 0
    and (not @ledger.remembers(planned - 1) or @ledger.granted_in(terminal, planned) == slots)
    and every frame: Frame {
      if @ledger.remembers(frame) and frame < planned {
        @ledger.outstanding(terminal, frame) == earlier.ledger.outstanding(terminal, frame) + slots
      }
    }
}

// Whether a terminal that was waiting hasn't moved back in the line, and has moved up if any slot
// was spare. So it's served within as many such frames as there are terminals.
spec fn Scheduler.nears_its_turn(self, terminal: TerminalId, earlier: Scheduler) -> Bool {
  if terminal >= earlier.ledger.network.terminals { return false }
  earlier.uncovered_slots(terminal) == 0
    or @place_in_line(terminal) <= earlier.place_in_line(terminal) - Int(earlier.spare_slots() > 0)
}

// Whether nobody has had more beyond its guarantee than its claim, which is within its allowance.
spec fn Scheduler.are_within_allowances(self, requests: [Request]) -> Bool {
  every request in requests {
    request.reserved() <= @guaranteed_demand(request.terminal) + @urgent_claim(request.terminal)
  }
}

// As much of a terminal's uncovered backlog as its guarantee for the next frame can carry.
spec fn Scheduler.guaranteed_demand(self, terminal: TerminalId) -> Int {
  if terminal >= @ledger.network.terminals { return 0 }
  min(@uncovered_slots(terminal), @guarantees.booked(terminal, @next_frame()))
}

// Its uncovered urgent slots beyond those, up to its allowance and the rest of a carrier.
spec fn Scheduler.urgent_claim(self, terminal: TerminalId) -> Int {
  if terminal >= @ledger.network.terminals { return 0 }
  urgent = min(@uncovered_urgent_slots(terminal), @ledger.network.slots_per_frame)
  min(max(urgent - @guaranteed_demand(terminal), 0), @urgency.allowances[terminal])
}

// The guaranteed demand of the first few terminals together.
spec fn Scheduler.guaranteed_demands(self, terminals: Int) -> Int {
  if terminals <= 0 or terminals > @ledger.network.terminals { return 0 }
  @guaranteed_demands(terminals - 1) + @guaranteed_demand(u16(terminals - 1))
}

// The next frame's slots beyond the guaranteed demand.
spec fn Scheduler.spare_slots(self) -> Int {
  @ledger.network.carriers * @ledger.network.slots_per_frame
    - @guaranteed_demands(@ledger.network.terminals)
}

// How many terminals have their turns first, which is never negative and is fewer than there are.
spec fn Scheduler.place_in_line(self, terminal: TerminalId) -> Int {
  claim if terminal < @ledger.network.terminals { 0 <= result < @ledger.network.terminals }

  turns_before(terminal, @first_turn, @ledger.network.terminals)
}

spec fn guaranteed_in(requests: [Request], terminal: Int) -> Int {
  requests.sum(request => if request.terminal == terminal { Int(request.guaranteed) } else { 0 })
}

spec fn wanted_in(requests: [Request], terminal: Int) -> Int {
  requests.sum(request => if request.terminal == terminal { Int(request.wanted) } else { 0 })
}
