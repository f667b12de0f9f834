// Drives a scheduler with made-up reports, and reads its plans.

import satslots { Network, Plan, Report, Scheduler }

// A backlog that outlasts any test.
pub const endless: u32 = 1_000_000_000

// Returns a scheduler that has planned frame 0, and heard these ordinary backlogs for it. The first
// `holders` terminals are each guaranteed a slot in every frame.
pub fn gateway(network: Network, backlogs: [Int] = [], holders: Int = 0) -> Scheduler {
  var scheduler = Scheduler.new(network)
  for id in 0..holders {
    scheduler.set_guarantee(u16(id), u32(network.slot_bytes - 2))
  }

  _ = scheduler.next_plan()
  hear(edit scheduler, backlogs.map(backlog => (u32(backlog), u32(0))))
  scheduler
}

// Each terminal reports these ordinary and urgent bytes for the last frame that was planned.
pub fn hear(edit scheduler: Scheduler, backlogs: [(u32, u32)], first_id: Int = 0) {
  frame = scheduler.next_frame() - 1
  for i, (backlog, urgent_backlog) in backlogs {
    scheduler.receive(Report { terminal: u16(first_id + i), frame, backlog, urgent_backlog })
  }
}

pub fn slots_of(plan: Plan, terminal: Int) -> Int {
  plan.bursts.sum(burst => if burst.terminal == terminal { Int(burst.slots) } else { 0 })
}

// Plans a frame, and returns the slots of the first few terminals.
pub fn next_grants(edit scheduler: Scheduler, terminals: Int) -> List<Int> {
  var slots = List.filled(terminals, 0)
  for grant in scheduler.next_plan().grants() { slots[grant.terminal] = grant.slots }
  slots
}
