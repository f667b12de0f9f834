// Runs the largest network that the types allow, with every terminal as far behind as it can
// report.
import satslots { Network, PacketClass, Plan, Reassembler, Report, Scheduler, Terminal }

const largest = Network {
  carriers: 255,
  slots_per_frame: 65_535,
  slot_bytes: 32_000,
  terminals: 65_536,
  max_plan_bytes: 1 << 20,
}

data Wrong { what: Text }

fn confirm(is_right: Bool, what: Str) {
  if not is_right { fail Wrong { what } }
}

fn every_backlog_is_granted_once() {
  var scheduler = Scheduler.new(largest), granted = List.filled(largest.terminals, 0)
  for id in 0..largest.terminals { scheduler.set_guarantee(u16(id), u32(id * 200)) }
  _ = scheduler.next_plan()

  // Each of the 65,536 backlogs takes 134,227 slots, which comes to just over 526 full frames.
  for frame in 0..530 {
    for id, slots in granted {
      backlog = u32(max(0xffff_ffff - slots * largest.payload_bytes(), 0))
      if frame % 50 == 0 {
        scheduler.receive(Report { terminal: u16(id), frame, backlog })
      }
    }

    plan = scheduler.next_plan()
    confirm(frame >= 526 or plan.idle_slots() == 0, "a slot was left idle")
    if frame % 50 == 0 {
      confirm(Plan.decode(largest, plan.encode()) == plan, "a plan changed")
    }

    for burst in plan.bursts { granted[burst.terminal] += burst.slots }
  }

  confirm(granted.all(slots => slots == 134_227), "a backlog wasn't granted exactly once")
}

// A plan names 286 of the terminals, and 10 have a place in every one. In the smallest slots, all
// the backlogs outlast the run.
fn busy_terminals_stay_level() {
  network = Network { ..largest, slot_bytes: 3, max_plan_bytes: 1_000 }
  var scheduler = Scheduler.new(network), spare = List.filled(network.terminals, 0)
  for id in 0..10 { scheduler.set_guarantee(u16(id), 1) }
  _ = scheduler.next_plan()
  for frame in 0..1_000 {
    for id in 0..if frame % 100 == 0 { network.terminals } else { 0 } {
      scheduler.receive(Report { terminal: u16(id), frame, backlog: 0xffff_ffff })
    }

    plan = scheduler.next_plan()
    confirm(plan.idle_slots() == 0, "a slot was left idle")
    for grant in plan.grants() {
      spare[grant.terminal] += grant.slots - Int(grant.terminal < 10)
    }
  }

  mean = spare.sum() / spare.size
  confirm(spare.all(slots => (slots - mean).abs() <= 65_535), "a terminal's total is uneven")
}

// Every terminal has the most urgent backlog and allowance. A plan names 286 of them, and half of
// those places serve each of them once in 459 frames.
fn a_flood_of_claims_takes_turns() {
  network = Network { ..largest, slot_bytes: 3, max_plan_bytes: 1_000 }
  var scheduler = Scheduler.new(network), last_served = List.filled(network.terminals, 0)
  for id in 0..network.terminals { scheduler.set_urgent_allowance(u16(id), 0xffff_ffff) }
  _ = scheduler.next_plan()
  for frame in 0..500 {
    for id in 0..if frame % 100 == 0 { network.terminals } else { 0 } {
      scheduler.receive(Report {
        terminal: u16(id),
        frame,
        backlog: 0xffff_ffff,
        urgent_backlog: 0xffff_ffff,
      })
    }

    plan = scheduler.next_plan()
    confirm(plan.idle_slots() == 0, "a slot was left idle")
    confirm(plan.encode().size <= 1_000, "a plan is over its budget")
    for grant in plan.grants() { last_served[grant.terminal] = plan.frame }
  }

  confirm(last_served.all(frame => frame > 500 - 459), "a claimant missed its turn")
}

// Every plan since the reports is taken back, the oldest first, which is the order that costs most.
fn every_plan_is_taken_back() {
  var scheduler = Scheduler.new(largest)
  _ = scheduler.next_plan()
  for id in 0..largest.terminals {
    scheduler.receive(Report {
      terminal: u16(id),
      frame: 0,
      backlog: 0xffff_ffff,
      urgent_backlog: 0xffff_ffff,
    })
  }

  for _ in 1..largest.max_report_age {
    confirm(scheduler.next_plan().idle_slots() == 0, "a slot was left idle")
  }

  for frame in 0..largest.max_report_age { scheduler.take_back_plan(frame) }
  for id in 0..largest.terminals {
    confirm(scheduler.uncovered_slots(u16(id)) == 2 * 134_227, "a backlog wasn't freed just once")
    confirm(scheduler.uncovered_urgent_slots(u16(id)) == 134_227, "a backlog changed its class")
  }
}

fn a_huge_packet_of_each_class_arrives() {
  network = Network { ..largest, max_packet_bytes: 0xffff_ffff }
  var scheduler = Scheduler.new(network), reassembler = Reassembler.new(network)
  var terminal = Terminal.new(network, 65_535), arrived = List<PacketClass>()
  packet = List.filled_by(50_000_000, i => u8(i % 251))
  terminal.enqueue(packet)
  terminal.enqueue(packet, :urgent)
  for _ in 0..2 {
    for sent in terminal.fill_bursts(scheduler.next_plan().encode()) {
      reassembler.receive_with_class(65_535, sent.bytes, (whole, class) => {
        if whole == packet { arrived.push(class) }
      })
    }

    if terminal.report() is some(report) { scheduler.receive(report) }
  }

  confirm(arrived == [:urgent, :ordinary], "the packets didn't both arrive, the urgent one first")
}

fn main() {
  every_backlog_is_granted_once()
  busy_terminals_stay_level()
  a_flood_of_claims_takes_turns()
  every_plan_is_taken_back()
  a_huge_packet_of_each_class_arrives()
}
