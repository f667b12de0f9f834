// How the gateway counts urgent backlog, and what it grants for it.

import satslots { Network, Plan, Report, Scheduler }

// A slot carries 62 bytes.
const small = Network {
  carriers: 1,
  slots_per_frame: 8,
  slot_bytes: 64,
  terminals: 8,
  max_plan_bytes: 48,
}

// Returns a scheduler that has planned frame 0.
fn gateway(network: Network) -> Scheduler {
  var scheduler = Scheduler.new(network)
  _ = scheduler.next_plan()
  scheduler
}

// Plans a frame, and returns the slots of the first few terminals.
fn next_grants(edit scheduler: Scheduler, terminals: Int) -> List<Int> {
  var slots = List.filled(terminals, 0)
  for grant in scheduler.next_plan().grants() { slots[grant.terminal] = grant.slots }
  slots
}

test "outstanding grants cover the urgent slots first, even of a report that comes after them" {
  var scheduler = gateway(small)
  first = Report { terminal: 0, frame: 0, backlog: 590 }
  expect scheduler.receive(first)
  expect next_grants(edit scheduler, 1) == [8]

  expect scheduler.receive(Report { ..first, urgent_backlog: 63 })
  expect scheduler.uncovered_slots(0) == 4 and scheduler.uncovered_urgent_slots(0) == 0
  expect not scheduler.receive(first)
  expect scheduler.uncovered_slots(0) == 4 and scheduler.uncovered_urgent_slots(0) == 0
  expect next_grants(edit scheduler, 1) == [4]
  expect next_grants(edit scheduler, 1) == [0]
}

const wide = Network { ..small, slots_per_frame: 24 }

// Each terminal reports these ordinary and urgent bytes for the last frame that was planned.
fn hear(edit scheduler: Scheduler, backlogs: [(u32, u32)], first_id: Int = 0) {
  frame = scheduler.next_frame() - 1
  for i, (backlog, urgent_backlog) in backlogs {
    scheduler.receive(Report { terminal: u16(first_id + i), frame, backlog, urgent_backlog })
  }
}

test "guarantees come first, then claims up to the allowances, and then equal shares" {
  var scheduler = gateway(wide)
  scheduler.set_guarantee(0, 248)
  scheduler.set_urgent_allowance(0, 3)
  scheduler.set_urgent_allowance(1, 2)
  hear(edit scheduler, [(1_000_000, 372), (1_000_000, 620), (1_000_000, 620), (1_000_000, 0)])
  expect next_grants(edit scheduler, 4) == [10, 6, 4, 4]
}

test "claims share half of the spare slots, and the rest goes to demand of both classes" {
  var scheduler = gateway(wide)
  for id in 0..3 { scheduler.set_urgent_allowance(u16(id), 24) }
  var alone = copy scheduler
  hear(edit scheduler, [(0, 1_000_000), (0, 1_000_000), (0, 1_000_000), (1_000_000, 0)])
  expect next_grants(edit scheduler, 4) == [7, 7, 7, 3]

  hear(edit alone, [(0, 1_000_000)])
  expect next_grants(edit alone, 4) == [24, 0, 0, 0]
}

test "an allowance can change between any two plans, and isn't saved up" {
  var scheduler = gateway(wide)
  scheduler.set_urgent_allowance(0, 4)
  for _ in 0..10 { _ = scheduler.next_plan() }
  hear(edit scheduler, [(0, 1_000_000), (1_000_000, 0)])
  expect next_grants(edit scheduler, 2) == [14, 10]
  scheduler.set_urgent_allowance(0, 0)
  expect next_grants(edit scheduler, 2) == [12, 12]
  scheduler.set_urgent_allowance(0, 0xffff_ffff)
  expect next_grants(edit scheduler, 2) == [18, 6]
}

test "an allowance books nothing, so only an unknown terminal is refused" {
  var scheduler = gateway(wide)
  for id in 0..8 { scheduler.set_urgent_allowance(u16(id), 0xffff_ffff) }
  expect scheduler.set_urgent_allowance(8, 0) fails :unknown_terminal
  expect scheduler.set_guarantee(0, 24 * 62) succeeds
}

test "six callers take turns at half of a full plan's places, and the busy stay level" {
  network = Network {
    carriers: 2,
    slots_per_frame: 64,
    slot_bytes: 128,
    terminals: 200,
    max_plan_bytes: 24,
  }

  expect Plan.max_grants(network) == 6
  var scheduler = gateway(network)
  for id in 100..106 { scheduler.set_urgent_allowance(u16(id), 2) }
  frames = List.filled_by(2_000, _ => {
    hear(edit scheduler, List.filled(6, (u32(0), u32(200))), first_id: 100)
    hear(edit scheduler, List.filled(60, (u32(1_000_000_000), u32(0))))
    next_grants(edit scheduler, 106)
  })

  for id in 100..106 {
    for at in 1..2_000 { expect frames[at - 1][id] + frames[at][id] > 0 }
  }

  totals = List.filled_by(60, id => frames.sum(slots => slots[id])).sorted()
  expect 10 * totals[0] >= 9 * totals[59]
}
