// How the gateway counts urgent backlog, and what it grants for it.

import satslots { Network, Report, Scheduler }

// A slot carries 62 bytes.
const small = Network {
  carriers: 1,
  slots_per_frame: 8,
  slot_bytes: 64,
  terminals: 8,
  max_plan_bytes: 48,
}

// Returns a scheduler that has planned frame 0.
fn gateway(network: Network) -> Scheduler {
  var scheduler = Scheduler.new(network)
  _ = scheduler.next_plan()
  scheduler
}

// Plans a frame, and returns the slots of the first few terminals.
fn next_grants(edit scheduler: Scheduler, terminals: Int) -> List<Int> {
  var slots = List.filled(terminals, 0)
  for grant in scheduler.next_plan().grants() { slots[grant.terminal] = grant.slots }
  slots
}

test "outstanding grants cover the urgent slots first, even of a report that comes after them" {
  var scheduler = gateway(small)
  first = Report { terminal: 0, frame: 0, backlog: 590 }
  expect scheduler.receive(first)
  expect next_grants(edit scheduler, 1) == [8]

  expect scheduler.receive(Report { ..first, urgent_backlog: 63 })
  expect scheduler.uncovered_slots(0) == 4 and scheduler.uncovered_urgent_slots(0) == 0
  expect not scheduler.receive(first)
  expect scheduler.uncovered_slots(0) == 4 and scheduler.uncovered_urgent_slots(0) == 0
  expect next_grants(edit scheduler, 1) == [4]
  expect next_grants(edit scheduler, 1) == [0]
}
