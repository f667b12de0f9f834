// Which reports the gateway counts, for how many slots and for how long.

import satslots { Network, Report, Scheduler }
import ./helpers/networks { Tight, six_villages, small }
import ./helpers/planning { endless, gateway, next_grants, slots_of }

test "a backlog that's reported in every frame of the round trip is granted once" {
  var scheduler = Scheduler.new(six_villages), granted = 0
  for frame in 0..30 {
    // Reports arrive ten frames late. Until the grant in frame 10, each has the same 25 bytes.
    if frame >= 10 {
      backlog: u32 = if frame < 20 { 25 } else { 0 }
      expect scheduler.receive(Report { terminal: 0, frame: frame - 10, backlog })
    }

    granted += slots_of(scheduler.next_plan(), 0)
  }

  expect granted == 3
}

test "a terminal's first report is new, even if it's for frame 0 and has no backlog" {
  var scheduler = gateway(small)
  empty = Report { terminal: 3, frame: 0, backlog: 0 }
  expect scheduler.receive(empty)
  expect not scheduler.receive(empty)
  expect scheduler.receive(Report { ..empty, backlog: 10 })
  expect scheduler.uncovered_slots(3) == 1
}

test "outstanding grants cover the urgent slots first, even of a report that comes after them" {
  var scheduler = gateway(small)
  first = Report { terminal: 0, frame: 0, backlog: 590 }
  expect scheduler.receive(first)
  expect next_grants(edit scheduler, 1) == [8]

  expect scheduler.receive(Report { ..first, urgent_backlog: 63 })
  expect scheduler.uncovered_slots(0) == 4 and scheduler.uncovered_urgent_slots(0) == 0
  expect not scheduler.receive(first)
  expect scheduler.uncovered_slots(0) == 4 and scheduler.uncovered_urgent_slots(0) == 0
  expect next_grants(edit scheduler, 1) == [4]
  expect next_grants(edit scheduler, 1) == [0]
}

// Terminal 0 is guaranteed a slot in each frame, and reports for every 16th. The others report for
// them all, and each report takes 20 frames. Returns how many frames then have no slot for it.
fn frames_unserved(max_report_age: Int) -> Int {
  var scheduler = Scheduler.new(Network {
    carriers: 1,
    slots_per_frame: 8,
    slot_bytes: 66,
    terminals: 64,
    max_plan_bytes: 200,
    max_report_age,
  })

  scheduler.set_guarantee(0, 64)
  for _ in 0..20 { _ = scheduler.next_plan() }
  var unserved = 0
  for frame in 0..6_380 {
    for id in 0..64 {
      if id > 0 or frame % 16 == 0 {
        scheduler.receive(Report { terminal: u16(id), frame, backlog: endless })
      }
    }

    unserved += Int(slots_of(scheduler.next_plan(), 0) == 0)
  }

  unserved
}

test "a guarantee holds if reports count for the round trip plus the time between them" {
  expect frames_unserved(max_report_age: 36) == 0
}

test "a guarantee lapses between reports that count for little more than the round trip" {
  expect frames_unserved(max_report_age: 24) == 4_385
}

test "the advice on max_report_age keeps a guarantee, however unevenly reports come" (
  round_trip: Tight,
  gaps: [Tight; 8],
) {
  max_report_age = round_trip + (gaps.max() else panic("there are some"))
  var scheduler = Scheduler.new(Network { ..six_villages, max_report_age })
  scheduler.set_guarantee(0, 10)
  for _ in 0..round_trip { _ = scheduler.next_plan() }
  for gap in gaps {
    frame = scheduler.next_frame() - round_trip
    scheduler.receive(Report { terminal: 0, frame, backlog: 1_000_000 })
    for _ in 0..gap { expect slots_of(scheduler.next_plan(), 0) > 0 }
  }
}
