import ./plan { Grant }

// Each slot carries ten bytes.
const small = Network {
  carriers: 2,
  slots_per_frame: 8,
  slot_bytes: 12,
  terminals: 2,
  max_plan_bytes: 24,
  max_report_age: 4,
}

// Plans the next frame, with this many slots for each terminal in turn.
fn Ledger.grant(edit self, sizes: [Int]) {
  var plan = Plan.empty(@network, @next_frame)
  for terminal, slots in sizes {
    if slots > 0 { plan.add(Grant { terminal: u16(terminal), slots }) }
  }

  @record_plan(plan)
}

fn Ledger.hear(edit self, frame: Frame, backlog: u32, urgent_backlog: u32 = 0) -> Bool {
  @record_report(Report { terminal: 0, frame, backlog, urgent_backlog })
}

test "grants that a report couldn't know of are taken off its backlog" {
  var ledger = Ledger.new(small, 100)
  for slots in [1, 2, 3] { ledger.grant([slots]) }
  expect ledger.hear(100, 71)
  expect ledger.uncovered_slots(0) == 8 - 2 - 3 and ledger.uncovered_slots(1) == 0

  // The same bytes are reported again, less those that frame 101 carried.
  ledger.grant([3])
  expect ledger.hear(101, 51)
  expect ledger.uncovered_slots(0) == 0
}

test "bytes whose plan was missed are granted again" {
  var ledger = Ledger.new(small, 0)
  ledger.grant([])
  expect ledger.hear(0, 30)
  ledger.grant([3])
  ledger.grant([])
  expect ledger.uncovered_slots(0) == 0
  expect ledger.hear(2, 30) and ledger.uncovered_slots(0) == 3
}

test "a repeated or overtaken report changes nothing" {
  var ledger = Ledger.new(small, 0)
  for _ in 0..2 { ledger.grant([]) }
  expect ledger.hear(1, 20) and ledger.hear(1, 30)
  expect not ledger.hear(1, 30) and not ledger.hear(1, 20) and not ledger.hear(0, 90)
  expect ledger.uncovered_slots(0) == 3
}

test "of two reports for one frame, the one with more of either class is newer" {
  var ledger = Ledger.new(small, 0)
  ledger.grant([])
  expect ledger.hear(0, 1, 1) and ledger.hear(0, 1, 11) and ledger.hear(0, 2, 11)
  expect not ledger.hear(0, 1, 1) and not ledger.hear(0, 1, 11) and not ledger.hear(0, 2, 11)
  expect ledger.uncovered_slots(0) == 3 and ledger.uncovered_urgent_slots(0) == 2
}

test "a report counts for max_report_age frames" {
  var ledger = Ledger.new(small, 0)
  for _ in 0..4 { ledger.grant([]) }
  expect ledger.hear(0, 10) and ledger.uncovered_slots(0) == 1
  ledger.grant([])
  expect ledger.uncovered_slots(0) == 0
  expect ledger.hear(0, 20) fails :too_old
}

test "a report is refused if its outstanding grants can't be known" {
  var ledger = Ledger.new(small, 100)
  ledger.grant([])
  expect ledger.hear(99, 10) fails :too_old
  expect ledger.hear(101, 10) fails :from_the_future
  expect ledger.hear(0xffff_ffff_ffff, 10) fails :from_the_future
  expect ledger.record_report(Report {
    terminal: 2,
    frame: 100,
    backlog: 1,
  }) fails :unknown_terminal
}

test "a plan that's taken back isn't outstanding for a report that comes afterward" {
  var ledger = Ledger.new(small, 100)
  for slots in [1, 2, 3] { ledger.grant([slots]) }
  ledger.take_back_plan(101)
  expect ledger.hear(100, 71) and ledger.uncovered_slots(0) == 8 - 3
  expect ledger.hear(101, 71) and ledger.uncovered_slots(0) == 8 - 3
  expect ledger.hear(102, 41) and ledger.uncovered_slots(0) == 5
}

test "bytes that a later report has asked for again aren't freed a second time" {
  var ledger = Ledger.new(small, 0)
  for slots in [0, 3, 0, 1] { ledger.grant([slots]) }
  expect ledger.hear(each(1, 2), 10, 20)
  ledger.take_back_plan(1)
  expect ledger.uncovered_slots(0) == 2 and ledger.uncovered_urgent_slots(0) == 1
}

type Slots = Int where 0 <= it <= 8
type Age = Int where 1 <= it <= 4
type Step = plan(Slots, Slots) | report(Bool, Age, u8, u8) | take_back(Age)

test "it agrees with adding up every grant since the newest report" (steps: List<Step>) {
  var ledger = Ledger.new(small, 0), plans = List<[Int; 2]>(), reports = List<Report>()
  for step in steps {
    match step {
      :plan(first, second) => {
        ledger.grant([first, second])
        plans.push([first, second])
      }
      :report(is_second, age, backlog, urgent_backlog) => if age <= plans.size {
        report = Report {
          terminal: u16(Int(is_second)),
          frame: plans.size - age,
          backlog,
          urgent_backlog,
        }

        _ = ledger.record_report(report)
        reports.push(report)
      }
      :take_back(age) => if age <= plans.size {
        frame = plans.size - age
        ledger.take_back_plan(frame)
        plans[frame] = [0, 0]
      }
    }

    for terminal in 0..2 {
      live = reports.filter(r => r.terminal == terminal and plans.size - r.frame <= 4)
      var ordinary = 0, urgent = 0
      if live.max_by(r => (r.frame, r.backlog, r.urgent_backlog)) is some(newest) {
        (ordinary, urgent) = (Int(newest.backlog), Int(newest.urgent_backlog))
        for _ in 0..plans[newest.frame + 1..].sum(plan => plan[terminal]) {
          if urgent > 0 { urgent = max(urgent - 10, 0) } else { ordinary = max(ordinary - 10, 0) }
        }
      }

      expect ledger.uncovered_urgent_slots(u16(terminal)) == (urgent + 9) / 10
      expect ledger.uncovered_slots(u16(terminal)) == (urgent + 9) / 10 + (ordinary + 9) / 10
    }
  }
}
