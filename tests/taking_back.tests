// What the gateway counts and grants after the host takes back a plan that never went out.

import satslots { Network, Report, Scheduler }
import ./helpers/delayed_link { DelayedLink }
import ./helpers/networks { eight_villages, six_places, small }
import ./helpers/planning { endless, gateway, slots_of }

// Plans a few frames, and returns the terminal's slots in each.
fn granted_to(edit scheduler: Scheduler, terminal: u16, frames: Size) -> List<Int> {
  List.filled_by(frames, _ => slots_of(scheduler.next_plan(), terminal))
}

test "the backlog of a plan that's taken back is granted in the next, and only then" {
  var scheduler = gateway(small)
  scheduler.receive(Report { terminal: 3, frame: 0, backlog: 300 })
  expect granted_to(edit scheduler, 3, frames: 1) == [5] and scheduler.uncovered_slots(3) == 0
  scheduler.take_back_plan(1)
  expect scheduler.uncovered_slots(3) == 5
  expect granted_to(edit scheduler, 3, frames: 2) == [5, 0]
}

// Terminal 3 needs 17 slots, and frames 1 and 2 have granted 16 of them.
fn two_plans_into_an_upload() -> Scheduler {
  var scheduler = gateway(small)
  scheduler.receive(Report { terminal: 3, frame: 0, backlog: 1_000 })
  expect granted_to(edit scheduler, 3, frames: 2) == [8, 8]
  scheduler
}

test "the plans after one that's taken back stay outstanding" {
  var scheduler = two_plans_into_an_upload()
  scheduler.take_back_plan(1)
  expect scheduler.uncovered_slots(3) == 9
  expect granted_to(edit scheduler, 3, frames: 3) == [8, 1, 0]
}

test "two plans can be taken back in either order" {
  var scheduler = two_plans_into_an_upload()
  for frame in each([1, 2], [2, 1]) { scheduler.take_back_plan(frame) }
  expect scheduler.uncovered_slots(3) == 17
}

test "a plan that's taken back twice is freed once" {
  var scheduler = two_plans_into_an_upload()
  frame = each(1, 2)
  for _ in 0..2 { scheduler.take_back_plan(frame) }
  expect scheduler.uncovered_slots(3) == 9
}

test "the backlog keeps its class" {
  var scheduler = gateway(small)
  scheduler.receive(Report { terminal: 0, frame: 0, backlog: 590, urgent_backlog: 63 })
  expect granted_to(edit scheduler, 0, frames: 1) == [8]
  expect scheduler.uncovered_slots(0) == 4 and scheduler.uncovered_urgent_slots(0) == 0
  scheduler.take_back_plan(1)
  expect scheduler.uncovered_slots(0) == 12 and scheduler.uncovered_urgent_slots(0) == 2
}

test "a later plan that went out carries the urgent bytes, so what's freed is ordinary" {
  var scheduler = gateway(small)
  scheduler.receive(Report { terminal: 0, frame: 0, backlog: 590, urgent_backlog: 63 })
  expect granted_to(edit scheduler, 0, frames: 2) == [8, 4]
  scheduler.take_back_plan(1)
  expect scheduler.uncovered_slots(0) == 8 and scheduler.uncovered_urgent_slots(0) == 0
}

test "a report from before the plan that arrives afterward isn't covered by it" {
  var scheduler = gateway(small)
  scheduler.receive(Report { terminal: 0, frame: 0, backlog: 124 })
  expect granted_to(edit scheduler, 0, frames: 1) == [2]
  scheduler.take_back_plan(1)
  expect scheduler.receive(Report { terminal: 0, frame: 0, backlog: 310 })
  expect scheduler.uncovered_slots(0) == 5
}

test "the backlog goes through guarantees, claims and equal shares again" {
  var scheduler = gateway(Network { ..small, slots_per_frame: 24 })
  scheduler.set_guarantee(0, 248)
  scheduler.set_urgent_allowance(0, 3)
  scheduler.set_urgent_allowance(1, 2)
  for id, urgent in [372, 620, 620, 0] {
    scheduler.receive(Report {
      terminal: u16(id),
      frame: 0,
      backlog: 1_000_000,
      urgent_backlog: u32(urgent),
    })
  }

  first = scheduler.next_plan().grants()
  expect first.map(grant => Int(grant.slots)) == [10, 6, 4, 4]
  scheduler.take_back_plan(1)
  expect scheduler.next_plan().grants() == first
}

test "just the frames that a report could name can be taken back" {
  var scheduler = Scheduler.new(Network { ..small, max_report_age: 4 }, first_frame: 100)
  expect scheduler.take_back_plan(99) fails :too_old
  expect scheduler.take_back_plan(100) fails :not_planned_yet

  for _ in 100..=101 { _ = scheduler.next_plan() }
  expect scheduler.take_back_plan(99) fails :too_old
  expect scheduler.take_back_plan(102) fails :not_planned_yet
  expect scheduler.take_back_plan(100) succeeds

  for _ in 102..=105 { _ = scheduler.next_plan() }
  expect scheduler.take_back_plan(101) fails :too_old
  expect scheduler.take_back_plan(102) succeeds
  expect scheduler.take_back_plan(105) succeeds
  expect scheduler.next_frame() == 106
}

test "a number that's no frame at all is refused too" {
  var scheduler = gateway(small)
  expect scheduler.take_back_plan(each(-1, Int.min_value())) fails :too_old
  expect scheduler.take_back_plan(each(1 << 48, Int.max_value())) fails :not_planned_yet
}

test "a report counts for no longer because its plans were taken back" {
  var scheduler = gateway(Network { ..small, max_report_age: 4 })
  scheduler.receive(Report { terminal: 0, frame: 0, backlog: 300 })
  for frame in 1..=4 {
    expect granted_to(edit scheduler, 0, frames: 1) == [5]
    scheduler.take_back_plan(frame)
  }

  expect scheduler.uncovered_slots(0) == 0 and granted_to(edit scheduler, 0, frames: 1) == [0]
}

test "turns and totals stand as if the plan had gone out, with or without urgent claims" {
  var scheduler = gateway(six_places)
  urgent_backlog = u32(each(0, endless))
  for id in 0..60 {
    if urgent_backlog > 0 { scheduler.set_urgent_allowance(u16(id), 30) }
    scheduler.receive(Report { terminal: u16(id), frame: 0, backlog: endless, urgent_backlog })
  }

  var untouched = copy scheduler
  for frame in 1..=100 {
    expect scheduler.next_plan().encode() == untouched.next_plan().encode()
    if frame is 5 | 40 { scheduler.take_back_plan(frame) }
  }
}

// Returns the ticks at which a packet arrives that's queued at tick 50, if the plan for frame 60
// never goes out.
fn arrivals(is_taken_back: Bool) -> List<Int> {
  var link = DelayedLink.new(eight_villages), ticks = List<Int>()
  for tick in 0..150 {
    if tick == 50 { link.terminals[0].enqueue(List.filled(80, u8(1))) }
    for _ in link.tick(plan_goes_out: tick != 60) { ticks.push(tick) }
    if tick == 60 and is_taken_back { link.scheduler.take_back_plan(60) }
  }

  ticks
}

test "a failed broadcast costs a packet one tick if it's taken back, and a round trip if not" {
  expect arrivals(is_taken_back: true) == [81]
  expect arrivals(is_taken_back: false) == [101]
}

test "broadcasts that fail at regular times can cost the same terminals every turn" {
  var scheduler = gateway(Network { ..small, terminals: 32 }), granted = List.filled(32, 0)
  for id in 0..32 {
    scheduler.receive(Report { terminal: u16(id), frame: 0, backlog: endless })
  }

  for frame in 1..=100 {
    plan = scheduler.next_plan()
    if frame % 4 == 0 {
      scheduler.take_back_plan(frame)
    } else {
      for grant in plan.grants() { granted[grant.terminal] += grant.slots }
    }
  }

  expect granted == List.filled(24, 25) + List.filled(8, 0)
}
