// The end of the frame numbers, and gateways that start from the wrong one.

import satslots { Report, Scheduler, StalePlan, Terminal }
import ./helpers/networks { six_villages, small }

test "the last frame can be planned and reported on" {
  var scheduler = Scheduler.new(six_villages, 0xffff_ffff_ffff)
  expect scheduler.next_plan().frame == 0xffff_ffff_ffff
  expect scheduler.receive(Report { terminal: 0, frame: 0xffff_ffff_ffff, backlog: 0xffff_ffff })
}

test "after a restart without first_frame, plans are refused until the count catches up" {
  var scheduler = Scheduler.new(small), terminal = Terminal.new(small, 0)
  for _ in 0..5 { _ = terminal.fill_bursts(scheduler.next_plan().encode()) }

  scheduler = Scheduler.new(small)
  for _ in 0..5 {
    expect terminal.fill_bursts(scheduler.next_plan().encode()) fails StalePlan { .. }
  }

  expect terminal.fill_bursts(scheduler.next_plan().encode()) succeeds
}

test "a plan from a clock that's ahead locks a terminal out, until it's replaced" {
  var scheduler = Scheduler.new(small, first_frame: 1_000_000), terminal = Terminal.new(small, 3)
  terminal.enqueue("talofa")
  expect terminal.fill_bursts(scheduler.next_plan().encode()).is_empty()

  scheduler = Scheduler.new(small, first_frame: 1_000)
  broadcast = scheduler.next_plan().encode()
  expect terminal.fill_bursts(broadcast) fails StalePlan { frame: 1_000, newest_frame: 1_000_000 }
  report = Report { terminal: 3, frame: 1_000_000, backlog: 11 }
  expect terminal.report() == report
  expect scheduler.receive(report) fails :from_the_future

  terminal = Terminal.new(small, 3)
  expect terminal.fill_bursts(broadcast) succeeds
}
