// How spare slots are shared over time, while plans can't name everyone who's waiting.

import random
import satslots { Grant, Network, Plan, Report, Scheduler }
import ./helpers/networks { six_places }
import ./helpers/planning { gateway }

const four_carriers = Network { ..six_places, carriers: 4 }

const busy: u32 = 1_000_000_000

// Each terminal's slots beyond its guarantee, and the most frames in a row in which it had no slot.
data Service { spare: List<Int>, longest_wait: List<Int>, idle_slots: Int = 0 }

// Before each plan, the terminals report these backlogs for the frame before.
fn serve(edit scheduler: Scheduler, backlogs: [u32], frames: Int = 2_000) -> Service {
  zeros = List.filled(backlogs.size, 0)
  var service = Service { spare: zeros, longest_wait: zeros }, waits = zeros
  for _ in 0..frames {
    frame = scheduler.next_frame()
    for id, backlog in backlogs {
      scheduler.receive(Report { terminal: u16(id), frame: frame - 1, backlog })
      waits[id] += 1
    }

    plan = scheduler.next_plan()
    service.idle_slots += plan.idle_slots()
    for grant in plan.grants() {
      guaranteed = scheduler.guaranteed_slots(grant.terminal, frame)
      service.spare[grant.terminal] += max(grant.slots - guaranteed, 0)
      waits[grant.terminal] = 0
    }

    for id, wait in waits {
      service.longest_wait[id] = max(service.longest_wait[id], wait)
    }
  }

  service
}

fn extremes(totals: [Int]) -> (Int, Int) {
  (totals.min() else panic("there are some"), totals.max() else panic("there are some"))
}

fn expect_even(totals: [Int]) {
  (least, most) = extremes(totals)
  expect 10 * least >= 9 * most
}

test "a guarantee brings no more of the spare slots" {
  expect Plan.max_grants(four_carriers) == 6
  var scheduler = gateway(four_carriers, holders: 1)
  service = serve(edit scheduler, List.filled(60, busy))
  expect_even(service.spare)
  expect service.idle_slots == 0
}

test "quiet neighbors bring no more of the spare slots, and still get their turns" {
  var scheduler = gateway(Network { ..four_carriers, carriers: 1 }, holders: 0)
  service =
    serve(edit scheduler, List.filled_by(60, id => if id < 30 or id == 45 { busy } else { 100 }))
  expect_even(service.spare[..30] + [service.spare[45]])
  expect service.idle_slots == 0
  for id in 30..60 { expect id == 45 or service.longest_wait[id] < 30 }
}

test "a terminal earns no credit by being quiet" {
  var scheduler = gateway(four_carriers, holders: 1)
  _ = serve(edit scheduler, List.filled(60, busy))
  service = serve(edit scheduler, List.filled(61, busy))
  expect_even(service.spare)
  expect service.idle_slots == 0
}

test "a terminal has no debt for the slots that it had while it was alone" {
  var scheduler = gateway(four_carriers, holders: 1)
  _ = serve(edit scheduler, [busy])
  service = serve(edit scheduler, List.filled(60, busy))
  expect_even(service.spare)
  expect service.idle_slots == 0
}

test "if guarantees leave just one place, it carries all that it can" {
  var scheduler = gateway(four_carriers, holders: 5)
  service = serve(edit scheduler, List.filled(60, busy))
  expect_even(service.spare[5..])
  expect extremes(service.spare[5..]).0 >= 2_100
  expect service.idle_slots == 0
}

test "a terminal has no lasting debt for a full plan's slots that nobody else could use" {
  var scheduler = gateway(four_carriers, holders: 5)
  _ = serve(edit scheduler, List.filled(60, busy))
  for id in 1..5 { scheduler.set_guarantee(u16(id), 0) }
  expect_even(serve(edit scheduler, List.filled(60, busy), frames: 500).spare)
}

test "a busy terminal gains nothing by going quiet in every other frame" {
  var scheduler = gateway(four_carriers, holders: 1), spare = List.filled(60, 0)
  for frame in 0..2_000 {
    backlogs = List.filled_by(60, id => if id == 9 and frame % 2 == 0 { 0 } else { busy })
    for id, slots in serve(edit scheduler, backlogs, frames: 1).spare { spare[id] += slots }
  }

  expect spare[9] <= spare[10] + 2 * 64
}

test "a terminal with a whole carrier guaranteed doesn't upset the others' shares" {
  var scheduler = gateway(four_carriers, holders: 1)
  scheduler.set_guarantee(59, 126 * 64)
  expect_even(serve(edit scheduler, List.filled(60, busy)).spare[..59])
}

test "a terminal makes up for turns that it misses while its guarantee fills its carrier" {
  var scheduler = gateway(Network { ..four_carriers, slots_per_frame: 1 }, holders: 0)
  scheduler.set_guarantee(7, 63)
  expect_even(serve(edit scheduler, List.filled(16, busy)).spare)
}

test "a plan with room for everyone is shared equally, whoever was ahead" {
  var scheduler = gateway(four_carriers, holders: 5)
  _ = serve(edit scheduler, List.filled(60, busy))
  service = serve(edit scheduler, List.filled(6, busy) + List.filled(54, u32(0)), frames: 1)
  expect extremes(service.spare[..6]) == (41, 42)
}

const villages = 40

type Carriers = Int where 1 <= it <= 4
type Slots = Int where 4 <= it <= 64
type Budget = Int where 24 <= it <= 28

// What a terminal asks for. One that's restless asks for anything from nothing to two carriers.
type Habit = stays_busy | small | nearly_busy | restless | silent

fn Habit.backlog(self, carrier: Int, edit rng: random.Rng) -> u32 {
  match self {
    :stays_busy => busy
    :small => 100
    :nearly_busy => u32(126 * (carrier - 1))
    :restless => u32(126 * rng.below(2 * carrier))
    :silent => 0
  }
}

// Half of the terminals have the usual habit, and are either together or among the others.
fn crowd_of(usual: Habit, others: [Habit], edit rng: random.Rng) -> List<Habit> {
  var crowd = List.filled(villages - others.size, usual) + others
  if rng.chance(0.5) { rng.shuffle(edit crowd) }
  crowd
}

// Gives a terminal up to a quarter of a carrier, and often less than a slot.
fn guarantee_somebody(edit scheduler: Scheduler, carrier: Int, edit rng: random.Rng) {
  rate = rng.below(126 * (carrier / 4) + 1) >> rng.below(6)
  scheduler.set_guarantee(u16(rng.below(villages)), u32(rate))
}

// Returns the spare slots of those that stay busy. No slot may be idle that the plan could use.
fn serve_crowd(
  edit scheduler: Scheduler,
  crowd: [Habit],
  carrier: Int,
  frames: Int,
  edit rng: random.Rng,
) -> List<Int> {
  var spare = [0; villages]
  for _ in 0..frames {
    frame = scheduler.next_frame()
    for id, habit in crowd {
      backlog = habit.backlog(carrier, edit rng)
      scheduler.receive(Report { terminal: u16(id), frame: frame - 1, backlog })
    }

    plan = scheduler.next_plan()
    for Grant { terminal, slots } in plan.grants() {
      spare[terminal] += max(slots - scheduler.guaranteed_slots(terminal, frame), 0)
      expect plan.idle_slots() == 0 or slots == carrier or scheduler.uncovered_slots(terminal) == 0
    }
  }

  List.filled_by(villages, id => id).filter(id => crowd[id] is :stays_busy).map(id => spare[id])
}

test "terminals that stay busy get the same spare slots, whatever their neighbors, rates and past" (
  carriers: Carriers,
  carrier: Slots,
  max_plan_bytes: Budget,
  earlier: [Habit; villages / 2],
  later: [Habit; villages / 2],
  seed: u32,
) {
  set_time_limit(120s)
  network = Network { ..four_carriers, carriers, slots_per_frame: carrier, max_plan_bytes }
  var scheduler = gateway(network, holders: 0), rng = random.new(seed)

  // In the past, guarantees may have filled the plan, and others were busy.
  for _ in 0..rng.below(20) {
    guarantee_somebody(edit scheduler, carrier, edit rng) catch :carriers_full | :plan_full {}
  }

  _ = serve_crowd(edit scheduler, crowd_of(:small, earlier, edit rng), carrier, 200, edit rng)

  // Now equal totals are possible: guarantees leave more free places than there are carriers, and
  // room for a fair share.
  for id in 0..villages { scheduler.set_guarantee(u16(id), 0) }
  for _ in 0..min(2 * carriers, Plan.max_grants(network) - carriers - 1) {
    guarantee_somebody(edit scheduler, carrier, edit rng)
  }

  crowd = crowd_of(:stays_busy, later, edit rng)
  (least, most) = extremes(serve_crowd(edit scheduler, crowd, carrier, 600, edit rng))
  expect most - least <= 4 * carrier
}
