// Whether busy terminals get the same total of the shared slots over many frames.

import random
import satslots { Network, Plan, Scheduler }
import ./helpers/crowds { Sender, busy_crowd, expect_even, extremes, serve }
import ./helpers/networks { six_places }
import ./helpers/planning { gateway }

const four_carriers = Network { ..six_places, carriers: 4 }

test "a guarantee brings no more of the spare slots" {
  expect Plan.max_grants(four_carriers) == 6
  var scheduler = gateway(four_carriers, holders: 1)
  service = serve(edit scheduler, four_carriers, busy_crowd(60))
  expect_even(service.totals)
  expect service.idle_slots == 0
}

test "quiet neighbors bring no more of the spare slots, and still get their turns" {
  network = Network { ..six_places, carriers: 1 }
  crowd = List.filled_by(60, id => if id < 30 or id == 45 { Sender.busy } else { :steady(100) })
  var scheduler = gateway(network)
  service = serve(edit scheduler, network, crowd)
  expect_even(service.totals_of_busy(crowd))
  expect service.idle_slots == 0
  for id in 30..60 { expect id == 45 or service.longest_waits[id] < 30 }
}

test "a terminal earns no credit by being quiet" {
  var scheduler = gateway(four_carriers, holders: 1)
  _ = serve(edit scheduler, four_carriers, busy_crowd(60))
  service = serve(edit scheduler, four_carriers, busy_crowd(61))
  expect_even(service.totals)
  expect service.idle_slots == 0
}

test "a terminal has no debt for the slots that it had while it was alone" {
  var scheduler = gateway(four_carriers, holders: 1)
  _ = serve(edit scheduler, four_carriers, busy_crowd(1))
  service = serve(edit scheduler, four_carriers, busy_crowd(60))
  expect_even(service.totals)
  expect service.idle_slots == 0
}

test "if guarantees leave just one place, it carries all that it can" {
  var scheduler = gateway(four_carriers, holders: 5)
  service = serve(edit scheduler, four_carriers, busy_crowd(60))
  expect_even(service.totals[5..])
  expect extremes(service.totals[5..]).0 >= 2_100
  expect service.idle_slots == 0
}

test "a terminal has no lasting debt for a full plan's slots that nobody else could use" {
  var scheduler = gateway(four_carriers, holders: 5)
  _ = serve(edit scheduler, four_carriers, busy_crowd(60))
  for id in 1..5 { scheduler.set_guarantee(u16(id), 0) }
  expect_even(serve(edit scheduler, four_carriers, busy_crowd(60), frames: 500).totals)
}

test "a busy terminal gains nothing by going quiet in every other frame" {
  var scheduler = gateway(four_carriers, holders: 1), crowd = busy_crowd(60)
  crowd[9] = :busy_in_even_frames
  totals = serve(edit scheduler, four_carriers, crowd).totals
  expect totals[9] <= totals[10] + 2 * 64
}

test "a terminal with a whole carrier guaranteed doesn't upset the others' shares" {
  var scheduler = gateway(four_carriers, holders: 1)
  scheduler.set_guarantee(59, 126 * 64)
  expect_even(serve(edit scheduler, four_carriers, busy_crowd(60)).totals[..59])
}

test "a terminal makes up for turns that it misses while its guarantee fills its carrier" {
  network = Network { ..four_carriers, slots_per_frame: 1 }
  var scheduler = gateway(network)
  scheduler.set_guarantee(7, 63)
  expect_even(serve(edit scheduler, network, busy_crowd(16)).totals)
}

test "a plan with room for everyone is shared equally, whoever was ahead" {
  var scheduler = gateway(four_carriers, holders: 5)
  _ = serve(edit scheduler, four_carriers, busy_crowd(60))
  crowd = busy_crowd(6) + List.filled(54, Sender.steady(0))
  service = serve(edit scheduler, four_carriers, crowd, frames: 1)
  expect extremes(service.totals[..6]) == (41, 42)
}

const villages = 40

type Carriers = Int where 1 <= it <= 4
type Slots = Int where 4 <= it <= 64
type Budget = Int where 24 <= it <= 28

type Habit = stays_busy | small | nearly_busy | restless | silent

fn Habit.sender(self, carrier_slots: Int) -> Sender {
  match self {
    :stays_busy => :busy
    :small => :steady(100)
    :nearly_busy => :steady(u32(126 * (carrier_slots - 1)))
    :restless => :restless
    :silent => :steady(0)
  }
}

// Half of the terminals have the usual habit, and are either together or among the others.
fn mixed_crowd(
  usual: Habit,
  others: [Habit],
  carrier_slots: Int,
  edit rng: random.Rng,
) -> List<Sender> {
  var habits = List.filled(villages - others.size, usual) + others
  if rng.chance(0.5) { rng.shuffle(edit habits) }
  habits.map(habit => habit.sender(carrier_slots))
}

// Gives a terminal up to a quarter of a carrier, and often less than a slot.
fn guarantee_somebody(edit scheduler: Scheduler, carrier_slots: Int, edit rng: random.Rng) {
  rate = rng.below(126 * (carrier_slots / 4) + 1) >> rng.below(6)
  scheduler.set_guarantee(u16(rng.below(villages)), u32(rate))
}

test "terminals that stay busy get the same spare slots, whatever their neighbors, rates and past" (
  carriers: Carriers,
  carrier_slots: Slots,
  max_plan_bytes: Budget,
  earlier: [Habit; villages / 2],
  later: [Habit; villages / 2],
  seed: u32,
) {
  set_time_limit(120s)
  network = Network { ..four_carriers, carriers, slots_per_frame: carrier_slots, max_plan_bytes }
  var scheduler = gateway(network), rng = random.new(seed)

  // In the past, guarantees may have filled the plan, and others were busy.
  for _ in 0..rng.below(20) {
    guarantee_somebody(edit scheduler, carrier_slots, edit rng) catch :carriers_full | :plan_full {}
  }

  past_crowd = mixed_crowd(:small, earlier, carrier_slots, edit rng)
  _ = serve(edit scheduler, network, past_crowd, frames: 200, seed: rng.below(1 << 32))

  // Now equal totals are possible: guarantees leave more free places than there are carriers, and
  // room for a fair share.
  for id in 0..villages { scheduler.set_guarantee(u16(id), 0) }
  for _ in 0..min(2 * carriers, Plan.max_grants(network) - carriers - 1) {
    guarantee_somebody(edit scheduler, carrier_slots, edit rng)
  }

  crowd = mixed_crowd(:stays_busy, later, carrier_slots, edit rng)
  service = serve(edit scheduler, network, crowd, frames: 600, seed: rng.below(1 << 32))
  (least, most) = extremes(service.totals_of_busy(crowd))
  expect most - least <= 4 * carrier_slots
}
