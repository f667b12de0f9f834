// Whether busy terminals get the same total of the shared slots over many frames.

import random
import satslots { Network, Plan, Scheduler }
import ./helpers/crowds { Rhythm, Sender, Service, busy_crowd, expect_even, extremes, serve }
import ./helpers/networks { crowded, six_places }
import ./helpers/planning { endless, gateway }

const four_carriers = Network { ..six_places, carriers: 4 }

// Serves the crowd from a new scheduler, with no guarantee or allowance.
fn serve_afresh(network: Network, crowd: [Sender], frames: Int) -> Service {
  var scheduler = gateway(network)
  serve(edit scheduler, network, crowd, frames)
}

test "a guarantee brings no more of the spare slots" {
  expect Plan.max_grants(four_carriers) == 6
  var scheduler = gateway(four_carriers, holders: 1)
  service = serve(edit scheduler, four_carriers, busy_crowd(60))
  expect_even(service.totals)
  expect service.idle_slots == 0
}

test "quiet neighbors bring no more of the spare slots, and still get their turns" {
  network = Network { ..six_places, carriers: 1 }
  crowd = List.filled_by(60, id => if id < 30 or id == 45 { Sender.busy } else { :steady(100) })
  service = serve_afresh(network, crowd, frames: 2_000)
  expect_even(service.totals_of_busy(crowd))
  expect service.idle_slots == 0
  for id in 30..60 { expect id == 45 or service.longest_waits[id] < 30 }
}

test "a terminal earns no credit by being quiet" {
  var scheduler = gateway(four_carriers, holders: 1)
  _ = serve(edit scheduler, four_carriers, busy_crowd(60))
  service = serve(edit scheduler, four_carriers, busy_crowd(61))
  expect_even(service.totals)
  expect service.idle_slots == 0
}

test "a terminal has no debt for the slots that it had while it was alone" {
  var scheduler = gateway(four_carriers, holders: 1)
  _ = serve(edit scheduler, four_carriers, busy_crowd(1))
  service = serve(edit scheduler, four_carriers, busy_crowd(60))
  expect_even(service.totals)
  expect service.idle_slots == 0
}

test "if guarantees leave just one place, it carries all that it can" {
  var scheduler = gateway(four_carriers, holders: 5)
  service = serve(edit scheduler, four_carriers, busy_crowd(60))
  expect_even(service.totals[5..])
  expect extremes(service.totals[5..]).0 >= 2_100
  expect service.idle_slots == 0
}

test "a terminal has no lasting debt for a full plan's slots that nobody else could use" {
  var scheduler = gateway(four_carriers, holders: 5)
  _ = serve(edit scheduler, four_carriers, busy_crowd(60))
  for id in 1..5 { scheduler.set_guarantee(u16(id), 0) }
  expect_even(serve(edit scheduler, four_carriers, busy_crowd(60), frames: 500).totals)
}

test "a busy terminal gains nothing by going quiet in every other frame" {
  var scheduler = gateway(four_carriers, holders: 1), crowd = busy_crowd(60)
  crowd[9] = :busy_in_even_frames
  totals = serve(edit scheduler, four_carriers, crowd).totals
  expect totals[9] <= totals[10] + 2 * 64
}

test "a terminal with a whole carrier guaranteed doesn't upset the others' shares" {
  var scheduler = gateway(four_carriers, holders: 1)
  scheduler.set_guarantee(59, 126 * 64)
  expect_even(serve(edit scheduler, four_carriers, busy_crowd(60)).totals[..59])
}

test "a terminal makes up for turns that it misses while its guarantee fills its carrier" {
  network = Network { ..four_carriers, slots_per_frame: 1 }
  var scheduler = gateway(network)
  scheduler.set_guarantee(7, 63)
  expect_even(serve(edit scheduler, network, busy_crowd(16)).totals)
}

test "a plan with room for everyone is shared equally, whoever was ahead" {
  var scheduler = gateway(four_carriers, holders: 5)
  _ = serve(edit scheduler, four_carriers, busy_crowd(60))
  crowd = busy_crowd(6) + List.filled(54, Sender.steady(0))
  service = serve(edit scheduler, four_carriers, crowd, frames: 1)
  expect extremes(service.totals[..6]) == (41, 42)
}

test "equally busy terminals get even shares, among a crowd of small demands" {
  network = Network { ..crowded, carriers: 2, slots_per_frame: 50 }
  crowd = busy_crowd(8) + List.filled(200, Sender.steady(10))
  expect_even(serve_afresh(network, crowd, frames: 1_000).totals[..8])
}

test "equally busy terminals get even shares, when the same ones always share a full plan" {
  network = Network { ..crowded, carriers: 2 }
  expect_even(serve_afresh(network, busy_crowd(2 * Plan.max_grants(network)), frames: 1_000).totals)
}

// With just one free place, README.md doesn't promise nine tenths, and these get about five sixths.
test "terminals whose guarantees leave one place get over three quarters of each other's totals" {
  network = Network { ..crowded, carriers: 3, slots_per_frame: 3 }
  holders = Plan.max_grants(network) - 1
  var scheduler = gateway(network, holders: holders)
  service = serve(edit scheduler, network, busy_crowd(100), frames: 1_000)
  (least, most) = extremes(service.totals[..holders])
  expect 4 * least > 3 * most
}

test "six callers take turns at half of a full plan's places, and the busy stay level" {
  expect Plan.max_grants(six_places) == 6
  var scheduler = gateway(six_places)
  for id in 100..106 { scheduler.set_urgent_allowance(u16(id), 2) }
  crowd = busy_crowd(60) + List.filled(40, Sender.steady(0)) + List.filled(6, Sender.caller(0, 200))
  service = serve(edit scheduler, six_places, crowd)
  expect service.longest_waits[100..].all(frames => frames <= 1)
  expect_even(service.totals[..60])
}

test "a busy terminal's calls don't count against its share of the rest" {
  var scheduler = gateway(six_places)
  scheduler.set_urgent_allowance(9, 2)
  crowd = List.filled(60, Sender.caller(endless, 1_000))
  var totals = serve(edit scheduler, six_places, crowd, frames: 2_000).totals
  totals[9] -= 2 * 2_000
  expect_even(totals)
}

fn network_of(carriers: Int, slots_per_frame: Int, max_plan_bytes: Int) -> Network {
  Network { ..six_places, carriers, slots_per_frame, max_plan_bytes }
}

fn crowd_of(busy: Size, regular: Size, rhythm: Rhythm) -> List<Sender> {
  busy_crowd(busy) + List.filled(regular, Sender.regular(rhythm))
}

test "busy terminals get the same total when plans can only sometimes name everyone" {
  set_time_limit(120s)
  (network, crowd) = each(
    (network_of(1, 8, max_plan_bytes: 24), crowd_of(3, 12, Rhythm { period: 2 })),
    (network_of(4, 8, max_plan_bytes: 48), crowd_of(15, 80, Rhythm { period: 3 })),
  )

  service = serve_afresh(network, crowd, frames: 20_000)
  expect_even(service.totals_of_busy(crowd))
  for id, needed in service.needed { expect 100 * service.granted[id] >= 95 * needed }
}

// The crowd may have fewer senders than a plan has places, or several times as many.
test "busy terminals get the same total, whatever their ids and their neighbors' rhythms" (
  seed: u32,
) {
  set_time_limit(120s)
  var rng = random.new(seed)
  network = network_of(1 + rng.below(6), 1 + rng.below(8), max_plan_bytes: 24)
  places = Plan.max_grants(network)
  var crowd = List.filled(2 + rng.below(places), Sender.busy)
  for _ in 0..=rng.below(2) {
    rhythm = Rhythm { period: 1 + rng.below(6), slots: 1 + (rng.below(8) >> rng.below(6)) }
    crowd.grow_by(rng.below(places + 3), :regular(rhythm))
  }

  if rng.chance(0.5) { rng.shuffle(edit crowd) }
  expect_even(serve_afresh(network, crowd, frames: 1_000).totals_of_busy(crowd))
}

fn expect_even_with_a_place_to_spare(network: Network, crowd: [Sender], frames: Int = 3_000) {
  // README.md allows unequal totals when there are no more places than carriers.
  expect Plan.max_grants(network) > network.carriers
  expect_even(serve_afresh(network, crowd, frames).totals_of_busy(crowd))
}

test "a busy terminal gains nothing by sharing its turns with small senders" {
  network = network_of(8, 3, max_plan_bytes: 24)
  expect_even_with_a_place_to_spare(network, crowd_of(5, 11, Rhythm { period: 1 }))
}

test "busy terminals stay level with each other while they're all ahead of a crowd" {
  network = network_of(11, 1, max_plan_bytes: 24)
  expect_even_with_a_place_to_spare(network, crowd_of(7, 36, Rhythm { period: 4 }))
}

test "a busy terminal gains nothing by having its turns in the most crowded frames" {
  network = network_of(11, 2, max_plan_bytes: 25)
  expect_even_with_a_place_to_spare(network, crowd_of(6, 11, Rhythm { period: 3, slots: 3 }))
}

// Few mixes fall into step with the turn, so these are all tried, and not drawn.
test "busy terminals get the same total when there's just one more place than there are carriers" {
  set_time_limit(120s)
  network = each(network_of(11, 1, 24), network_of(11, 2, 25), network_of(9, 4, 25))
  rhythm = Rhythm { period: each(3, 4), slots: network.slots_per_frame + each(0, 1) }
  expect_even_with_a_place_to_spare(
    network,
    crowd_of(each(5, 6), 8 + 3 * each(0..12), rhythm),
    frames: 600,
  )
}

const villages = 40

type Carriers = Int where 1 <= it <= 4
type Slots = Int where 4 <= it <= 64
type Budget = Int where 24 <= it <= 28

type Habit = stays_busy | small | nearly_busy | restless | silent

fn Habit.sender(self, carrier_slots: Int) -> Sender {
  match self {
    :stays_busy => :busy
    :small => :steady(100)
    :nearly_busy => :steady(u32(126 * (carrier_slots - 1)))
    :restless => :restless
    :silent => :steady(0)
  }
}

// Half of the terminals have the usual habit, and are either together or among the others.
fn mixed_crowd(
  usual: Habit,
  others: [Habit],
  carrier_slots: Int,
  edit rng: random.Rng,
) -> List<Sender> {
  var habits = List.filled(villages - others.size, usual) + others
  if rng.chance(0.5) { rng.shuffle(edit habits) }
  habits.map(habit => habit.sender(carrier_slots))
}

// Gives a terminal up to a quarter of a carrier, and often less than a slot.
fn guarantee_somebody(edit scheduler: Scheduler, carrier_slots: Int, edit rng: random.Rng) {
  rate = rng.below(126 * (carrier_slots / 4) + 1) >> rng.below(6)
  scheduler.set_guarantee(u16(rng.below(villages)), u32(rate))
}

test "terminals that stay busy get the same spare slots, whatever their neighbors, rates and past" (
  carriers: Carriers,
  carrier_slots: Slots,
  max_plan_bytes: Budget,
  earlier: [Habit; villages / 2],
  later: [Habit; villages / 2],
  seed: u32,
) {
  set_time_limit(120s)
  network = Network { ..four_carriers, carriers, slots_per_frame: carrier_slots, max_plan_bytes }
  var scheduler = gateway(network), rng = random.new(seed)

  // In the past, guarantees may have filled the plan, and others were busy.
  for _ in 0..rng.below(20) {
    guarantee_somebody(edit scheduler, carrier_slots, edit rng) catch :carriers_full | :plan_full {}
  }

  past_crowd = mixed_crowd(:small, earlier, carrier_slots, edit rng)
  _ = serve(edit scheduler, network, past_crowd, frames: 200, seed: rng.below(1 << 32))

  // Now equal totals are possible: guarantees leave more free places than there are carriers, and
  // room for a fair share.
  for id in 0..villages { scheduler.set_guarantee(u16(id), 0) }
  for _ in 0..min(2 * carriers, Plan.max_grants(network) - carriers - 1) {
    guarantee_somebody(edit scheduler, carrier_slots, edit rng)
  }

  crowd = mixed_crowd(:stays_busy, later, carrier_slots, edit rng)
  service = serve(edit scheduler, network, crowd, frames: 600, seed: rng.below(1 << 32))
  (least, most) = extremes(service.totals_of_busy(crowd))
  expect most - least <= 4 * carrier_slots
}
