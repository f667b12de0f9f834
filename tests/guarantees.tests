// Whether guaranteed rates are met, even if they're changed while the scheduler runs.

import random
import satslots { Grant, Network, Report, Scheduler }
import ./helpers/networks { crowded, six_villages, small }
import ./helpers/planning { gateway, slots_of }

test "a guarantee is met before the rest is shared" {
  var scheduler = gateway(six_villages, [900, 900, 900, 900, 900, 900])
  scheduler.set_guarantee(5, 30)
  expect scheduler.next_plan().grants() == [
    Grant { terminal: 0, slots: 1 },
    Grant { terminal: 1, slots: 1 },
    Grant { terminal: 2, slots: 1 },
    Grant { terminal: 3, slots: 1 },
    Grant { terminal: 4, slots: 1 },
    Grant { terminal: 5, slots: 3 },
  ]
}

test "a guarantee that isn't needed goes to the others" {
  var scheduler = gateway(six_villages, [900, 900, 0])
  scheduler.set_guarantee(2, 40)
  expect scheduler.next_plan().grants().map(grant => Int(grant.slots)) == [4, 4]
}

test "a rate of less than a slot is met over every 64 frames, in a crowd" {
  var scheduler = gateway(crowded, List.filled(300, 1_000_000))
  for terminal in 295..300 { scheduler.set_guarantee(u16(terminal), 3) }
  plans = List.filled_by(100, _ => scheduler.next_plan())
  for start in 0..=36 {
    for terminal in 295..300 {
      expect 10 * plans[start..start + 64].sum(plan => slots_of(plan, terminal)) >= 3 * 64
    }
  }
}

type Crowd = Int where 1 <= it <= 300

// Rates are drawn up to a whole carrier's, and shifted down so that slow ones are common too.
test "on any network, a crowd's accepted rates are all delivered in 64 busy frames" (
  shape: Network,
  crowd: Crowd,
  seed: u32,
) {
  set_time_limit(120s)
  network = Network { ..shape, terminals: crowd }
  var scheduler = Scheduler.new(network), rng = random.new(seed), rates = List.filled(crowd, 0)
  for _ in 0..2 * crowd {
    id = rng.below(crowd)
    rate = rng.below(network.slots_per_frame * (network.slot_bytes - 2) + 1) >> rng.below(12)
    scheduler.set_guarantee(u16(id), u32(rate)) catch e {
      expect rate > rates[id] and e is :carriers_full | :plan_full
      continue
    }

    rates[id] = rate
  }

  var granted = List.filled(crowd, 0), frame = scheduler.next_plan().frame
  for _ in 0..64 {
    for id in 0..crowd {
      scheduler.receive(Report { terminal: u16(id), frame, backlog: 0xffff_ffff })
    }

    plan = scheduler.next_plan()
    expect plan.encode().size <= network.max_plan_bytes
    for burst in plan.bursts { granted[burst.terminal] += burst.slots }
    frame = plan.frame
  }

  for id, rate in rates { expect granted[id] * (network.slot_bytes - 2) >= 64 * rate }
}

test "a terminal isn't left unserved for longer because its rate was raised" {
  var scheduler = gateway(Network { ..crowded, slot_bytes: 66 }, List.filled(1_000, 1 << 20))

  // Each of these rates is one slot in 64 frames. Two are given up, which frees their frames.
  for terminal in 997..1_000 { scheduler.set_guarantee(u16(terminal), 1) }
  for terminal in 997..999 { scheduler.set_guarantee(u16(terminal), 0) }
  granted = List.filled_by(127, at => {
    if at == 70 { scheduler.set_guarantee(999, 2) }
    slots_of(scheduler.next_plan(), 999)
  })

  for start in 0..64 { expect granted[start..start + 64].sum() >= 1 }
}

// Each slot carries 64 bytes, so a rate of n bytes a frame is n slots in 64 frames.
const four_slots = Network { ..small, slots_per_frame: 4, slot_bytes: 66 }

test "a rate that's raised for one frame and put back is still met in every 64" {
  var scheduler = Scheduler.new(four_slots)
  scheduler.set_guarantee(1, 1)
  scheduler.set_guarantee(0, 1)
  scheduler.set_guarantee(1, 0)
  guaranteed = List.filled_by(200, frame => {
    if frame == 65 { scheduler.set_guarantee(0, 2) }
    if frame == 66 { scheduler.set_guarantee(0, 1) }
    scheduler.guaranteed_slots(0, scheduler.next_plan().frame)
  })

  for first in 0..=200 - 64 { expect guaranteed[first..first + 64].sum() >= 1 }
}

type Pace = Int where 1 <= it <= 40

// A few terminals wander up and down, by a slot or by several whole frames' worth. One of them has
// its rate set every `pace` frames or so, sometimes several times before the next plan.
test "any 64 frames in a row carry the lowest rate in force, however often it changes" (
  is_crowded: Bool,
  first_frame: u32,
  pace: Pace,
  seed: u32,
) {
  set_time_limit(120s)
  network = if is_crowded {
    Network { ..four_slots, carriers: 2, slots_per_frame: 8, terminals: 65_536, max_plan_bytes: 24 }
  } else {
    four_slots
  }

  holders = 5
  var scheduler = Scheduler.new(Network { ..network, max_report_age: 1 }, first_frame)
  var rng = random.new(seed), rates = List.filled(holders, 0)
  var in_force = List.filled(holders, List<Int>()), guaranteed = List.filled(holders, List<Int>())
  for _ in 0..200 {
    changing = rng.below(holders)
    for _ in 0..if rng.below(pace) == 0 { 1 + rng.below(3) } else { 0 } {
      step = (1 + rng.below(160)) >> rng.below(8)
      rate = max(rates[changing] + if rng.chance(0.5) { step } else { -step }, 0)
      scheduler.set_guarantee(u16(changing), u32(rate)) catch _ {
        expect rate > rates[changing]
        continue
      }

      rates[changing] = rate
    }

    frame = scheduler.next_plan().frame
    for id, rate in rates {
      in_force[id].push(rate)
      guaranteed[id].push(scheduler.guaranteed_slots(u16(id), frame))
    }
  }

  for id in 0..holders {
    for first in 0..=200 - 64 {
      lowest = in_force[id][first..first + 64].min() else panic("there are 64")
      expect guaranteed[id][first..first + 64].sum() >= lowest
    }
  }
}

// Returns a scheduler in which 64 slow rates filled the carrier, and all but every eighth were then
// canceled.
fn with_most_rates_canceled() -> Scheduler {
  network = Network { ..small, slot_bytes: 66, terminals: 64, max_plan_bytes: 200 }
  var scheduler = Scheduler.new(network)
  for id in 0..64 { scheduler.set_guarantee(u16(id), 8) }
  for id in 0..64 {
    if id % 8 != 0 { scheduler.set_guarantee(u16(id), 0) }
  }

  scheduler
}

test "canceled guarantees can leave a calendar that refuses a rate, until all are set again" {
  var scheduler = with_most_rates_canceled()
  expect scheduler.set_guarantee(1, 57) fails :carriers_full
  expect scheduler.set_guarantee(1, 56) succeeds

  for id in 0..64 { scheduler.set_guarantee(u16(id), 0) }
  for id in 0..64 by 8 { scheduler.set_guarantee(u16(id), 8) }
  expect scheduler.set_guarantee(1, 449) fails :carriers_full
  expect scheduler.set_guarantee(1, 448) succeeds
}

test "rates that are in use are only repacked if a frame is planned without them" {
  var scheduler = with_most_rates_canceled()
  _ = scheduler.next_plan()
  for id in 0..64 { scheduler.set_guarantee(u16(id), 0) }
  for id in 0..64 by 8 { scheduler.set_guarantee(u16(id), 8) }
  expect scheduler.set_guarantee(1, 57) fails :carriers_full

  for id in 0..64 { scheduler.set_guarantee(u16(id), 0) }
  _ = scheduler.next_plan()
  for id in 0..64 by 8 { scheduler.set_guarantee(u16(id), 8) }
  expect scheduler.set_guarantee(1, 448) succeeds
}
