// Guaranteed rates that are changed while the scheduler runs.

import random
import satslots { Network, Scheduler }
import ./helpers/networks { small }

// Each slot carries 64 bytes, so a rate of n bytes a frame is n slots in 64 frames.
const four_slots = Network { ..small, slots_per_frame: 4, slot_bytes: 66 }

test "a rate that's raised for one frame and put back is still met in every 64" {
  var scheduler = Scheduler.new(four_slots)
  scheduler.set_guarantee(1, 1)
  scheduler.set_guarantee(0, 1)
  scheduler.set_guarantee(1, 0)
  guaranteed = List.filled_by(200, frame => {
    if frame == 65 { scheduler.set_guarantee(0, 2) }
    if frame == 66 { scheduler.set_guarantee(0, 1) }
    scheduler.guaranteed_slots(0, scheduler.next_plan().frame)
  })

  for first in 0..=200 - 64 { expect guaranteed[first..first + 64].sum() >= 1 }
}

type Pace = Int where 1 <= it <= 40

// A few terminals wander up and down, by a slot or by several whole frames' worth. One of them has
// its rate set every `pace` frames or so, sometimes several times before the next plan.
test "any 64 frames in a row carry the lowest rate in force, however often it changes" (
  is_crowded: Bool,
  first_frame: u32,
  pace: Pace,
  seed: u32,
) {
  set_time_limit(120s)
  network = if is_crowded {
    Network { ..four_slots, carriers: 2, slots_per_frame: 8, terminals: 65_536, max_plan_bytes: 24 }
  } else {
    four_slots
  }

  holders = 5
  var scheduler = Scheduler.new(Network { ..network, max_report_age: 1 }, first_frame)
  var rng = random.new(seed), rates = List.filled(holders, 0)
  var in_force = List.filled(holders, List<Int>()), guaranteed = List.filled(holders, List<Int>())
  for _ in 0..200 {
    changing = rng.below(holders)
    for _ in 0..if rng.below(pace) == 0 { 1 + rng.below(3) } else { 0 } {
      step = (1 + rng.below(160)) >> rng.below(8)
      rate = max(rates[changing] + if rng.chance(0.5) { step } else { -step }, 0)
      scheduler.set_guarantee(u16(changing), u32(rate)) catch _ {
        expect rate > rates[changing]
        continue
      }

      rates[changing] = rate
    }

    frame = scheduler.next_plan().frame
    for id, rate in rates {
      in_force[id].push(rate)
      guaranteed[id].push(scheduler.guaranteed_slots(u16(id), frame))
    }
  }

  for id in 0..holders {
    for first in 0..=200 - 64 {
      lowest = in_force[id][first..first + 64].min() else panic("there are 64")
      expect guaranteed[id][first..first + 64].sum() >= lowest
    }
  }
}

test "canceled guarantees can leave a calendar that refuses a rate, until all are set again" {
  var scheduler =
    Scheduler.new(Network { ..four_slots, slots_per_frame: 8, terminals: 64, max_plan_bytes: 200 })
  for id in 0..64 { scheduler.set_guarantee(u16(id), 8) }
  for id in 0..64 {
    if id % 8 != 0 { scheduler.set_guarantee(u16(id), 0) }
  }

  expect scheduler.set_guarantee(1, 57) fails :carriers_full
  expect scheduler.set_guarantee(1, 56) succeeds

  for id in 0..64 { scheduler.set_guarantee(u16(id), 0) }
  for id in 0..64 by 8 { scheduler.set_guarantee(u16(id), 8) }
  expect scheduler.set_guarantee(1, 449) fails :carriers_full
  expect scheduler.set_guarantee(1, 448) succeeds
}
