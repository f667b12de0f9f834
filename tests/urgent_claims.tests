// What the gateway grants for urgent backlog.

import random
import satslots { Network, Plan }
import ./helpers/networks { Tight, six_places, small }
import ./helpers/planning { endless, gateway, hear, next_grants }

const wide = Network { ..small, slots_per_frame: 24 }

test "guarantees come first, then claims up to the allowances, and then equal shares" {
  var scheduler = gateway(wide)
  scheduler.set_guarantee(0, 248)
  scheduler.set_urgent_allowance(0, 3)
  scheduler.set_urgent_allowance(1, 2)
  hear(edit scheduler, [(1_000_000, 372), (1_000_000, 620), (1_000_000, 620), (1_000_000, 0)])
  expect next_grants(edit scheduler, 4) == [10, 6, 4, 4]
}

test "claims share half of the spare slots, and the rest goes to demand of both classes" {
  var scheduler = gateway(wide)
  for id in 0..3 { scheduler.set_urgent_allowance(u16(id), 24) }
  var alone = copy scheduler
  hear(edit scheduler, [(0, 1_000_000), (0, 1_000_000), (0, 1_000_000), (1_000_000, 0)])
  expect next_grants(edit scheduler, 4) == [7, 7, 7, 3]

  hear(edit alone, [(0, 1_000_000)])
  expect next_grants(edit alone, 4) == [24, 0, 0, 0]
}

test "an allowance can change between any two plans, and isn't saved up" {
  var scheduler = gateway(wide)
  scheduler.set_urgent_allowance(0, 4)
  for _ in 0..10 { _ = scheduler.next_plan() }
  hear(edit scheduler, [(0, 1_000_000), (1_000_000, 0)])
  expect next_grants(edit scheduler, 2) == [14, 10]
  scheduler.set_urgent_allowance(0, 0)
  expect next_grants(edit scheduler, 2) == [12, 12]
  scheduler.set_urgent_allowance(0, 0xffff_ffff)
  expect next_grants(edit scheduler, 2) == [18, 6]
}

test "an allowance books nothing, so only an unknown terminal is refused" {
  var scheduler = gateway(wide)
  for id in 0..8 { scheduler.set_urgent_allowance(u16(id), 0xffff_ffff) }
  expect scheduler.set_urgent_allowance(8, 0) fails :unknown_terminal
  expect scheduler.set_guarantee(0, 24 * 62) succeeds
}

// The first villages call everything urgent, and have any allowance. The others have none.
test "no flood of urgent packets takes a guarantee, idles a slot or keeps anybody waiting a round" (
  carriers: Tight,
  slots_per_frame: Tight,
  flooders: Tight,
  is_crowded: Bool,
  seed: u32,
) {
  set_time_limit(120s)
  villages = 16
  network = Network {
    carriers,
    slots_per_frame,
    slot_bytes: 12,
    terminals: if is_crowded { 600 } else { villages },
    max_plan_bytes: 24,
  }

  ids = List.filled_by(villages, id => u16(id))
  var scheduler = gateway(network), rng = random.new(seed), waits = List.filled(villages, 0)
  for frame in 1..80 {
    scheduler.set_urgent_allowance(u16(rng.below(flooders)), u32(1 << rng.below(32)))
    rate = rng.below(10 * slots_per_frame + 1) >> rng.below(8)
    if rng.chance(0.2) {
      scheduler.set_guarantee(u16(rng.below(villages)), u32(rate)) catch :carriers_full
        | :plan_full {}
    }

    hear(edit scheduler, ids.map(id => {
      bytes = u32(1 + rng.below(if rng.chance(0.5) { 20 } else { 500 }))
      if id < flooders { (u32(0), bytes) } else { (bytes, u32(0)) }
    }))

    wanted = ids.map(id => min(scheduler.uncovered_slots(id), slots_per_frame))
    guaranteed = ids.map(id => min(wanted[id], scheduler.guaranteed_slots(id, frame)))
    granted = next_grants(edit scheduler, villages)
    is_plan_full = granted.count(slots => slots > 0) == Plan.max_grants(network)
    for id in ids {
      expect guaranteed[id] <= granted[id] <= wanted[id]
      if granted.sum() < network.total_slots() {
        expect granted[id] == wanted[id] or (granted[id] == 0 and is_plan_full)
      }

      waits[id] = if granted[id] > 0 {
        0
      } else {
        waits[id] + Int(guaranteed.sum() < network.total_slots())
      }

      expect waits[id] < villages
    }
  }
}

// Returns the grants of 100 plans, in which terminal 199 calls beside 24 busy terminals. The first
// few of those are guaranteed a slot in each frame.
fn call_beside_guarantees(holders: Int, allowance: u32) -> List<List<Int>> {
  var scheduler = gateway(six_places, holders: holders)
  scheduler.set_urgent_allowance(199, allowance)
  hear(edit scheduler, List.filled(24, (endless, u32(0))))
  hear(edit scheduler, [(0, endless)], first_id: 199)
  List.filled_by(100, _ => next_grants(edit scheduler, 200))
}

test "an allowance alone does nothing once guarantees leave one free place" {
  expect call_beside_guarantees(holders: 4, allowance: 2).all(slots => slots[199] >= 2)

  plans = call_beside_guarantees(holders: 5, allowance: 2)
  expect plans.count(slots => slots[199] > 0) == 5
  expect plans == call_beside_guarantees(holders: 5, allowance: 0)
}

// Returns each terminal's slots in 2,000 plans. Seven mark a flood as urgent, and two one slot.
fn flood_beside_small_claims(network: Network) -> List<Int> {
  var scheduler = gateway(network), granted = List.filled(9, 0)
  for id in 0..9 { scheduler.set_urgent_allowance(u16(id), 64) }
  for _ in 0..2_000 {
    hear(edit scheduler, List.filled(7, (u32(0), endless)))
    hear(edit scheduler, [(0, 126), (0, 126)], first_id: 7)
    for id, slots in next_grants(edit scheduler, 9) { granted[id] += slots }
  }

  granted
}

test "claims that take turns at places aren't evened out, so a turn beside small ones is worth more" {
  granted = flood_beside_small_claims(six_places)
  expect granted[..6].all(slots => 32_317 <= slots <= 32_330) and granted[6] == 59_392
}

test "claims get equal shares when plans can name them all" {
  granted = flood_beside_small_claims(Network { ..six_places, max_plan_bytes: 32 })
  expect granted[..7].all(slots => 35_999 <= slots <= 36_001) and granted[7..] == [2_000, 2_000]
}
