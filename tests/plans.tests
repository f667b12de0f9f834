// What every plan keeps to: its byte budget, what terminals want, and their turns.

import random
import satslots { Network, Plan, Report, Scheduler }
import ./helpers/networks { Tight, crowded, six_places, six_villages }
import ./helpers/planning { gateway, slots_of }

type Village = Int where 0 <= it < 6
type Step = plan | report(Village, u8, u8) | guarantee(Village, u8)

// The model keeps every plan and report, and works from the written rules.
test "every plan keeps the rules" (is_crowded: Bool, backlogs: [u8; 6], steps: List<Step>) {
  network = if is_crowded { crowded } else { six_villages }
  var scheduler = Scheduler.new(network), reports = List<Report>()
  var plans: List<Plan> = [scheduler.next_plan()]
  opening = List.filled_by(6, village => Step.report(village, 0, backlogs[village]))
  for step in opening + steps + [Step.plan, Step.plan] {
    match step {
      :report(village, age, backlog) => {
        frame = max(plans.size - 1 - age % 5, 0)
        reports.push(Report { terminal: u16(village), frame, backlog })
        scheduler.receive(reports[reports.size - 1])
      }
      :guarantee(village, rate) => scheduler.set_guarantee(u16(village), rate % 41) catch e {
        expect e is :carriers_full | :plan_full
      }
      :plan => {
        wanted = List.filled_by(6, village => min(slots_still_needed(village, reports, plans), 4))
        plan = scheduler.next_plan()
        for village in 0..6 {
          guaranteed = min(wanted[village], scheduler.guaranteed_slots(u16(village), plan.frame))
          expect guaranteed <= slots_of(plan, village) <= wanted[village]
        }

        // Slots are only left idle if nobody wants them or the plan has no room to name them.
        expect plan.idle_slots() == max(network.total_slots() - wanted.sum(), 0)
          or plan.grants().size == Plan.max_grants(network)

        expect plan.frame == plans.size and plan.encode().size <= network.max_plan_bytes
        plans.push(plan)
      }
    }
  }
}

fn slots_still_needed(village: Int, reports: [Report], plans: [Plan]) -> Int {
  own = reports.filter(report => report.terminal == village and plans.size - report.frame <= 128)
  newest = own.max_by(report => (report.frame, report.backlog)) else return 0
  outstanding = 10 * plans[newest.frame + 1..].sum(plan => slots_of(plan, village))
  (max(Int(newest.backlog) - outstanding, 0) + 9) / 10
}

test "a crowd of small demands doesn't keep the carriers idle" {
  network = Network { ..crowded, carriers: 2, slots_per_frame: 50 }
  var scheduler = gateway(network, List.filled(200, 10) + [1_000_000, 1_000_000])
  for _ in 0..20 { expect scheduler.next_plan().idle_slots() == 0 }
}

// Generated networks lean toward the ends of each range, such as one slot or the smallest plan.
test "on any network, guarantees are met and plans are within budget" (
  network: Network,
  villages: [(u16, u32, u32); 12],
) {
  set_time_limit(120s)
  var scheduler = gateway(network)
  ids = villages.map(((id, _, _)) => u16(Int(id) % network.terminals))
  for i, (_, rate, backlog) in villages {
    scheduler.set_guarantee(ids[i], rate) catch e { expect e is not :unknown_terminal }
    scheduler.receive(Report { terminal: ids[i], frame: 0, backlog })
  }

  for frame in 1..=3 {
    wanted = ids.map(id => scheduler.uncovered_slots(id))
    broadcast = scheduler.next_plan().encode()
    expect broadcast.size <= network.max_plan_bytes
    plan = Plan.decode(network, broadcast)
    expect plan.bursts.is_empty() == (wanted.sum() == 0)
    for i, id in ids {
      expect min(wanted[i], scheduler.guaranteed_slots(id, frame))
        <= slots_of(plan, id)
        <= wanted[i]
    }
  }
}

test "others still get turns when guarantees have booked all that they may of the plan" {
  var scheduler = gateway(crowded, List.filled(20, 1_000_000))
  holders = Plan.max_grants(crowded) - 1
  for terminal in 0..holders { scheduler.set_guarantee(u16(terminal), 10) }
  expect scheduler.set_guarantee(u16(holders), 1) fails :plan_full

  plans = List.filled_by(20, _ => scheduler.next_plan())
  expect plans.all(plan => plan.encode().size <= 24)
  for terminal in 0..20 { expect plans.any(plan => slots_of(plan, terminal) > 0) }
}

test "when every terminal is busy, each plan is full and within its budget" {
  max_plan_bytes = each(24, 25, 26, 31, 40, 64)
  network = Network { ..six_places, carriers: 4, max_plan_bytes }
  var scheduler = gateway(network, List.filled(200, 100_000_000))
  for terminal in 0..each(0, 3) { scheduler.set_guarantee(u16(7 * terminal), 200) }
  for _ in 0..100 {
    plan = scheduler.next_plan()
    expect plan.grants().size == Plan.max_grants(network)
    expect plan.encode().size <= max_plan_bytes
  }
}

// Slots run out on the smallest of these networks, and places in the plan on the largest.
test "however demands and guarantees change, a waiting terminal is served within one round" (
  carriers: Tight,
  slots_per_frame: Tight,
  is_crowded: Bool,
  seed: u32,
) {
  set_time_limit(120s)
  villages = 20
  network = Network {
    ..crowded,
    carriers,
    slots_per_frame,
    terminals: if is_crowded { 600 } else { villages },
  }

  ids = List.filled_by(villages, i => u16(i * (network.terminals / villages)))
  var scheduler = gateway(network), rng = random.new(seed)

  // For each village, the frames with slots to spare that it has waited through.
  var waits = List.filled(villages, 0)
  for frame in 1..100 {
    for id in ids {
      // Those that are waiting keep asking, mostly for little, so large demands overtake them.
      if scheduler.uncovered_slots(id) == 0 and rng.chance(0.7) {
        backlog = 1 + rng.below(if rng.chance(0.7) { 10 } else { 500 })
        scheduler.receive(Report { terminal: id, frame: frame - 1, backlog: u32(backlog) })
      }

      if rng.chance(0.05) {
        rate = rng.below(10 * slots_per_frame + 1) >> rng.below(8)
        scheduler.set_guarantee(id, u32(rate)) catch e { expect e is :carriers_full | :plan_full }
      }
    }

    wanted = ids.map(id => scheduler.uncovered_slots(id))
    guaranteed =
      ids.sum(id => min(scheduler.uncovered_slots(id), scheduler.guaranteed_slots(id, frame)))
    plan = scheduler.next_plan()
    for i, id in ids {
      if wanted[i] == 0 or slots_of(plan, id) > 0 {
        waits[i] = 0
      } else if guaranteed < carriers * slots_per_frame {
        waits[i] += 1
      }

      expect waits[i] < villages
    }
  }
}
