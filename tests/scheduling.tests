// Reports, guarantees and turns.

import random
import satslots { Grant, Network, Plan, Report, Scheduler }
import ./helpers/networks { Tight, crowded, six_places, six_villages, small }
import ./helpers/planning { endless, gateway, slots_of }

test "a backlog that's reported in every frame of the round trip is granted once" {
  var scheduler = Scheduler.new(six_villages), granted = 0
  for frame in 0..30 {
    // Reports arrive ten frames late. Until the grant in frame 10, each has the same 25 bytes.
    if frame >= 10 {
      backlog: u32 = if frame < 20 { 25 } else { 0 }
      expect scheduler.receive(Report { terminal: 0, frame: frame - 10, backlog })
    }

    granted += slots_of(scheduler.next_plan(), 0)
  }

  expect granted == 3
}

test "a guarantee is met before the rest is shared" {
  var scheduler = gateway(six_villages, [900, 900, 900, 900, 900, 900])
  scheduler.set_guarantee(5, 30)
  expect scheduler.next_plan().grants() == [
    Grant { terminal: 0, slots: 1 },
    Grant { terminal: 1, slots: 1 },
    Grant { terminal: 2, slots: 1 },
    Grant { terminal: 3, slots: 1 },
    Grant { terminal: 4, slots: 1 },
    Grant { terminal: 5, slots: 3 },
  ]
}

test "a guarantee that isn't needed goes to the others" {
  var scheduler = gateway(six_villages, [900, 900, 0])
  scheduler.set_guarantee(2, 40)
  expect scheduler.next_plan().grants().map(grant => Int(grant.slots)) == [4, 4]
}

test "a rate of less than a slot is met over every 64 frames, in a crowd" {
  var scheduler = gateway(crowded, List.filled(300, 1_000_000))
  for terminal in 295..300 { scheduler.set_guarantee(u16(terminal), 3) }
  plans = List.filled_by(100, _ => scheduler.next_plan())
  for start in 0..=36 {
    for terminal in 295..300 {
      expect 10 * plans[start..start + 64].sum(plan => slots_of(plan, terminal)) >= 3 * 64
    }
  }
}

test "a terminal isn't left unserved for longer because its rate was raised" {
  var scheduler = gateway(Network { ..crowded, slot_bytes: 66 }, List.filled(1_000, 1 << 20))

  // Each of these rates is one slot in 64 frames. Two are given up, which frees their frames.
  for terminal in 997..1_000 { scheduler.set_guarantee(u16(terminal), 1) }
  for terminal in 997..999 { scheduler.set_guarantee(u16(terminal), 0) }
  granted = List.filled_by(127, at => {
    if at == 70 { scheduler.set_guarantee(999, 2) }
    slots_of(scheduler.next_plan(), 999)
  })

  for start in 0..64 { expect granted[start..start + 64].sum() >= 1 }
}

test "the last frame can be planned and reported on" {
  var scheduler = Scheduler.new(six_villages, 0xffff_ffff_ffff)
  expect scheduler.next_plan().frame == 0xffff_ffff_ffff
  expect scheduler.receive(Report { terminal: 0, frame: 0xffff_ffff_ffff, backlog: 0xffff_ffff })
}

type Village = Int where 0 <= it < 6
type Step = plan | report(Village, u8, u8) | guarantee(Village, u8)

// The model keeps every plan and report, and works from the rules in NOTES.md.
test "every plan keeps the rules" (is_crowded: Bool, backlogs: [u8; 6], steps: List<Step>) {
  network = if is_crowded { crowded } else { six_villages }
  var scheduler = Scheduler.new(network), reports = List<Report>()
  var plans: List<Plan> = [scheduler.next_plan()]
  opening = List.filled_by(6, village => Step.report(village, 0, backlogs[village]))
  for step in opening + steps + [Step.plan, Step.plan] {
    match step {
      :report(village, age, backlog) => {
        frame = max(plans.size - 1 - age % 5, 0)
        reports.push(Report { terminal: u16(village), frame, backlog })
        scheduler.receive(reports[reports.size - 1])
      }
      :guarantee(village, rate) => scheduler.set_guarantee(u16(village), rate % 41) catch e {
        expect e is :carriers_full | :plan_full
      }
      :plan => {
        wanted = List.filled_by(6, village => min(slots_still_needed(village, reports, plans), 4))
        plan = scheduler.next_plan()
        for village in 0..6 {
          guaranteed = min(wanted[village], scheduler.guaranteed_slots(u16(village), plan.frame))
          expect guaranteed <= slots_of(plan, village) <= wanted[village]
        }

        // Slots are only left idle if nobody wants them or the plan has no room to name them.
        expect plan.idle_slots() == max(network.total_slots() - wanted.sum(), 0)
          or plan.grants().size == Plan.max_grants(network)

        expect plan.frame == plans.size and plan.encode().size <= network.max_plan_bytes
        plans.push(plan)
      }
    }
  }
}

fn slots_still_needed(village: Int, reports: [Report], plans: [Plan]) -> Int {
  own = reports.filter(report => report.terminal == village and plans.size - report.frame <= 128)
  newest = own.max_by(report => (report.frame, report.backlog)) else return 0
  outstanding = 10 * plans[newest.frame + 1..].sum(plan => slots_of(plan, village))
  (max(Int(newest.backlog) - outstanding, 0) + 9) / 10
}

test "a crowd of small demands doesn't keep the carriers idle" {
  network = Network { ..crowded, carriers: 2, slots_per_frame: 50 }
  var scheduler = gateway(network, List.filled(200, 10) + [1_000_000, 1_000_000])
  for _ in 0..20 { expect scheduler.next_plan().idle_slots() == 0 }
}

// Generated networks lean toward the ends of each range, such as one slot or the smallest plan.
test "on any network, guarantees are met and plans are within budget" (
  network: Network,
  villages: [(u16, u32, u32); 12],
) {
  set_time_limit(120s)
  var scheduler = gateway(network)
  ids = villages.map(((id, _, _)) => u16(Int(id) % network.terminals))
  for i, (_, rate, backlog) in villages {
    scheduler.set_guarantee(ids[i], rate) catch e { expect e is not :unknown_terminal }
    scheduler.receive(Report { terminal: ids[i], frame: 0, backlog })
  }

  for frame in 1..=3 {
    wanted = ids.map(id => scheduler.uncovered_slots(id))
    broadcast = scheduler.next_plan().encode()
    expect broadcast.size <= network.max_plan_bytes
    plan = Plan.decode(network, broadcast)
    expect plan.bursts.is_empty() == (wanted.sum() == 0)
    for i, id in ids {
      expect min(wanted[i], scheduler.guaranteed_slots(id, frame))
        <= slots_of(plan, id)
        <= wanted[i]
    }
  }
}

test "others still get turns when guarantees have booked all that they may of the plan" {
  var scheduler = gateway(crowded, List.filled(20, 1_000_000))
  holders = Plan.max_grants(crowded) - 1
  for terminal in 0..holders { scheduler.set_guarantee(u16(terminal), 10) }
  expect scheduler.set_guarantee(u16(holders), 1) fails :plan_full

  plans = List.filled_by(20, _ => scheduler.next_plan())
  expect plans.all(plan => plan.encode().size <= 24)
  for terminal in 0..20 { expect plans.any(plan => slots_of(plan, terminal) > 0) }
}

type Crowd = Int where 1 <= it <= 300

// Rates are drawn up to a whole carrier's, and shifted down so that slow ones are common too.
test "on any network, a crowd's accepted rates are all delivered in 64 busy frames" (
  shape: Network,
  crowd: Crowd,
  seed: u32,
) {
  set_time_limit(120s)
  network = Network { ..shape, terminals: crowd }
  var scheduler = Scheduler.new(network), rng = random.new(seed), rates = List.filled(crowd, 0)
  for _ in 0..2 * crowd {
    id = rng.below(crowd)
    rate = rng.below(network.slots_per_frame * (network.slot_bytes - 2) + 1) >> rng.below(12)
    scheduler.set_guarantee(u16(id), u32(rate)) catch e {
      expect rate > rates[id] and e is :carriers_full | :plan_full
      continue
    }

    rates[id] = rate
  }

  var granted = List.filled(crowd, 0), frame = scheduler.next_plan().frame
  for _ in 0..64 {
    for id in 0..crowd {
      scheduler.receive(Report { terminal: u16(id), frame, backlog: 0xffff_ffff })
    }

    plan = scheduler.next_plan()
    expect plan.encode().size <= network.max_plan_bytes
    for burst in plan.bursts { granted[burst.terminal] += burst.slots }
    frame = plan.frame
  }

  for id, rate in rates { expect granted[id] * (network.slot_bytes - 2) >= 64 * rate }
}

test "when every terminal is busy, each plan is full and within its budget" {
  max_plan_bytes = each(24, 25, 26, 31, 40, 64)
  network = Network { ..six_places, carriers: 4, max_plan_bytes }
  var scheduler = gateway(network, List.filled(200, 100_000_000))
  for terminal in 0..each(0, 3) { scheduler.set_guarantee(u16(7 * terminal), 200) }
  for _ in 0..100 {
    plan = scheduler.next_plan()
    expect plan.grants().size == Plan.max_grants(network)
    expect plan.encode().size <= max_plan_bytes
  }
}

// Slots run out on the smallest of these networks, and places in the plan on the largest.
test "however demands and guarantees change, a waiting terminal is served within one round" (
  carriers: Tight,
  slots_per_frame: Tight,
  is_crowded: Bool,
  seed: u32,
) {
  set_time_limit(120s)
  villages = 20
  network = Network {
    ..crowded,
    carriers,
    slots_per_frame,
    terminals: if is_crowded { 600 } else { villages },
  }

  ids = List.filled_by(villages, i => u16(i * (network.terminals / villages)))
  var scheduler = gateway(network), rng = random.new(seed)

  // For each village, the frames with slots to spare that it has waited through.
  var waits = List.filled(villages, 0)
  for frame in 1..100 {
    for id in ids {
      // Those that are waiting keep asking, mostly for little, so large demands overtake them.
      if scheduler.uncovered_slots(id) == 0 and rng.chance(0.7) {
        backlog = 1 + rng.below(if rng.chance(0.7) { 10 } else { 500 })
        scheduler.receive(Report { terminal: id, frame: frame - 1, backlog: u32(backlog) })
      }

      if rng.chance(0.05) {
        rate = rng.below(10 * slots_per_frame + 1) >> rng.below(8)
        scheduler.set_guarantee(id, u32(rate)) catch e { expect e is :carriers_full | :plan_full }
      }
    }

    wanted = ids.map(id => scheduler.uncovered_slots(id))
    guaranteed =
      ids.sum(id => min(scheduler.uncovered_slots(id), scheduler.guaranteed_slots(id, frame)))
    plan = scheduler.next_plan()
    for i, id in ids {
      if wanted[i] == 0 or slots_of(plan, id) > 0 {
        waits[i] = 0
      } else if guaranteed < carriers * slots_per_frame {
        waits[i] += 1
      }

      expect waits[i] < villages
    }
  }
}

// Terminal 0 is guaranteed a slot in each frame, and reports for every 16th. The others report for
// them all, and each report takes 20 frames. Returns how many frames then have no slot for it.
fn frames_unserved(max_report_age: Int) -> Int {
  var scheduler = Scheduler.new(Network {
    carriers: 1,
    slots_per_frame: 8,
    slot_bytes: 66,
    terminals: 64,
    max_plan_bytes: 200,
    max_report_age,
  })

  scheduler.set_guarantee(0, 64)
  for _ in 0..20 { _ = scheduler.next_plan() }
  var unserved = 0
  for frame in 0..6_380 {
    for id in 0..64 {
      if id > 0 or frame % 16 == 0 {
        scheduler.receive(Report { terminal: u16(id), frame, backlog: endless })
      }
    }

    unserved += Int(slots_of(scheduler.next_plan(), 0) == 0)
  }

  unserved
}

test "a guarantee holds if reports count for the round trip plus the time between them" {
  expect frames_unserved(max_report_age: 36) == 0
}

test "a guarantee lapses between reports that count for little more than the round trip" {
  expect frames_unserved(max_report_age: 24) == 4_385
}

test "the advice on max_report_age keeps a guarantee, however unevenly reports come" (
  round_trip: Tight,
  gaps: [Tight; 8],
) {
  max_report_age = round_trip + (gaps.max() else panic("there are some"))
  var scheduler = Scheduler.new(Network { ..six_villages, max_report_age })
  scheduler.set_guarantee(0, 10)
  for _ in 0..round_trip { _ = scheduler.next_plan() }
  for gap in gaps {
    frame = scheduler.next_frame() - round_trip
    scheduler.receive(Report { terminal: 0, frame, backlog: 1_000_000 })
    for _ in 0..gap { expect slots_of(scheduler.next_plan(), 0) > 0 }
  }
}

test "a terminal's first report is new, even if it's for frame 0 and has no backlog" {
  var scheduler = gateway(small)
  empty = Report { terminal: 3, frame: 0, backlog: 0 }
  expect scheduler.receive(empty)
  expect not scheduler.receive(empty)
  expect scheduler.receive(Report { ..empty, backlog: 10 })
  expect scheduler.uncovered_slots(3) == 1
}
