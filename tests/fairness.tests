// How spare slots are shared over time, while plans can't name everyone who's waiting.

import satslots { Network, Plan, Report, Scheduler }

// A plan has six places, and a slot carries 126 bytes.
const four_carriers = Network {
  carriers: 4,
  slots_per_frame: 64,
  slot_bytes: 128,
  terminals: 200,
  max_plan_bytes: 24,
}

const busy: u32 = 1_000_000_000

// Returns a scheduler that has planned frame 0. The first few terminals are guaranteed one slot.
fn gateway(network: Network, holders: Int) -> Scheduler {
  var scheduler = Scheduler.new(network)
  for id in 0..holders { scheduler.set_guarantee(u16(id), 126) }
  _ = scheduler.next_plan()
  scheduler
}

// Each terminal's slots beyond its guarantee, and the most frames in a row in which it had no slot.
data Service { spare: List<Int>, longest_wait: List<Int>, idle_slots: Int = 0 }

// Before each plan, the terminals report these backlogs for the frame before.
fn serve(edit scheduler: Scheduler, backlogs: [u32], frames: Int = 2_000) -> Service {
  zeros = List.filled(backlogs.size, 0)
  var service = Service { spare: zeros, longest_wait: zeros }, waits = zeros
  for _ in 0..frames {
    frame = scheduler.next_frame()
    for id, backlog in backlogs {
      scheduler.receive(Report { terminal: u16(id), frame: frame - 1, backlog })
      waits[id] += 1
    }

    plan = scheduler.next_plan()
    service.idle_slots += plan.idle_slots()
    for grant in plan.grants() {
      guaranteed = scheduler.guaranteed_slots(grant.terminal, frame)
      service.spare[grant.terminal] += max(grant.slots - guaranteed, 0)
      waits[grant.terminal] = 0
    }

    for id, wait in waits {
      service.longest_wait[id] = max(service.longest_wait[id], wait)
    }
  }

  service
}

fn extremes(totals: [Int]) -> (Int, Int) {
  (totals.min() else panic("there are some"), totals.max() else panic("there are some"))
}

fn expect_even(totals: [Int]) {
  (least, most) = extremes(totals)
  expect 10 * least >= 9 * most
}

test "a guarantee brings no more of the spare slots" {
  expect Plan.max_grants(four_carriers) == 6
  var scheduler = gateway(four_carriers, holders: 1)
  service = serve(edit scheduler, List.filled(60, busy))
  expect_even(service.spare)
  expect service.idle_slots == 0
}

test "quiet neighbors bring no more of the spare slots, and still get their turns" {
  var scheduler = gateway(Network { ..four_carriers, carriers: 1 }, holders: 0)
  service =
    serve(edit scheduler, List.filled_by(60, id => if id < 30 or id == 45 { busy } else { 100 }))
  expect_even(service.spare[..30] + [service.spare[45]])
  expect service.idle_slots == 0
  for id in 30..60 { expect id == 45 or service.longest_wait[id] < 30 }
}

test "a terminal earns no credit by being quiet" {
  var scheduler = gateway(four_carriers, holders: 1)
  _ = serve(edit scheduler, List.filled(60, busy))
  service = serve(edit scheduler, List.filled(61, busy))
  expect_even(service.spare)
  expect service.idle_slots == 0
}

test "a terminal has no debt for the slots that it had while it was alone" {
  var scheduler = gateway(four_carriers, holders: 1)
  _ = serve(edit scheduler, [busy])
  service = serve(edit scheduler, List.filled(60, busy))
  expect_even(service.spare)
  expect service.idle_slots == 0
}

test "if guarantees leave just one place, it carries all that it can" {
  var scheduler = gateway(four_carriers, holders: 5)
  service = serve(edit scheduler, List.filled(60, busy))
  expect_even(service.spare[5..])
  expect extremes(service.spare[5..]).0 >= 2_100
  expect service.idle_slots == 0
}
