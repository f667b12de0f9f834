const villages = 16

// A village wants one slot, two or a whole carrier, and may have one guaranteed in each frame.
type Demand = one | two | all
type Tight = Int where 1 <= it <= 12
type Carriers = Int where 1 <= it <= 4

// No plan here can name all the villages. The turn is held at terminal 0, so that only those in the
// plan's first few places can have it.
test "only a turn can favor one of two terminals that ask for the same" (
  carriers: Carriers,
  slots_per_frame: Tight,
  asks: [(Demand, Bool); villages],
) {
  set_time_limit(120s)
  network = Network {
    carriers,
    slots_per_frame,
    slot_bytes: 12,
    terminals: 600,
    max_plan_bytes: 24,
  }

  var scheduler = Scheduler.new(network), guaranteed = [0; villages]
  for id, (_, has_rate) in asks {
    if not has_rate { continue }
    scheduler.set_guarantee(u16(id), 10) catch :carriers_full | :plan_full { continue }
    guaranteed[id] = 1
  }

  wanted = asks.map(((demand, _)) => min([1, 2, 12][Int(demand)], slots_per_frame))
  _ = scheduler.next_plan()
  var frames = List<[Int; villages]>()
  for frame in 0..200 {
    for id, slots in wanted {
      scheduler.receive(Report { terminal: u16(id), frame, backlog: u32(10 * slots) })
    }

    scheduler.first_turn = 0
    var extras = [0; villages]
    for grant in scheduler.next_plan().grants() {
      extras[grant.terminal] = grant.slots - guaranteed[grant.terminal]
    }

    frames.push(extras)
  }

  for b in 0..villages {
    for a in 0..b {
      if (wanted[a], guaranteed[a]) != (wanted[b], guaranteed[b]) { continue }
      are_out_of_turn = a >= scheduler.max_grants
      are_always_served = frames.all(extras => extras[a] > 0 and extras[b] > 0)

      // A fair coin leads by over 100 in 200 tosses less than once in 10^10 tries.
      if are_out_of_turn or are_always_served {
        expect frames.sum(extras => (extras[a] - extras[b]).sign()).abs() <= 100
      }
    }
  }
}
