// Each slot carries 64 bytes, so a rate of n bytes a frame is n slots a cycle.
const small = Network {
  carriers: 2,
  slots_per_frame: 3,
  slot_bytes: 66,
  terminals: 8,
  max_plan_bytes: 100,
}

// A plan of 24 bytes names only a few of so many terminals.
const crowded = Network { ..small, slots_per_frame: 8, terminals: 65_536, max_plan_bytes: 24 }

fn Guarantees.calendar(self, terminal: TerminalId) -> List<Int> {
  List.filled_by(cycle_frames, frame => @slots_in(terminal, frame))
}

test "slow rates are spread over the cycle, and take different frames" {
  var guarantees = Guarantees.new(small)
  for terminal in 0..2 { guarantees.set(u16(terminal), 16, now: 0) }
  expect guarantees.calendar(0) == List.filled_by(64, frame => Int(frame % 4 == 0))
  expect guarantees.calendar(1) == List.filled_by(64, frame => Int(frame % 4 == 2))
}

test "a rate is rounded up to whole slots in a cycle" {
  var guarantees = Guarantees.new(Network { ..small, slot_bytes: 1_002 })
  guarantees.set(0, 16, now: 0)
  expect guarantees.calendar(0).sum() == 2
}

test "the carriers can be booked to the last slot, and no further" {
  var guarantees = Guarantees.new(small)
  expect guarantees.set(0, 193, now: 0) fails :faster_than_a_carrier
  expect guarantees.set(8, 1, now: 0) fails :unknown_terminal
  for terminal, rate in [100, 7, 150, 63, 64] { guarantees.set(u16(terminal), u32(rate), now: 0) }
  expect guarantees.set(5, 1, now: 0) fails :carriers_full
  expect guarantees.set(5, 64, now: 0) fails :carriers_full

  guarantees.set(1, 0, now: 0)
  expect guarantees.set(5, 7, now: 0) succeeds
}

test "guarantees leave one place in the plan for the others" {
  var guarantees = Guarantees.new(crowded)
  places = Plan.max_grants(crowded) - 1
  for terminal in 0..2 * places { guarantees.set(u16(terminal), 32, now: 0) }
  expect guarantees.set(99, 1, now: 0) fails :plan_full
  expect guarantees.set(99, 64, now: 0) fails :plan_full
}

type Holder = Int where 0 <= it < 8
type Rate = Int where 0 <= it <= 192

test "accepted rates are booked in full, and no frame is overbooked" (
  is_crowded: Bool,
  changes: List<(Holder, Rate)>,
) {
  network = if is_crowded { crowded } else { small }
  var guarantees = Guarantees.new(network), rates = [0; 8]
  max_grants = Plan.max_grants(network)
  for now, (terminal, rate) in changes {
    before = List.filled_by(8, t => guarantees.calendar(u16(t)))
    is_accepted = {
      guarantees.set(u16(terminal), u32(rate), now)
      true
    } catch _ {
      false
    }

    expect is_accepted or rate > rates[terminal]

    after = List.filled_by(8, t => guarantees.calendar(u16(t)))
    for t in 0..8 {
      if t != terminal or not is_accepted or rate == rates[t] { expect after[t] == before[t] }
    }

    if is_accepted { rates[terminal] = rate }
    expect after.map(calendar => calendar.sum()) == rates[..]
    for frame in 0..cycle_frames {
      expect after.sum(calendar => calendar[frame]) <= network.total_slots()
      expect after.count(calendar => calendar[frame] > 0) <= max_grants - Int(is_crowded)
    }
  }
}

test "whenever a rate is changed, the 64 frames around the change carry the lower of the two" (
  is_crowded: Bool,
  changes: List<(Holder, Rate)>,
) {
  var guarantees = Guarantees.new(if is_crowded { crowded } else { small }), rates = [0; 8]
  for now, (terminal, rate) in changes {
    before = guarantees.calendar(u16(terminal))
    guarantees.set(u16(terminal), u32(rate), now) catch :carriers_full | :plan_full { continue }
    after = guarantees.calendar(u16(terminal))

    // The 64 frames have the old calendar's slots in one run of its frames, which may wrap around.
    gains = List.filled_by(2 * cycle_frames, at => before[at % 64] - after[at % 64])
    for first in 0..cycle_frames {
      var slots = after.sum()
      for gain in gains[first..first + cycle_frames] {
        slots += gain
        expect slots >= min(rates[terminal], rate)
      }
    }

    rates[terminal] = rate
  }
}

test "a new rate is refused only if the rates would add up to more than the carriers" (
  rates: [Rate; 8],
) {
  var guarantees = Guarantees.new(small), booked = 0
  for terminal, rate in rates {
    if booked + rate > 6 * 64 {
      expect guarantees.set(u16(terminal), u32(rate), now: 0) fails :carriers_full
    } else {
      guarantees.set(u16(terminal), u32(rate), now: 0)
      booked += rate
    }
  }
}

test "a rate that's changed for ever takes bounded memory" {
  var guarantees = Guarantees.new(small)
  for change in 0..600 {
    guarantees.set(0, u32(change % 100), now: change / 3)
    expect guarantees.replaced[0].size < cycle_frames
  }
}
