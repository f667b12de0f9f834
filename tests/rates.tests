// Guaranteed rates that are changed while the scheduler runs.

import satslots { Network, Scheduler }

// Each slot carries 64 bytes, so a rate of n bytes a frame is n slots in 64 frames.
const small = Network {
  carriers: 1,
  slots_per_frame: 4,
  slot_bytes: 66,
  terminals: 8,
  max_plan_bytes: 48,
}

test "a rate that's raised for one frame and put back is still met in every 64" {
  var scheduler = Scheduler.new(small)
  scheduler.set_guarantee(1, 1)
  scheduler.set_guarantee(0, 1)
  scheduler.set_guarantee(1, 0)
  guaranteed = List.filled_by(200, frame => {
    if frame == 65 { scheduler.set_guarantee(0, 2) }
    if frame == 66 { scheduler.set_guarantee(0, 1) }
    scheduler.guaranteed_slots(0, scheduler.next_plan().frame)
  })

  for first in 0..=200 - 64 { expect guaranteed[first..first + 64].sum() >= 1 }
}
