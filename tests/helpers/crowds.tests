// Serves a crowd of terminals for many frames, and adds up what each is granted.

import random
import satslots { Grant, Network, Report, Scheduler }
import ./planning { endless }

// A regular sender gains this many slots' worth in each frame that's a multiple of its period.
pub data Rhythm { period: Int, slots: Int = 1 }

// A steady sender always reports the same bytes, and a caller the same ordinary and urgent ones.
// One that's restless asks for anything from nothing to two carriers' worth.
pub type Sender =
  | busy
  | busy_in_even_frames
  | steady(u32)
  | caller(u32, u32)
  | regular(Rhythm)
  | restless

pub fn busy_crowd(size: Size) -> List<Sender> { List.filled(size, Sender.busy) }

// Each list has an entry for each terminal.
pub data Service {
  // Its slots beyond its guarantee.
  totals: List<Int>,

  // The most frames in a row in which it had no slot.
  longest_waits: List<Int>,

  // The slots that it has needed if it's a regular sender, and all those that it was granted.
  needed: List<Int>,
  granted: List<Int>,
  idle_slots: Int = 0,
}

// Before each plan, every sender reports for the frame before. Its id is its position in the crowd.
// No slot may be idle that somebody in the plan could use.
pub fn serve(
  edit scheduler: Scheduler,
  network: Network,
  crowd: [Sender],
  frames: Int = 2_000,
  seed: Int = 0,
) -> Service {
  zeros = List.filled(crowd.size, 0)
  payload = network.slot_bytes - 2
  var service = Service { totals: zeros, longest_waits: zeros, needed: zeros, granted: zeros }
  var waits = zeros, rng = random.new(seed)
  for _ in 0..frames {
    frame = scheduler.next_frame()
    for id, sender in crowd {
      var report = Report { terminal: u16(id), frame: frame - 1, backlog: 0 }
      match sender {
        :busy => report.backlog = endless
        :busy_in_even_frames => if frame % 2 == 0 { report.backlog = endless }
        :steady(bytes) => report.backlog = bytes
        :caller(ordinary, urgent) => (report.backlog, report.urgent_backlog) = (ordinary, urgent)
        :regular(rhythm) => {
          if frame % rhythm.period == 0 { service.needed[id] += rhythm.slots }
          report.backlog = u32(payload * (service.needed[id] - service.granted[id]))
        }
        :restless => report.backlog = u32(payload * rng.below(2 * network.slots_per_frame))
      }

      scheduler.receive(report)
      waits[id] += 1
    }

    plan = scheduler.next_plan()
    service.idle_slots += plan.idle_slots()
    for Grant { terminal, slots } in plan.grants() {
      service.granted[terminal] += slots
      service.totals[terminal] += max(slots - scheduler.guaranteed_slots(terminal, frame), 0)
      waits[terminal] = 0
      expect plan.idle_slots() == 0
        or slots == network.slots_per_frame
        or scheduler.uncovered_slots(terminal) == 0
    }

    for id, wait in waits {
      service.longest_waits[id] = max(service.longest_waits[id], wait)
    }
  }

  service
}

pub fn Service.totals_of_busy(self, crowd: [Sender]) -> List<Int> {
  List.filled_by(crowd.size, id => id).filter(id => crowd[id] is :busy).map(id => @totals[id])
}

pub fn extremes(totals: [Int]) -> (Int, Int) {
  (totals.min() else panic("there are some"), totals.max() else panic("there are some"))
}

// Expects the least served to have nine tenths as much as the best served, as README.md says.
pub fn expect_even(totals: [Int]) {
  (least, most) = extremes(totals)
  expect least > 0 and 10 * least >= 9 * most
}
