// Books each guaranteed rate into a calendar of frames, which repeats.
//
// A village's rate is often a fraction of a slot for each frame. If such terminals just saved up
// credit, they could all fall due in one frame that can't hold them. Here each has its own frames,
// and a rate is only accepted if those have room, both on the carriers and in the broadcast plan.

import ./network { Network, TerminalId }
import ./plan { Plan }

// The calendar has a frame for each bit of a u64.
pub const cycle_frames = 64

// Frames in bit-reversed order: 0, 32, 16, 48 and so on. Any run of them is spread over the cycle.
const spread_frames: List<Int> = List.filled_by(cycle_frames, i => Int(u8(i).reverse_bits() >> 2))

pub type GuaranteeError = unknown_terminal | faster_than_a_carrier | carriers_full | plan_full

GuaranteeError is Shown {
  fn text(self) -> Text {
    match self {
      :unknown_terminal => "the terminal isn't below Network.terminals"
      :faster_than_a_carrier => "the rate is more than one carrier holds"
      :carriers_full => "the carriers have no room for this rate beside the other guarantees"
      :plan_full => "Network.max_plan_bytes has no room for another guaranteed terminal"
    }
  }
}

// A terminal has `base` slots in every frame, and one more in the frames whose bits are set.
type Booking { base: u16 = 0, extra_frames: u64 = 0 }

fn Booking.slots_in(self, frame: Size) -> Int {
  Int(@base) + Int((@extra_frames >> (frame % cycle_frames)) & 1)
}

fn Booking.slots_per_cycle(self) -> Int { Int(@base) * cycle_frames + @extra_frames.count_ones() }

// What's booked in one frame of the calendar.
type Load { slots: Int = 0, terminals: Int = 0 }

internal type Guarantees {
  pub readonly network: Network,
  max_terminals_per_frame: Int,
  bookings: List<Booking>,
  loads: [Load; cycle_frames],
}
  claim @bookings.size == @network.terminals

internal fn Guarantees.new(network: Network) -> Guarantees {
  // If a plan can't name everyone, one place is kept free, so that the others still get turns.
  max_grants = Plan.max_grants(network)

  Guarantees {
    network,
    max_terminals_per_frame: if max_grants < network.terminals {
      max_grants - 1
    } else {
      max_grants
    },
    bookings: List.filled(network.terminals, Booking {}),
    loads: [Load {}; cycle_frames],
  }
}

internal fn Guarantees.slots_in(self, terminal: TerminalId, frame: Size) -> Int {
  @bookings[terminal].slots_in(frame)
}

// Replaces a terminal's rate, and leaves the others' frames alone. A failure changes nothing.
internal fn Guarantees.set(edit self, terminal: TerminalId, bytes_per_frame: u32)
    fails GuaranteeError {
  if terminal >= @network.terminals { fail :unknown_terminal }
  slots_per_cycle = (Int(bytes_per_frame) * cycle_frames).ceil_div(@network.payload_bytes())
  if slots_per_cycle > @network.slots_per_frame * cycle_frames { fail :faster_than_a_carrier }

  // Booking the same rate again could move its frames, and leave a gap in its service.
  if slots_per_cycle == @bookings[terminal].slots_per_cycle() { return }

  others = with_booking(@loads, @bookings[terminal], -1)
  booking = @find_room(others, slots_per_cycle)
  @loads = with_booking(others, booking, 1)
  @bookings[terminal] = booking
}

// Returns the loads after a booking is added, for a sign of 1, or removed, for -1.
fn with_booking(loads: [Load; cycle_frames], booking: Booking, sign: Int) -> [Load; cycle_frames] {
  var changed = loads
  for frame in 0..cycle_frames {
    slots = booking.slots_in(frame)
    changed[frame].slots += sign * slots
    changed[frame].terminals += sign * Int(slots > 0)
  }

  changed
}

// Puts the slots that don't divide evenly in the least loaded frames, to keep the calendar level.
fn Guarantees.find_room(self, loads: [Load; cycle_frames], slots_per_cycle: Size) -> Booking
    fails GuaranteeError {
  base = slots_per_cycle / cycle_frames
  extra = slots_per_cycle % cycle_frames
  if loads.any(load => load.slots + base > @network.total_slots()) { fail :carriers_full }
  if base > 0 and loads.any(load => load.terminals >= @max_terminals_per_frame) { fail :plan_full }

  var frames = spread_frames.filter(frame => loads[frame].slots + base < @network.total_slots())
  if frames.size < extra { fail :carriers_full }
  frames.retain(frame => loads[frame].terminals < @max_terminals_per_frame)
  if frames.size < extra { fail :plan_full }

  // Ties level the plans too. A terminal with a base is in every plan already, so it takes the
  // frames with the most terminals, and leaves the others for slower rates.
  tie_order = if base > 0 { -1 } else { 1 }
  frames.sort_by(frame => (loads[frame].slots, tie_order * loads[frame].terminals))

  var extra_frames = u64(0)
  for frame in frames[..extra] { extra_frames |= u64(1) << frame }
  Booking { base: u16(base), extra_frames }
}
