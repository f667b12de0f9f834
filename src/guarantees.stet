// Books each guaranteed rate into a calendar of frames, which repeats.
//
// A village's rate is often a fraction of a slot for each frame. If such terminals just saved up
// credit, they could all fall due in one frame that can't hold them. Here each has its own frames,
// and a rate is only accepted if those have room, both on the carriers and in the broadcast plan.

part proofs/calendar

import ./network { Network, TerminalId }
import ./plan { Plan }

// The calendar has a frame for each bit of a u64.
pub const cycle_frames = 64

// Frames in bit-reversed order: 0, 32, 16, 48 and so on. Any run of them is spread over the cycle.
const spread_frames: List<Int> = List.filled_by(cycle_frames, i => Int(u8(i).reverse_bits() >> 2))

pub type GuaranteeError = unknown_terminal | faster_than_a_carrier | carriers_full | plan_full

GuaranteeError is Shown {
  fn text(self) -> Text {
    match self {
      :unknown_terminal => "the terminal isn't below Network.terminals"
      :faster_than_a_carrier => "the rate is more than one carrier holds"
      :carriers_full => "the carriers have no room for this rate beside the other guarantees"
      :plan_full => "Network.max_plan_bytes has no room for another guaranteed terminal"
    }
  }
}

// A terminal has `base` slots in every frame, and one more in the frames whose bits are set.
type Booking { base: u16 = 0, extra_frames: u64 = 0 }

fn Booking.slots_in(self, frame: Size) -> Int {
  claim result == @booked_in(frame)

  Int(@base) + Int((@extra_frames >> (frame % cycle_frames)) & 1)
}

fn Booking.slots_per_cycle(self) -> Int { Int(@base) * cycle_frames + @extra_frames.count_ones() }

// What slots_in returns, for any frame that a claim may name.
spec fn Booking.booked_in(self, frame: Int) -> Int {
  claim @base <= result <= @base + 1

  @base + Int((@extra_frames >> frame.floor_mod(64)) & 1)
}

// A terminal's earlier booking, which frames were planned with up to, but not including, `until`.
type Replaced { booking: Booking, until: Size }

// What's booked in one frame of the calendar.
type Load { slots: Int = 0, terminals: Int = 0 }

internal type Guarantees {
  pub readonly network: Network,
  pub readonly max_terminals_per_frame: Int,
  bookings: List<Booking>,
  loads: [Load; cycle_frames],

  // For each terminal, those that were recent at its last change, oldest first.
  replaced: List<List<Replaced>>,
}
  claim @bookings.size == @network.terminals and @replaced.size == @network.terminals

  // The loads are what the bookings add up to, and no frame is overbooked.
  claim every frame in 0..cycle_frames {
    @loads[frame].slots == @bookings.sum(booking => booking.booked_in(frame))
      and @loads[frame].terminals == @bookings.count(booking => booking.booked_in(frame) > 0)
      and @loads[frame].slots <= @network.total_slots()
      and @loads[frame].terminals <= @max_terminals_per_frame
  }

  // Nobody is promised more than one transmitter can send.
  claim every booking in @bookings { booking.slots_per_cycle() <= @network.slots_per_frame * 64 }

// How many slots are booked for a terminal in a frame.
internal spec fn Guarantees.booked(self, terminal: Int, frame: Int) -> Int {
  if 0 <= terminal < @bookings.size { @bookings[terminal].booked_in(frame) } else { 0 }
}

// How many are booked for it in the 64 frames that begin with `first`.
internal spec fn Guarantees.booked_from(self, terminal: Int, first: Int) -> Int {
  range_list(first, first + 64).sum(frame => @booked(terminal, frame))
}

// The slots, and the places in the plan, that are booked in a frame for the first few terminals.
internal spec fn Guarantees.slots_before(self, terminals: Int, frame: Int) -> Int {
  @bookings[..terminals.clamp(0, @bookings.size)].sum(booking => booking.booked_in(frame))
}

internal spec fn Guarantees.places_before(self, terminals: Int, frame: Int) -> Int {
  @bookings[..terminals.clamp(0, @bookings.size)].count(booking => booking.booked_in(frame) > 0)
}

// Whether `slots` are the fewest that carry a rate for 64 frames.
internal spec fn carries_rate(slots: Int, bytes_per_frame: Int, network: Network) -> Bool {
  (slots - 1) * network.slot_payload() < 64 * bytes_per_frame <= slots * network.slot_payload()
}

internal fn Guarantees.new(network: Network) -> Guarantees {
  claim result.network == network
  claim result.max_terminals_per_frame
    == Plan.max_grants(network) - Int(Plan.max_grants(network) < network.terminals)
  claim every terminal: TerminalId {
    every frame: Size { result.booked(terminal, frame) == 0 }
  }

  // If a plan can't name everyone, one place is kept free, so that the others still get turns.
  max_grants = Plan.max_grants(network)

  Guarantees {
    network,
    max_terminals_per_frame: if max_grants < network.terminals {
      max_grants - 1
    } else {
      max_grants
    },
    bookings: List.filled(network.terminals, Booking {}),
    loads: [Load {}; cycle_frames],
    replaced: List.filled(network.terminals, List<Replaced>()),
  }
}

internal fn Guarantees.slots_in(self, terminal: TerminalId, frame: Size) -> Int {
  claim result == @booked(terminal, frame) and result <= @network.slots_per_frame

  @bookings[terminal].slots_in(frame)
}

// Replaces a terminal's rate from the frame `now` on, and leaves the others' frames alone. A
// failure changes nothing.
internal fn Guarantees.set(edit self, terminal: TerminalId, bytes_per_frame: u32, now: Size)
    fails GuaranteeError {
  claim if succeeds {
    every first: Size {
      carries_rate(@booked_from(terminal, first), bytes_per_frame, @network)
    }
  }

  claim if fails { identical(self, old self) }
  claim identical(self, Guarantees {
    ..old self,
    bookings: @bookings,
    loads: @loads,
    replaced: @replaced,
  })

  claim every other: TerminalId {
    every frame: Size {
      other == terminal or @booked(other, frame) == (old self).booked(other, frame)
    }
  }

  if terminal >= @network.terminals { fail :unknown_terminal }
  slots_per_cycle = (Int(bytes_per_frame) * cycle_frames).ceil_div(@network.payload_bytes())
  if slots_per_cycle > @network.slots_per_frame * cycle_frames { fail :faster_than_a_carrier }

  held = @bookings[terminal]
  others = with_booking(@loads, held, -1)
  recent = recent_bookings(@replaced[terminal], held, now)
  booking = @find_room(others, slots_per_cycle, held, recent)
  @loads = with_booking(others, booking, 1)
  @bookings[terminal] = booking
  @replaced[terminal] = recent
  proof any_cycle_adds_up(self, terminal)
}

// Returns the bookings that the 63 frames before `now` were planned with, oldest first. Those
// frames share a run of 64 with the ones to come.
fn recent_bookings(replaced: [Replaced], held: Booking, now: Size) -> List<Replaced> {
  var recent = replaced.filter(each => now - each.until < cycle_frames - 1)

  // If it was booked since the last plan, no frame has had it.
  if not recent.any(each => each.until == now) {
    recent.push(Replaced { booking: held, until: now })
  }

  recent
}

// Returns the loads after a booking is added, for a sign of 1, or removed, for -1.
fn with_booking(loads: [Load; cycle_frames], booking: Booking, sign: Int) -> [Load; cycle_frames] {
  claim every frame in 0..cycle_frames {
    result[frame].slots == loads[frame].slots + sign * booking.booked_in(frame)
      and result[frame].terminals
        == loads[frame].terminals + sign * Int(booking.booked_in(frame) > 0)
  }

  var changed = loads
  for frame in 0..cycle_frames {
    slots = booking.slots_in(frame)
    changed[frame].slots += sign * slots
    changed[frame].terminals += sign * Int(slots > 0)
  }

  changed
}

// Puts the slots that don't divide evenly in the frames that have had them for longest, and then in
// those where they're `held`. So a lower rate gives up the newest slots first, and in any 64
// frames, the slots of the lowest rate never move. Moving them would leave a gap in the terminal's
// service. After that, it takes the least loaded frames, to keep the calendar level.
fn Guarantees.find_room(
  self,
  loads: [Load; cycle_frames],
  slots_per_cycle: Size,
  held: Booking,
  recent: [Replaced],
) -> Booking fails GuaranteeError {
  claim if succeeds { result.slots_per_cycle() == slots_per_cycle }
  claim if succeeds {
    every frame in 0..cycle_frames {
      loads[frame].slots + result.booked_in(frame) <= @network.total_slots()
        and (result.booked_in(frame) == 0 or loads[frame].terminals < @max_terminals_per_frame)
    }
  }

  base = slots_per_cycle / cycle_frames
  extra = slots_per_cycle % cycle_frames
  if loads.any(load => load.slots + base > @network.total_slots()) { fail :carriers_full }
  if base > 0 and loads.any(load => load.terminals >= @max_terminals_per_frame) { fail :plan_full }

  proof filter_keeps_distinct(
    spread_frames,
    frame => loads[frame].slots + base < @network.total_slots(),
  )
  var frames = spread_frames.filter(frame => loads[frame].slots + base < @network.total_slots())
  if frames.size < extra { fail :carriers_full }

  proof filter_keeps_distinct(frames, frame => loads[frame].terminals < @max_terminals_per_frame)
  frames.retain(frame => loads[frame].terminals < @max_terminals_per_frame)
  if frames.size < extra { fail :plan_full }

  // Ties level the plans too. A terminal with a base is in every plan already, so it takes the
  // frames with the most terminals, and leaves the others for slower rates.
  tie_order = if base > 0 { -1 } else { 1 }
  frames.sort_by(frame => {
    last_without = recent.find_last_where(each => each.booking.slots_in(frame) <= base) else -1
    is_new = held.slots_in(frame) <= base
    (last_without, is_new, loads[frame].slots, tie_order * loads[frame].terminals)
  })

  prove every frame in frames {
    0 <= frame < 64
      and loads[frame].slots + base < @network.total_slots()
      and loads[frame].terminals < @max_terminals_per_frame
  }

  Booking { base: u16(base), extra_frames: as_bits(frames[..extra]) }
}

// Returns a word that has a bit set for each of these frames.
fn as_bits(frames: [Int]) -> u64 {
  proved require frames.all_distinct(frame => frame), every frame in frames { 0 <= frame < 64 }
  claim result.count_ones() == frames.size
  claim every frame in 0..64 { ((result >> frame) & 1 == 1) == frames.has(frame) }

  var bits = u64(0)
  for at, frame in frames {
    invariant every each in 0..64 { ((bits >> each) & 1 == 1) == frames[..at].has(each) }

    proof setting_a_bit(bits, frame)
    bits |= u64(1) << frame
  }

  bits
}
