// Why a booking's frames add up to its rate, and why no frame is overbooked.

part of guarantees

proof fn setting_a_bit(bits: u64, bit: Int) {
  require 0 <= bit < 64, (bits >> bit) & 1 == 0
  claim (bits | (u64(1) << bit)).count_ones() == bits.count_ones() + 1
  claim every each in 0..64 {
    ((bits | (u64(1) << bit)) >> each) & 1 == if each == bit { 1 } else { (bits >> each) & 1 }
  }
}

proof fn first_cycle_adds_up(booking: Booking) {
  claim range_list(0, 64).sum(frame => booking.booked_in(frame)) == booking.slots_per_cycle()
}

// A frame that leaves the window has the same slots as the one that enters it.
proof fn cycle_adds_up(booking: Booking, first: Int) {
  require first >= 0
  decreases first
  claim range_list(first, first + 64).sum(frame => booking.booked_in(frame))
    == booking.slots_per_cycle()

  if first == 0 {
    first_cycle_adds_up(booking)
  } else {
    cycle_adds_up(booking, first - 1)
    range_list_join(first - 1, first, first + 63)
    range_list_join(first, first + 63, first + 64)
  }
}

proof fn any_cycle_adds_up(guarantees: Guarantees, terminal: Int) {
  require 0 <= terminal < guarantees.bookings.size
  claim every first: Size {
    guarantees.booked_from(terminal, first) == guarantees.bookings[terminal].slots_per_cycle()
  } by {
    cycle_adds_up(guarantees.bookings[terminal], first)
  }
}

proof fn filter_keeps_distinct(frames: [Int], keep: fn(Int) -> Bool) {
  require frames.all_distinct(frame => frame), every frame in frames { 0 <= frame < 64 }
  claim frames.filter(keep).all_distinct(frame => frame)

  if frames.last() is some(last) {
    earlier = frames[..frames.size - 1]
    filter_keeps_distinct(earlier, keep)
  }
}

internal proof fn never_overbooked(guarantees: Guarantees, frame: Size) {
  claim guarantees.slots_before(guarantees.network.terminals, frame)
    <= guarantees.network.total_slots()
  claim guarantees.places_before(guarantees.network.terminals, frame)
    <= guarantees.max_terminals_per_frame

  bookings = guarantees.bookings
  in_cycle = frame % 64
  sum_same(bookings, booking => booking.booked_in(frame), booking => booking.booked_in(in_cycle))
}
