// Why an encoded plan is no longer than longest_plan_size says.

part of plan

// What rice_bits returns, with no limit on its numbers.
spec fn rice_bound(count: Int, sum: Int, shift: Shift) -> Int {
  opaque

  count * (shift + 1) + (sum >> shift)
}

proof fn rice_bound_covers_one_more(count: Int, sum: Int, number: Int, shift: Shift) {
  require sum >= 0, number >= 0
  claim rice_bound(count, sum, shift) + (number >> shift) + 1 + shift
    <= rice_bound(count + 1, sum + number, shift)
}

// The best shift for a smaller sum does at least as well as any shift for a larger one.
proof fn smaller_sum_is_shorter(count: Int, sum: Int, best: Shift, larger: Int, other: Shift) {
  require 0 <= sum <= larger, is_best_shift(count, sum, best)
  claim rice_bound(count, sum, best) <= rice_bound(count, larger, other)
}

spec fn is_best_shift(count: Int, sum: Int, best: Shift) -> Bool {
  every shift: Shift {
    rice_bound(count, sum, best) <= rice_bound(count, sum, shift)
  }
}

proof fn within_longest_size(
  network: Network,
  count: Int,
  gaps: Int,
  gap_shift: Shift,
  sizes: Int,
  size_shift: Shift,
) {
  require count >= 0, 0 <= gaps <= network.terminals - count
  require 0 <= sizes <= min(network.total_slots(), count * network.slots_per_frame) - count
  require is_best_shift(count, gaps, gap_shift), is_best_shift(count, sizes, size_shift)
  claim (
    header_bits + rice_bound(count, gaps, gap_shift) + rice_bound(count, sizes, size_shift) + 7
  ) / 8 + checksum_size <= longest_plan_size(network, count)

  most_gaps = network.terminals - count
  most_sizes = min(network.total_slots(), count * network.slots_per_frame) - count
  smaller_sum_is_shorter(count, gaps, gap_shift, most_gaps, best_shift(count, most_gaps))
  smaller_sum_is_shorter(count, sizes, size_shift, most_sizes, best_shift(count, most_sizes))
}
