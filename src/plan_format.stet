// A plan as it's broadcast. The fields are packed highest bit first:
//
//   48 bits    the frame
//   17 bits    how many grants there are
//   4 + 4      the Rice shifts for the gaps and for the sizes
//   each grant how many terminal ids were skipped before it, and then its slots less one
//   0 to 7     zeros, to fill the byte
//   32 bits    a CRC-32C of the network's shape and the bytes above
//
// The Rice code of n is n >> shift zeros, a one, and then the low `shift` bits of n. Its length in
// all depends only on the count and the sum of the numbers, so the scheduler can know beforehand
// how many grants are sure to fit.

part of plan

import crc
import cursor
import cursor/bits
import ./bit_writer { BitWriter }

const half_frame_bits = 24
const count_bits = 17
const shift_bits = 4
const header_bits = 2 * half_frame_bits + count_bits + 2 * shift_bits
const checksum_size = 4

type Shift = Int where 0 <= it < 1 << shift_bits

pub type PlanError = bad_checksum | malformed

PlanError is Shown {
  fn text(self) -> Text {
    match self {
      :bad_checksum => "the plan is damaged, or is for a network of another shape"
      :malformed => "the plan's checksum is right, but its grants aren't possible"
    }
  }
}

// Returns how many grants always fit in max_plan_bytes, whatever their terminals and sizes.
pub fn Plan.max_grants(network: Network) -> Int {
  claim min(2, network.terminals) <= result <= network.terminals
  claim fits_budget(network, result)

  for count in 1..=network.terminals {
    if longest_plan_size(network, count) > network.max_plan_bytes { return count - 1 }
  }

  network.terminals
}

// Whether every plan that names up to this many terminals is within the budget.
pub spec fn fits_budget(network: Network, places: Int) -> Bool {
  places <= network.terminals
    and every count in 0..=places { longest_plan_size(network, count) <= network.max_plan_bytes }
}

fn longest_plan_size(network: Network, count: Int) -> Int {
  require 0 <= count <= network.terminals
  claim never panics

  gap_sum = network.terminals - count
  size_sum = max(min(network.total_slots(), count * network.slots_per_frame) - count, 0)
  body_bits = rice_bits(count, gap_sum, best_shift(count, gap_sum))
    + rice_bits(count, size_sum, best_shift(count, size_sum))

  (header_bits + body_bits).ceil_div(8) + checksum_size
}

pub fn Plan.encode(self) -> List<u8> {
  claim never panics
  claim result.size <= longest_plan_size(@network, places_in(@bursts))

  grants = @grants()
  gap_sum = if grants.last() is some(last) { Int(last.terminal) + 1 - grants.size } else { 0 }
  gap_shift = best_shift(grants.size, gap_sum)
  size_shift = best_shift(grants.size, @network.total_slots() - @idle_slots() - grants.size)

  var writer = BitWriter.new()
  writer.put(@frame >> half_frame_bits, half_frame_bits)
  writer.put(@frame, half_frame_bits)
  writer.put(grants.size, count_bits)
  writer.put(gap_shift, shift_bits)
  writer.put(size_shift, shift_bits)

  var next_terminal = 0
  spec var sizes = 0
  for at, grant in grants {
    invariant next_terminal == if at == 0 { 0 } else { grants[at - 1].terminal + 1 }
    invariant sizes == grants[..at].sum(each => Int(each.slots)) - at
    invariant next_terminal >= at and sizes >= 0
    invariant writer.written()
      <= header_bits
        + rice_bound(at, next_terminal - at, gap_shift)
        + rice_bound(at, sizes, size_shift)

    gap = u16(Int(grant.terminal) - next_terminal)
    put_rice(edit writer, gap, gap_shift)
    put_rice(edit writer, u16(grant.slots - 1), size_shift)
    proof rice_bound_covers_one_more(at, next_terminal - at, gap, gap_shift)
    proof rice_bound_covers_one_more(at, sizes, grant.slots - 1, size_shift)
    spec sizes += grant.slots - 1
    next_terminal = Int(grant.terminal) + 1
  }

  proof within_longest_size(@network, grants.size, gap_sum, gap_shift, sizes, size_shift)
  var encoded = writer.finish()
  encoded.put_be32(checksum(@network, encoded))
  encoded
}

pub fn Plan.decode(network: Network, encoded: [u8]) -> Plan fails PlanError {
  claim never panics
  claim if succeeds { result.network == network }
  claim if succeeds {
    encoded.size >= 4
      and encoded.be32(encoded.size - 4) == checksum(network, encoded[..encoded.size - 4])
  }

  body_size = encoded.size - checksum_size
  stated = encoded.be32(body_size) else fail PlanError.bad_checksum
  if stated != checksum(network, encoded[..body_size]) { fail PlanError.bad_checksum }

  read_plan(network, encoded[..body_size]) catch cursor.Error(_) { fail PlanError.malformed }
}

fn read_plan(network: Network, body: [u8]) -> Plan {
  var reader = bits.reader(body)
  var plan = Plan.empty(network, reader.unsigned(2 * half_frame_bits))
  count = reader.unsigned(count_bits)
  gap_shift: Shift = reader.unsigned(shift_bits)
  size_shift: Shift = reader.unsigned(shift_bits)

  var next_terminal = 0
  for _ in 0..count {
    gap = read_rice(edit reader, gap_shift)
    size = read_rice(edit reader, size_shift)
    terminal = u16.of(next_terminal + gap) else fail PlanError.malformed
    grant = Grant { terminal, slots: SlotCount.of(Int(size) + 1) else fail PlanError.malformed }
    if not plan.can_add(grant) { fail PlanError.malformed }
    plan.add(grant)
    next_terminal = Int(terminal) + 1
  }

  if reader.remaining() >= 8 { fail PlanError.malformed }
  plan
}

// A terminal that was set up with another shape would work out other bursts from the same grants,
// and transmit over its neighbors. With the shape in the checksum, it refuses the plan instead.
fn checksum(network: Network, body: [u8]) -> u32 {
  shape = (u64(network.carriers) << 48)
    | (u64(network.slots_per_frame) << 32)
    | (u64(network.slot_bytes) << 16)
    | u64(network.terminals - 1)

  crc.crc32c(crc.crc32c(0, shape.be_bytes()), body)
}

// Returns the most bits that `count` numbers can take, if they add up to `sum`.
fn rice_bits(count: Int, sum: Int, shift: Shift) -> Int {
  require 0 <= count <= 65_536, 0 <= sum <= 1 << 32
  claim never panics
  claim result == rice_bound(count, sum, shift)

  count * (shift + 1) + (sum >> shift)
}

fn best_shift(count: Int, sum: Int) -> Shift {
  require 0 <= count <= 65_536, 0 <= sum <= 1 << 32
  claim every shift in 0..16 {
    rice_bits(count, sum, result) <= rice_bits(count, sum, shift)
  }

  var best: Shift = 0
  for shift in 1..1 << shift_bits {
    if rice_bits(count, sum, shift) < rice_bits(count, sum, best) { best = shift }
  }

  best
}

inline fn put_rice(edit writer: BitWriter, number: u16, shift: Shift) {
  claim writer.written() == (old writer).written() + (number >> shift) + 1 + shift

  writer.put_unary(number >> shift)
  writer.put(number, shift)
}

inline fn read_rice(edit reader: bits.Reader, shift: Shift) -> u16 {
  high = u16.of(reader.unary()) else fail PlanError.malformed
  u16.of((Int(high) << shift) + reader.unsigned(shift)) else fail PlanError.malformed
}
