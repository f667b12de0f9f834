// Packs bits, highest first, as bits.Writer does. This one also claims how many it has written,
// which the proof of a plan's size needs.

import cursor/bits

// The last `pending` bits are in `word`, and haven't been moved to `bytes` yet.
internal type BitWriter { bytes: List<u8> = [], word: u64 = 0, pending: Int = 0 }
  where 0 <= pending < 32

internal fn BitWriter.new() -> BitWriter {
  claim result.written() == 0

  BitWriter {}
}

internal spec fn BitWriter.written(self) -> Int { 8 * @bytes.size + @pending }

// Writes the lowest `count` bits of the value.
internal inline fn BitWriter.put(edit self, value: Int, count: Int) {
  require 0 <= count <= 32
  claim @written() == (old self).written() + count

  bits.append(edit @bytes, edit @word, edit @pending, u64.wrap(value), count)
}

// Writes this many zeros, and then a one.
internal inline fn BitWriter.put_unary(edit self, zeros: u16) {
  claim @written() == (old self).written() + zeros + 1

  var left = Int(zeros)
  while left >= 32 {
    @put(0, 32)
    left -= 32
  }

  @put(1, left + 1)
}

// Fills the last byte with zeros.
internal fn BitWriter.finish(take self) -> List<u8> {
  claim result.size == ((old self).written() + 7) / 8

  bits.pad(edit @bytes, edit @word, edit @pending)
  take @bytes
}
