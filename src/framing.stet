// How packets travel in slots.
//
// A terminal's packets form one stream of records:
//
//   1 to 5 bytes  the packet's size, in LEB128. No packet is empty, so the first byte isn't zero
//   the packet
//   4 bytes       the low half of the packet's XXH64, big-endian. Its seed is the eight bytes of
//                 "satslots" as a big-endian number, with the terminal's id XORed in
//
// The stream is cut into slots wherever a slot ends, even inside a size or a checksum:
//
//   2 bytes       big-endian, how many of the bytes below continue a record from an earlier slot,
//                 or 0xffff if they all do and the record still doesn't end
//   the rest      the stream, and then zeros if it ran out
//
// Fragments have no headers of their own, so a slot always takes the same number of bytes off a
// backlog, and the gateway knows exactly what a grant covers. After a lost slot, the header shows
// where the next record begins, and the checksum keeps parts of two packets from passing as one.

must only panic explicitly

import leb128
import xxh
import ./network { TerminalId }

const checksum_size = 4
const link_seed: u64 = 0x7361_7473_6c6f_7473

// The header of a slot that's in the middle of a record. No slot has a payload of this size.
internal const record_goes_on: u16 = 0xffff

// Returns how many bytes a packet adds to a backlog.
pub fn framed_size(packet_size: Size) -> Int {
  max(u64(packet_size).bit_width().ceil_div(7), 1) + packet_size + checksum_size
}

// Packets carry checksums for their own protocols, and those mustn't say anything about this one.
// So it isn't a CRC, which is canceled by a like one inside the packet whatever it starts from, and
// it has a seed that no other protocol uses.
fn checksum(terminal: TerminalId, packet: [u8]) -> u32 {
  u32.wrap(xxh.xxh64(packet, link_seed ^ u64(terminal)))
}

// A packet as it's laid out in the stream.
internal spec fn record_of(terminal: TerminalId, packet: [u8]) -> [u8] {
  hash = xxh.xxh64_spec(packet, link_seed ^ u64(terminal))
  leb128.encoding(packet.size) + packet + big_endian_bytes(u32.wrap(hash), 4)
}

internal fn put_record(edit stream: List<u8>, terminal: TerminalId, packet: [u8]) {
  claim stream == old stream + record_of(terminal, packet)
  claim if packet.size <= 0xffff_ffff { stream.size == old stream.size + framed_size(packet.size) }

  leb128.put(edit stream, u64(packet.size))
  stream.extend(packet)
  stream.put_be32(checksum(terminal, packet))
}

// Where a record's packet lies. The checksum follows it.
internal data Extent { start: Size, end: Size }

internal fn Extent.record_size(self) -> Int { @end + checksum_size }

internal type RecordStart = found(Extent) | cut_short | impossible

// Reads the size at the start of a record. The rest of the record needn't be there.
internal fn read_record_start(bytes: [u8], max_packet_bytes: u32) -> RecordStart {
  var start = 0
  size = leb128.read(bytes, edit start) else {
    return if bytes.size < leb128.max_size { :cut_short } else { :impossible }
  }

  if size == 0 or size > max_packet_bytes { return :impossible }
  :found(Extent { start, end: start + Int(size) })
}

// Returns a whole record's packet, or none if its checksum is wrong.
internal fn checked_packet(record: [u8], extent: Extent, terminal: TerminalId) -> [u8]? {
  packet = try record.slice(extent.start, extent.end)
  if record.be32(extent.end) == checksum(terminal, packet) { packet } else { none }
}
