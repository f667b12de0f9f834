// How packets travel in slots.
//
// A terminal's packets form a stream of records for each class:
//
//   1 to 5 bytes  the packet's size, in LEB128. No packet is empty, so the first byte isn't zero
//   the packet
//   4 bytes       the low half of the packet's XXH64, big-endian. Its seed is the eight bytes of
//                 "satslots" as a big-endian number, with the terminal's id XORed in, and 0x10000
//                 too if the packet is urgent
//
// A stream is cut into slots wherever a slot ends, even inside a size or a checksum:
//
//   1 bit         whether the slot is from the urgent stream
//   15 bits       big-endian, how many of the bytes below continue a record from an earlier slot of
//                 that stream, or 0x7fff if they all do and the record still doesn't end
//   the rest      the stream, and then zeros if it ran out
//
// Fragments have no headers of their own, so a slot always takes the same number of bytes off a
// backlog, and the gateway knows exactly what a grant covers. After a lost slot, the header shows
// where the next record begins, and the checksum keeps parts of two packets from passing as one.

must only panic explicitly

import leb128
import xxh
import ./network { TerminalId }

const checksum_size = 4
const link_seed: u64 = 0x7361_7473_6c6f_7473

// While a terminal has both waiting, eight of its slots in every nine carry urgent bytes.
pub type PacketClass = ordinary | urgent

// Which stream a record belongs to.
internal data Flow { terminal: TerminalId, class: PacketClass }

// The count in the header of a slot that's in the middle of a record. No payload is this large.
internal const record_goes_on = 0x7fff

internal type Continued = Int where 0 <= it <= record_goes_on
internal data SlotHeader { class: PacketClass, continued: Continued }

internal fn SlotHeader.encode(self) -> u16 { u16(0x8000 * Int(@class) + @continued) }

internal fn SlotHeader.decode(bits: u16) -> SlotHeader {
  claim result.encode() == bits

  SlotHeader { class: if bits >= 0x8000 { :urgent } else { :ordinary }, continued: bits % 0x8000 }
}

// Returns how many bytes a packet adds to a backlog.
pub fn framed_size(packet_size: Size) -> Int {
  max(u64(packet_size).bit_width().ceil_div(7), 1) + packet_size + checksum_size
}

// Packets carry checksums for their own protocols, and those mustn't say anything about this one.
// So it isn't a CRC, which is canceled by a like one inside the packet whatever it starts from, and
// it has a seed that no other protocol uses. The seed has the class too, so a packet isn't taken
// for one of the other class when its slot's header is damaged.
fn checksum(flow: Flow, packet: [u8]) -> u32 { u32.wrap(xxh.xxh64(packet, flow.seed())) }

fn Flow.seed(self) -> u64 { link_seed ^ u64(@terminal) ^ (u64(Int(@class)) << 16) }

// A packet as it's laid out in the stream.
internal spec fn record_of(flow: Flow, packet: [u8]) -> [u8] {
  hash = xxh.xxh64_spec(
    packet,
    link_seed ^ u64(flow.terminal) ^ if flow.class is :urgent { 0x10000 } else { 0 },
  )
  leb128.encoding(packet.size) + packet + big_endian_bytes(u32.wrap(hash), 4)
}

internal fn put_record(edit stream: List<u8>, flow: Flow, packet: [u8]) {
  claim stream == old stream + record_of(flow, packet)
  claim if packet.size <= 0xffff_ffff { stream.size == old stream.size + framed_size(packet.size) }

  leb128.put(edit stream, u64(packet.size))
  stream.extend(packet)
  stream.put_be32(checksum(flow, packet))
}

// Where a record's packet lies. The checksum follows it.
internal data Extent { start: Size, end: Size }

internal fn Extent.record_size(self) -> Int { @end + checksum_size }

internal type RecordStart = found(Extent) | cut_short | impossible

// Reads the size at the start of a record. The rest of the record needn't be there.
internal fn read_record_start(bytes: [u8], max_packet_bytes: u32) -> RecordStart {
  var start = 0
  size = leb128.read(bytes, edit start) else {
    return if bytes.size < leb128.max_size { :cut_short } else { :impossible }
  }

  if size == 0 or size > max_packet_bytes { return :impossible }
  :found(Extent { start, end: start + Int(size) })
}

// Returns a whole record's packet, or none if its checksum is wrong.
internal fn checked_packet(record: [u8], extent: Extent, flow: Flow) -> [u8]? {
  packet = try record.slice(extent.start, extent.end)
  if record.be32(extent.end) == checksum(flow, packet) { packet } else { none }
}
