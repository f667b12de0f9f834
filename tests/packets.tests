// Which packets arrive when slots are lost, damaged or repeated.

import crc
import fnv
import satslots { Network, TerminalId }
import xxh
import ./helpers/networks { small }
import ./helpers/slots { Packet, delivered_from, ordinary, slots_for, with_bit_flipped }

fn with_checked_head(head: Str, body: Str) -> Packet {
  ordinary(concat([head, crc.crc32c(0, head).le_bytes(), body]))
}

test "one packet's head doesn't arrive on another's body, though both heads end in a CRC-32C" {
  packets = [
    with_checked_head("A".repeat(57), "a".repeat(58)),
    with_checked_head("B".repeat(57), "b".repeat(58)),
  ]

  slots = slots_for(packets)
  expect slots.size == 4
  expect delivered_from(slots) == packets
  expect delivered_from([slots[0], slots[3]]) == []
}

test "a flipped bit doesn't cut off the CRC-32C that a packet ends in" {
  packet = ordinary(concat(["pay $100", crc.crc32c(0, "pay $100").be_bytes()]))
  [slot] = slots_for([packet], id: 0) else { panic("it takes one slot") }
  for bit in 0..8 * slot.size {
    delivered = delivered_from(with_bit_flipped([slot], 0, bit), id: 0)
    expect delivered == [] or delivered == [packet]
  }
}

type Algorithm = crc32c | crc32 | xxh32 | xxh64 | fnv

// A protocol may start its checksum from the sender's address, which here is the terminal's id.
data Protocol { algorithm: Algorithm, is_big_endian: Bool, starts_from_id: Bool }

fn Protocol.with_checksum(self, id: TerminalId, bytes: [u8]) -> List<u8> {
  seed: u32 = if @starts_from_id { id } else { 0 }
  sum = match @algorithm {
    :crc32c => crc.crc32c(seed, bytes)
    :crc32 => crc.crc32(seed, bytes)
    :xxh32 => xxh.xxh32(bytes, seed)
    :xxh64 => u32.wrap(xxh.xxh64(bytes, seed))
    :fnv => fnv.hash_32(bytes)
  }

  concat([bytes, if @is_big_endian { sum.be_bytes() } else { sum.le_bytes() }])
}

type Sender = u16 where it < 8
type PartSize = Int where 1 <= it <= 12
type Payload = Int where 8 <= it <= 24

// Both packets have a head and a body, each followed by a checksum of all that's before it.
test "whatever checksums packets carry, no loss or damage delivers one that wasn't sent" (
  protocol: Protocol,
  id: Sender,
  head_size: PartSize,
  body_size: PartSize,
  payload: Payload,
) {
  set_time_limit(120s)
  network = Network { ..small, slot_bytes: 2 + payload }
  packets = ["A", "B"].map(letter => {
    head = protocol.with_checksum(id, letter.repeat(head_size))
    ordinary(protocol.with_checksum(id, concat([head, letter.lower_ascii().repeat(body_size)])))
  })

  slots = slots_for(packets, network, id)
  expect delivered_from(slots, network, id) == packets

  // Any set of slots may be lost, any bit flipped, and the first packet's size changed to any
  // other.
  with_losses = List.filled_by(1 << slots.size, lost => {
    List.filled_by(slots.size, at => at).filter(at => (lost >> at) & 1 == 0).map(at => slots[at])
  })

  bits = 8 * network.slot_bytes
  with_flips = List.filled_by(bits * slots.size, n => with_bit_flipped(slots, n / bits, n % bits))
  with_sizes = List.filled_by(256, size => {
    var damaged = copy slots
    damaged[0][2] = u8(size)
    damaged
  })

  for received in with_losses + with_flips + with_sizes {
    for packet in delivered_from(received, network, id) { expect packets.has(packet) }
  }
}

test "a packet that's over the reassembler's own max_packet_bytes is dropped, and no call fails" {
  packets = [1_500, 1_501, 10].map(size => ordinary(List.filled(size, u8(1))))
  slots = slots_for(packets)
  expect slots.size == 49
  expect delivered_from(slots) == packets

  stricter = Network { ..small, max_packet_bytes: 1_500 }
  expect delivered_from(slots, stricter) == [packets[0], packets[2]]
}

test "a slot that's passed twice delivers its whole packets twice" {
  packet = ordinary("hi")
  [slot] = slots_for([packet]) else { panic("it takes one slot") }
  expect delivered_from([slot, slot]) == [packet, packet]
}

test "a slot that's passed twice loses the packet that it's in the middle of" {
  [first, middle, last] = slots_for([ordinary(List.filled(150, u8(1)))]) else {
    panic("it takes three slots")
  }

  expect delivered_from([first, middle, middle, last]) == []
}

test "a damaged packet costs those that begin after it in the same slot" {
  packets = ["one", "two", "six"].map(word => ordinary(word))
  [slot] = slots_for(packets) else { panic("they take one slot") }
  expect delivered_from([slot.replace("two", "Two")]) == packets[..1]
}
