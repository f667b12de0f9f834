// Packets that carry checksums for their own protocols, over a link that loses and damages slots.

import crc
import satslots { Network, Reassembler, Scheduler, Terminal, TerminalId }

const small = Network {
  carriers: 1,
  slots_per_frame: 8,
  slot_bytes: 64,
  terminals: 8,
  max_plan_bytes: 24,
}

// Returns the slots in which a terminal sends these packets.
fn slots_for(network: Network, id: TerminalId, packets: [List<u8>]) -> List<List<u8>> {
  var scheduler = Scheduler.new(network), terminal = Terminal.new(network, id)
  var slots = List<List<u8>>()
  for packet in packets { terminal.enqueue(packet) }
  while terminal.backlog() > 0 {
    for sent in terminal.fill_bursts(scheduler.next_plan().encode()) {
      for slot in sent.bytes.chunks(network.slot_bytes) { slots.push(slot) }
    }

    if terminal.report() is some(report) { scheduler.receive(report) }
  }

  slots
}

fn delivered_from(network: Network, id: TerminalId, slots: [u8]) -> List<List<u8>> {
  var reassembler = Reassembler.new(network), delivered = List<List<u8>>()
  reassembler.receive(id, slots, packet => delivered.push(packet))
  delivered
}

fn with_bit_flipped(bytes: [u8], bit: Size) -> List<u8> {
  var damaged = copy bytes
  damaged[bit / 8] ^= u8(1) << (bit % 8)
  damaged
}

fn with_checked_head(head: Str, body: Str) -> List<u8> {
  concat([head, crc.crc32c(0, head).le_bytes(), body])
}

test "one packet's head doesn't arrive on another's body, though both heads end in a CRC-32C" {
  packets = [
    with_checked_head("A".repeat(57), "a".repeat(58)),
    with_checked_head("B".repeat(57), "b".repeat(58)),
  ]

  slots = slots_for(small, 3, packets)
  expect slots.size == 4
  expect delivered_from(small, 3, slots.join([])) == packets
  expect delivered_from(small, 3, slots[0] + slots[3]) == []
}

test "a flipped bit doesn't cut off the CRC-32C that a packet ends in" {
  packet = concat(["pay $100", crc.crc32c(0, "pay $100").be_bytes()])
  [slot] = slots_for(small, 0, [packet]) else { panic("it takes one slot") }
  for bit in 0..8 * slot.size {
    delivered = delivered_from(small, 0, with_bit_flipped(slot, bit))
    expect delivered == [] or delivered == [packet]
  }
}
