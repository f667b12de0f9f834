import crc
import ./framing { framed_size, put_record }
import ./plan { Grant, Plan }
import ./terminal { Terminal }

fn network_with(slot_bytes: Int) -> Network {
  Network {
    carriers: 1,
    slots_per_frame: 1,
    slot_bytes,
    terminals: 2,
    max_plan_bytes: 24,
    max_packet_bytes: 300,
  }
}

// Returns the slots in which terminal 1 sends these packets.
fn slots_for(network: Network, packets: [List<u8>]) -> List<List<u8>> {
  var terminal = Terminal.new(network, 1), slots = List<List<u8>>()
  for packet in packets { terminal.enqueue(packet) }
  while terminal.backlog() > 0 {
    var plan = Plan.empty(network, slots.size)
    plan.add(Grant { terminal: 1, slots: 1 })
    slots.push(terminal.fill_bursts(plan.encode())[0].bytes)
  }

  slots
}

fn Reassembler.packets_in(edit self, slots: [u8], terminal: TerminalId = 1) -> List<List<u8>> {
  var packets = List<List<u8>>()
  @receive(terminal, slots, packet => packets.push(packet))
  packets
}

// No two of these packets have the same bytes.
fn packets_of(sizes: [Int]) -> List<List<u8>> {
  List.filled_by(sizes.size, n => List.filled_by(sizes[n], i => u8.wrap(n + 7 * i)))
}

test "packets come back whole, wherever the slots cut them" {
  packets = packets_of([1, 127, 128, 2, 300, 40])
  for slot_bytes in 3..40 {
    network = network_with(slot_bytes)
    var reassembler = Reassembler.new(network)
    expect reassembler.packets_in(slots_for(network, packets).join([])) == packets
  }
}

// Returns the packets that have no part in any of the lost slots.
fn untouched(network: Network, packets: [List<u8>], lost: [Int]) -> List<List<u8>> {
  payload = network.slot_bytes - 2
  var whole = List<List<u8>>(), start = 0
  for packet in packets {
    end = start + framed_size(packet.size)
    if not lost.any(at => start / payload <= at <= (end - 1) / payload) { whole.push(packet) }
    start = end
  }

  whole
}

type SlotSize = Int where 3 <= it <= 60

test "a packet is delivered if all its slots arrive, and only ever once and intact" (
  slot_bytes: SlotSize,
  sizes: [u8; 6],
  losses: List<u16>,
) {
  network = network_with(slot_bytes)
  packets = packets_of(sizes.map(size => 1 + Int(size) % 150))
  slots = slots_for(network, packets)
  lost = losses.first_items(4).map(at => Int(at) % slots.size)

  expected = untouched(network, packets, lost)
  var reassembler = Reassembler.new(network), delivered = List<List<u8>>()
  for at, slot in slots {
    if not lost.has(at) { delivered.append(reassembler.packets_in(slot)) }
  }

  expect delivered == packets.filter(packet => expected.has(packet) or delivered.has(packet))
  expect delivered.size <= expected.size + lost.size
}

test "a packet survives if the bytes that stand in for its lost ones are the same" {
  // What's lost runs from just after the second packet's size to just after the third's.
  network = network_with(5)
  packets = packets_of([6, 1, 1])
  slots = slots_for(network, packets)
  var reassembler = Reassembler.new(network)
  expect reassembler.packets_in((slots[..4] + slots[6..]).join([])) == [packets[0], packets[2]]
}

test "the start of one packet and the end of another don't pass as one" {
  // Each packet takes exactly two slots, so the sizes give no sign of the loss.
  network = network_with(12)
  slots = slots_for(network, packets_of([15, 15]))
  var reassembler = Reassembler.new(network)
  expect reassembler.packets_in(slots[0] + slots[3]).is_empty()
}

test "a flipped bit loses only packets that touch its slot" {
  network = network_with(12)
  packets = packets_of([15, 3, 9, 3, 5])
  sent = slots_for(network, packets).join([])

  // The third and fourth slots have parts of just the three middle packets.
  for bit in 8 * 24..8 * 48 {
    var damaged = copy sent, reassembler = Reassembler.new(network)
    damaged[bit / 8] ^= u8(1) << (bit % 8)
    delivered = reassembler.packets_in(damaged)
    expect delivered.all(packet => packets.has(packet))
    expect delivered.first() == packets[0] and delivered.last() == packets[4]
  }
}

test "a burst isn't taken for another terminal's" {
  network = network_with(12)
  sent = slots_for(network, packets_of([3])).join([])
  var reassembler = Reassembler.new(network)
  expect reassembler.packets_in(sent, 0).is_empty()
  expect reassembler.packets_in(sent, 2) fails :unknown_terminal
  expect reassembler.packets_in(sent[1..]) fails :not_whole_slots
}

test "noise takes bounded memory, and doesn't harm what follows" (noise: List<[u8; 6]>) {
  network = network_with(8)
  var reassembler = Reassembler.new(network)
  for i, payload in noise {
    _ = reassembler.packets_in(concat([[u8(0), u8(if i % 3 == 0 { i % 8 } else { 6 })], payload]))
    expect reassembler.unfinished[1].all(record => record.size < 320)
  }

  packets = packets_of([20, 1])
  expect reassembler.packets_in(slots_for(network, packets).join([])) == packets
}

test "a record that never ends isn't kept" {
  var reassembler = Reassembler.new(network_with(4))
  class_bit: u8 = each(0, 0x80)
  start: List<u8> = each([class_bit, 0, 0xff, 0xff], [class_bit, 0, 0xac, 0x02])
  middle: List<u8> = each([class_bit, 2, 0xff, 0xff], [class_bit | 0x7f, 0xff, 0xff, 0xff])
  expect reassembler.packets_in(start + List.filled(200, middle).join([])).is_empty()
  expect reassembler.unfinished[1].all(record => record.is_empty())
}

// Returns a record that would pass as one of terminal 1's, to hide inside a packet.
fn lookalike(packet: [u8]) -> List<u8> {
  var record = List<u8>()
  put_record(edit record, Flow { terminal: 1, class: :ordinary }, packet)
  record
}

test "a record inside a packet isn't delivered when the slots before it are lost" {
  // The first packet lacks five bytes after its first slot, and the fourth slot has five bytes
  // before the lookalike.
  network = network_with(22)
  packets = [List.filled(20, u8(1)), concat([List.filled(39, u8(2)), lookalike("forged")])]
  slots = slots_for(network, packets)
  var reassembler = Reassembler.new(network)
  expect reassembler.packets_in((slots[..1] + slots[3..]).join([])) == []
}

test "a record inside a packet isn't delivered when the packet's size is damaged" {
  network = network_with(40)
  var sent = slots_for(network, [concat(["12345678", lookalike("forged"), "9"])]).join([])
  expect sent[2] == 20
  sent[2] ^= 16
  var reassembler = Reassembler.new(network)
  expect reassembler.packets_in(sent) == []
}

test "a packet isn't finished by bytes from the middle of another" {
  // The second packet has the first one's checksum, as if that had ended differently.
  network = network_with(12)
  forged = lookalike("pay Sione $900")
  packets: List<List<u8>> = [copy "pay Sione $100".bytes, concat([forged[10..], "and so on"])]
  slots = slots_for(network, packets)
  var reassembler = Reassembler.new(network)
  expect reassembler.packets_in((slots[..1] + slots[2..]).join([])) == []
}

test "nor is it finished by another's bytes that end just where a slot does" {
  network = network_with(12)
  forged = lookalike("pay Sione $9000")
  packets: List<List<u8>> = [
    copy "pay Sione $1000".bytes,
    concat(["123456789", forged[10..], "and so on"]),
  ]
  slots = slots_for(network, packets)
  var reassembler = Reassembler.new(network)
  expect reassembler.packets_in((slots[..1] + slots[3..]).join([])) == []
}

test "nor by bytes that come just before another's checksum" {
  network = network_with(12)
  forged = lookalike("pay Sia $9")
  packets: List<List<u8>> = [copy "pay Sia $1".bytes, concat(["1234", forged[10..]])]
  slots = slots_for(network, packets)
  var reassembler = Reassembler.new(network)
  expect reassembler.packets_in((slots[..1] + slots[2..]).join([])) == []
}

// A packet's own bytes, a whole record, or the end of one that begins as the first packet does.
type Piece = filler(u8) | record(u8) | other_ending(u8)
type TinySlot = Int where 3 <= it <= 12

// Returns a plain packet, and then two that are made of these pieces. Each has its own first byte.
fn deceptive_packets(first_size: Int, pieces: [[Piece; 3]; 2]) -> List<List<u8>> {
  var packets: List<List<u8>> = [List.filled(first_size, u8(1))]
  for at, three in pieces {
    var packet: List<u8> = [u8(2 + at)]
    for piece in three {
      match piece {
        :filler(size) => packet.grow_by(size % 8, 0)
        :record(size) => packet.extend(lookalike(List.filled(1 + size % 8, u8(9))))
        :other_ending(shared_bytes) => {
          kept = Int(shared_bytes) % first_size
          forged = lookalike(List.filled_by(first_size, i => if i < kept { u8(1) } else { 9 }))
          packet.extend(forged[1 + kept..])
        }
      }
    }

    packets.push(packet)
  }

  packets
}

test "whichever run of slots is lost, packets that look like records deceive nobody" (
  slot_bytes: TinySlot,
  first_size: u8,
  pieces: [[Piece; 3]; 2],
) {
  set_time_limit(120s)
  network = network_with(slot_bytes)
  packets = deceptive_packets(1 + Int(first_size) % 16, pieces)
  slots = slots_for(network, packets)
  for first in 0..slots.size {
    for end in first..=slots.size {
      var reassembler = Reassembler.new(network)
      delivered = reassembler.packets_in((slots[..first] + slots[end..]).join([]))
      whole = untouched(network, packets, List.filled_by(end - first, i => first + i))
      expect delivered == packets.filter(packet => whole.has(packet) or delivered.has(packet))
    }
  }
}

test "a record is dropped if a slot's header says that it ends before it does" {
  network = network_with(12)
  packets = packets_of([40, 3])
  var slots = slots_for(network, packets)
  for edit slot in slots[1..4] { (slot[0], slot[1]) = (0, 10) }
  var reassembler = Reassembler.new(network)
  expect reassembler.packets_in(slots.join([])) == packets[1..]
}

test "a record that ends in a CRC-32C, and not in the link's own checksum, is dropped" {
  slot = concat([[u8(0), 0, 6], "talofa", crc.crc32c(1, "talofa").be_bytes()])
  var reassembler = Reassembler.new(network_with(slot.size))
  expect reassembler.packets_in(slot) == []
}

test "two packets whose starts have the same CRC-32C aren't joined by a loss" {
  network = network_with(12)
  packets =
    ["1", "2"].map(n => concat(["head{n}", crc.crc32c(1, "head{n}").le_bytes(), "body {n}"]))
  slots = slots_for(network, packets)
  var reassembler = Reassembler.new(network)
  expect reassembler.packets_in((slots[..1] + slots[3..]).join([])) == []
}

test "a damaged size that leaves a packet's own CRC at the end doesn't pass for a shorter packet" {
  network = network_with(40)
  var sent =
    slots_for(network, [concat(["pay $100", crc.crc32c(1, "pay $100").be_bytes()])]).join([])
  sent[2] ^= 4
  var reassembler = Reassembler.new(network)
  expect reassembler.packets_in(sent) == []
}

// The last two tests show the limit that README.md gives, for packets that hold pieces of this
// link's own records.
//
// With two runs lost, only the last byte of the checksum has to match by chance.
test "a lookalike's bytes and one byte of a later checksum are another packet's slots" {
  network = network_with(12)
  forged = lookalike("pay Sione $90000")
  later = List
      .filled_by(1_000, n => copy "note {n.zero_pad(3)} sent".bytes)
      .first_where(packet => lookalike(packet).last() == forged.last())
    else panic("about one in 256 does")
  packets = [
    copy "pay Sione $10000".bytes,
    concat(["12345678", forged[10..20], "and so on"]),
    later,
  ]
  slots = slots_for(network, packets)
  expect slots[..1] + slots[3..4] + slots[slots.size - 1..]
    == slots_for(network, [copy "pay Sione $90000".bytes])
}

test "a damaged header that points at a lookalike is taken for the end of a lost record" {
  network = network_with(40)
  var sent = slots_for(network, [concat(["1234567", lookalike("forged")])]).join([])
  sent[1] ^= 8
  var reassembler = Reassembler.new(network)
  expect reassembler.packets_in(sent) == [copy "forged".bytes]
}
