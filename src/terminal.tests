import xxh
import ./plan { Grant }

// Each slot carries six bytes.
const small = Network {
  carriers: 2,
  slots_per_frame: 4,
  slot_bytes: 8,
  terminals: 2,
  max_plan_bytes: 24,
  max_packet_bytes: 300,
}

// Returns a plan in which terminal 0 has three slots, so that terminal 1's wrap to the next
// carrier.
fn broadcast(frame: Frame, slots: Int) -> List<u8> {
  var plan = Plan.empty(small, frame)
  plan.add(Grant { terminal: 0, slots: 3 })
  if slots > 0 { plan.add(Grant { terminal: 1, slots }) }
  plan.encode()
}

test "the format, worked by hand" {
  var terminal = Terminal.new(small, 1)
  terminal.enqueue("talofa")
  terminal.enqueue("hi")
  [early, late] = terminal.fill_bursts(broadcast(9, 4)) else { panic("there are two bursts") }

  seed = "satslots".bytes.load_be64(0) ^ 1
  a = xxh.xxh64("talofa", seed).be_bytes()
  b = xxh.xxh64("hi", seed).be_bytes()
  expect early.burst == Burst { terminal: 1, carrier: 1, first_slot: 0, slots: 3 }
  expect early.bytes[..8] == [0, 0, 6, 't', 'a', 'l', 'o', 'f']
  expect early.bytes[8..16] == [0, 5, 'a', a[4], a[5], a[6], a[7], 2]
  expect early.bytes[16..] == [0, 6, 'h', 'i', b[4], b[5], b[6], b[7]]
  expect late == Transmission {
    frame: 9,
    burst: Burst { terminal: 1, carrier: 0, first_slot: 3, slots: 1 },
    bytes: List.filled(8, u8(0)),
  }
}

test "a slot's header says whether a record that fills it ends there" {
  var terminal = Terminal.new(small, 1)
  terminal.enqueue("thirteen byte")
  bytes = terminal.fill_bursts(broadcast(9, 4))[0].bytes
  expect bytes.chunks(8).map(slot => slot.load_be16(0)) == [0, 0x7fff, 6]
}

test "an urgent packet in the middle of an ordinary one, worked by hand" {
  var terminal = Terminal.new(small, 1)
  terminal.enqueue("talofa")
  _ = terminal.fill_bursts(broadcast(8, 1))
  terminal.enqueue("tsunami!", :urgent)
  bytes = terminal.fill_bursts(broadcast(9, 4)).flat_map(sent => sent.bytes)

  seed = "satslots".bytes.load_be64(0) ^ 1
  a = xxh.xxh64("talofa", seed).be_bytes()
  b = xxh.xxh64("tsunami!", seed ^ 0x10000).be_bytes()
  expect bytes[..8] == [0x80, 0, 8, 't', 's', 'u', 'n', 'a']
  expect bytes[8..16] == [0xff, 0xff, 'm', 'i', '!', b[4], b[5], b[6]]
  expect bytes[16..24] == [0x80, 1, b[7], 0, 0, 0, 0, 0]
  expect bytes[24..] == [0, 5, 'a', a[4], a[5], a[6], a[7], 0]
}

test framed_size {
  1      => 6
  127    => 132
  128    => 134
  16_384 => 16_391
}

test "a report names the newest plan, even one with no burst for this terminal" {
  var terminal = Terminal.new(small, 1)
  terminal.enqueue("talofa")
  expect terminal.report() is none
  expect terminal.fill_bursts(broadcast(5, 0)).is_empty()
  expect terminal.report() == Report { terminal: 1, frame: 5, backlog: 11 }
}

test "a repeated, late or damaged plan isn't used" {
  var terminal = Terminal.new(small, 1)
  terminal.enqueue("talofa")
  _ = terminal.fill_bursts(broadcast(5, 1))
  expect terminal.fill_bursts(broadcast(5, 1)) fails StalePlan { frame: 5, newest_frame: 5 }
  expect terminal.fill_bursts(broadcast(4, 1)) fails StalePlan { frame: 4, newest_frame: 5 }
  expect terminal.fill_bursts(broadcast(6, 1)[1..]) fails PlanError.bad_checksum
  expect terminal.report() == Report { terminal: 1, frame: 5, backlog: 5 }
}

test "a packet is refused if it's empty, too large or over the backlog's limit" {
  var terminal = Terminal.new(small, 1, max_backlog: 312)
  expect terminal.enqueue([]) fails :empty_packet
  expect terminal.enqueue(List.filled(301, u8(1))) fails :packet_too_large
  terminal.enqueue(List.filled(300, u8(1)))
  expect terminal.enqueue("ab") fails :queue_full
  terminal.enqueue("a")
  expect terminal.backlog() == 312
}

type Slots = Int where 0 <= it <= 4

test "each slot takes exactly its payload off the backlog whose turn it is" (
  steps: List<(u8, PacketClass, Slots)>,
) {
  var terminal = Terminal.new(small, 1), ordinary = 0, urgent = 0, count = 0
  for frame, (size, class, slots) in steps {
    terminal.enqueue(List.filled(1 + Int(size), size), class)
    added = framed_size(1 + Int(size))
    if class is :urgent { urgent += added } else { ordinary += added }
    bytes = terminal.fill_bursts(broadcast(frame, slots)).flat_map(sent => sent.bytes)
    for slot in 0..slots {
      is_urgent = urgent > 0 and count != 8
      expect (bytes[8 * slot] >= 0x80) == is_urgent
      count = if is_urgent { count + Int(ordinary > 0) } else { 0 }
      if is_urgent { urgent = max(urgent - 6, 0) } else { ordinary = max(ordinary - 6, 0) }
    }

    expect terminal.backlog() == ordinary and terminal.backlog(:urgent) == urgent

    // What was sent doesn't pile up.
    expect terminal.ordinary.stream.size <= 2 * ordinary
      and terminal.urgent.stream.size <= 2 * urgent
  }
}

test "while both classes are waiting, just every ninth slot is ordinary, however they're granted" (
  grants: [Slots; 12],
) {
  var terminal = Terminal.new(small, 1), bytes = List<u8>()
  for class in PacketClass.all { terminal.enqueue(List.filled(300, u8(1)), class) }
  for frame, slots in grants {
    for sent in terminal.fill_bursts(broadcast(frame, slots)) { bytes.extend(sent.bytes) }
  }

  for slot in 0..grants.sum() { expect (bytes[8 * slot] < 0x80) == (slot % 9 == 8) }
}
