// Two classes of packet, from a terminal's queues to the gateway's reassembler.

import satslots { Network, PacketClass, Reassembler, Report, Scheduler, Terminal }
import ./helpers/networks { small }
import ./helpers/slots { Packet, delivered_from, fill_frame, send_report, with_bit_flipped }

const upload = Packet { class: :ordinary, bytes: List.filled_by(1_000, i => u8(i % 251)) }
const call = Packet { class: :urgent, bytes: List.filled_by(80, i => u8(255 - i)) }

// Returns terminal 3's slots in frames 1 to 3. Its call comes after frame 1, and isn't reported.
fn interrupted_upload() -> List<List<u8>> {
  var scheduler = Scheduler.new(small), terminal = Terminal.new(small, 3)
  expect fill_frame(edit scheduler, edit terminal).is_empty()
  terminal.enqueue(upload.bytes)
  send_report(terminal, edit scheduler)
  first = fill_frame(edit scheduler, edit terminal)

  terminal.enqueue(call.bytes, :urgent)
  second = fill_frame(edit scheduler, edit terminal)
  expect terminal.report() == Report { terminal: 3, frame: 2, backlog: 138, urgent_backlog: 0 }
  send_report(terminal, edit scheduler)
  third = fill_frame(edit scheduler, edit terminal)
  expect (first.size, second.size, third.size) == (8, 8, 3)
  first + second + third
}

test "an urgent packet takes the next slots, and the packet that it interrupts resumes" {
  slots = interrupted_upload()
  expect delivered_from(slots[..9]) == []
  expect delivered_from(slots[..10]) == [call]
  expect delivered_from(slots[..18]) == [call]
  expect delivered_from(slots) == [call, upload]
}

test "a host that doesn't ask for the class gets the packets of both" {
  var reassembler = Reassembler.new(small), delivered = List<List<u8>>()
  reassembler.receive(3, interrupted_upload().join([]), packet => delivered.push(packet))
  expect delivered == [call.bytes, upload.bytes]
}

test "each class has the whole queue limit to itself" {
  var terminal = Terminal.new(small, 3, max_backlog: 1_006)
  terminal.enqueue(upload.bytes)
  expect terminal.enqueue("a") fails :queue_full
  terminal.enqueue(upload.bytes, :urgent)
  expect terminal.enqueue("a", :urgent) fails :queue_full
  expect terminal.backlog() == 1_006 and terminal.backlog(:urgent) == 1_006
}

test "a lost slot costs only the packet that had bytes in it" {
  slots = interrupted_upload()
  for lost in 0..19 {
    survivor = if lost is 8 | 9 { upload } else { call }
    expect delivered_from(slots[..lost] + slots[lost + 1..]) == [survivor]
  }
}

const alert = Packet { ..upload, class: :urgent }
const note = Packet { class: :ordinary, bytes: List.filled(100, u8(9)) }

// Returns terminal 3's slots in frames 1 to 3, and its report for frame 2. Its note is queued along
// with the alert, or else after frame 1.
fn interrupted_alert(is_note_late: Bool) -> (List<List<u8>>, Report?) {
  var scheduler = Scheduler.new(small), terminal = Terminal.new(small, 3)
  expect fill_frame(edit scheduler, edit terminal).is_empty()
  terminal.enqueue(alert.bytes, :urgent)
  if not is_note_late { terminal.enqueue(note.bytes) }
  send_report(terminal, edit scheduler)
  first = fill_frame(edit scheduler, edit terminal)
  if is_note_late {
    terminal.enqueue(note.bytes)
    send_report(terminal, edit scheduler)
  }

  second = fill_frame(edit scheduler, edit terminal)
  report = terminal.report()
  third = fill_frame(edit scheduler, edit terminal)
  expect (first.size, second.size, third.size) == (8, 8, 3)
  (first + second + third, report)
}

// Returns which slots are ordinary, counting from 1.
fn ordinary_among(slots: [List<u8>]) -> List<Int> {
  List.filled_by(slots.size, at => at + 1).filter(number => slots[number - 1][0] < 0x80)
}

test "every ninth slot is ordinary, even in the middle of an urgent packet, which resumes" {
  (slots, report) = interrupted_alert(is_note_late: false)
  expect ordinary_among(slots) == [9, 18]
  expect report == Report { terminal: 3, frame: 2, backlog: 43, urgent_backlog: 76 }
  expect delivered_from(slots[..17]) == []
  expect delivered_from(slots[..18]) == [note]
  expect delivered_from(slots) == [note, alert]
  for lost in 1..=19 {
    survivor = if lost is 9 | 18 { alert } else { note }
    expect delivered_from(slots[..lost - 1] + slots[lost..]) == [survivor]
  }
}

test "urgent slots only count toward the eight while ordinary bytes are waiting" {
  (slots, _) = interrupted_alert(is_note_late: true)
  expect ordinary_among(slots) == [17, 19]
  expect delivered_from(slots) == [alert, note]
}

test "no flipped bit delivers another packet, or one in the wrong class" {
  slots = interrupted_upload()
  for at in 0..19 {
    for bit in 0..8 * 64 {
      delivered = delivered_from(with_bit_flipped(slots, at, bit))
      expect delivered == [call, upload].filter(packet => delivered.has(packet))
    }
  }
}

test "a packet that fits in one slot doesn't change class when the slot's header does" {
  var scheduler = Scheduler.new(small), terminal = Terminal.new(small, 3)
  _ = fill_frame(edit scheduler, edit terminal)
  terminal.enqueue("talofa", each(PacketClass.all))
  send_report(terminal, edit scheduler)
  slots = fill_frame(edit scheduler, edit terminal)
  expect delivered_from(slots).size == 1
  expect delivered_from(with_bit_flipped(slots, 0, 7)) == []
}

// A packet, and the positions of the slots that have its bytes.
data Sent { packet: Packet, slots: List<Int> = [] }

type Payload = Int where 1 <= it <= 24
type Pause = Int where 0 <= it <= 3

// Queues each packet and then fills a few slots, and at the end fills all that are needed. Which
// packets a slot should hold is worked out from the rules in README.md, a byte at a time.
fn send_all(network: Network, steps: [(PacketClass, u8, Pause)]) -> (List<Sent>, List<List<u8>>) {
  var scheduler = Scheduler.new(network), terminal = Terminal.new(network, 3)
  var sent = List<Sent>(), slots = fill_frame(edit scheduler, edit terminal)
  var urgent_bytes = Deque<Int>(), ordinary_bytes = Deque<Int>(), count = 0
  for number, (class, size, pause) in steps {
    packet = Packet { class, bytes: List.filled(1 + size % 30, u8(1 + number)) }
    terminal.enqueue(packet.bytes, class)
    sent.push(Sent { packet })
    for _ in 0..packet.bytes.size + 5 {
      if class is :urgent {
        urgent_bytes.push_back(number)
      } else {
        ordinary_bytes.push_back(number)
      }
    }

    for _ in 0..if number == steps.size - 1 { Int.max_value() } else { pause } {
      is_ordinary = urgent_bytes.is_empty() or count == 8
      count = if is_ordinary { 0 } else { count + Int(not ordinary_bytes.is_empty()) }
      edit waiting = if is_ordinary { ordinary_bytes } else { urgent_bytes }
      if waiting.is_empty() { break }
      for _ in 0..network.payload_bytes() {
        if waiting.pop_front() is some(owner) { sent[owner].slots.push_unique(slots.size) }
      }

      send_report(terminal, edit scheduler)
      slots.append(fill_frame(edit scheduler, edit terminal))
    }
  }

  expect terminal.backlog() == 0 and terminal.backlog(:urgent) == 0
  (sent, slots)
}

// Expects just packets that were sent, each in its class's order, and all that have to survive.
fn expect_delivery(delivered: [Packet], sent: [Sent], has_to_survive: fn(Sent) -> Bool) {
  for class in PacketClass.all {
    expected = sent.filter(
      one => one.packet.class == class and (has_to_survive(one) or delivered.has(one.packet))
    )
    expect delivered.filter(packet => packet.class == class) == expected.map(one => one.packet)
  }
}

test "however the classes are mixed, lost slots cost only the packets that had bytes in them" (
  payload: Payload,
  steps: [(PacketClass, u8, Pause); 6],
  losses: List<u8>,
) {
  network = Network { ..small, slots_per_frame: 1, slot_bytes: 2 + payload }
  (sent, slots) = send_all(network, steps)
  lost = losses.first_items(4).map(at => Int(at) % slots.size)
  heard = List.filled_by(slots.size, at => at).filter(at => not lost.has(at)).map(at => slots[at])
  expect_delivery(
    delivered_from(heard, network),
    sent,
    one => not one.slots.any(at => lost.has(at)),
  )
}

test "a damaged slot costs only its own packets, and one of the other class that's under way" (
  payload: Payload,
  steps: [(PacketClass, u8, Pause); 6],
  position: u8,
) {
  set_time_limit(120s)
  network = Network { ..small, slots_per_frame: 1, slot_bytes: 2 + payload }
  (sent, slots) = send_all(network, steps)
  at = Int(position) % slots.size
  for bit in 0..8 * network.slot_bytes {
    delivered = delivered_from(with_bit_flipped(slots, at, bit), network)
    expect_delivery(
      delivered,
      sent,
      one => not (one.slots[0] <= at <= one.slots[one.slots.size - 1]),
    )
  }
}
