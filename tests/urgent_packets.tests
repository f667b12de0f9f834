// Two classes of packet, from a terminal's queues to the gateway's reassembler.

import satslots { Network, PacketClass, Reassembler, Report, Scheduler, Terminal }

// A slot carries 62 bytes.
const small = Network {
  carriers: 1,
  slots_per_frame: 8,
  slot_bytes: 64,
  terminals: 8,
  max_plan_bytes: 48,
}

data Packet { class: PacketClass, bytes: List<u8> }

const upload = Packet { class: :ordinary, bytes: List.filled_by(1_000, i => u8(i % 251)) }
const call = Packet { class: :urgent, bytes: List.filled_by(80, i => u8(255 - i)) }

// Plans a frame, and returns the slots that the terminal fills in it.
fn next_slots(
  edit scheduler: Scheduler,
  edit terminal: Terminal,
  network: Network = small,
) -> List<List<u8>> {
  bytes = terminal.fill_bursts(scheduler.next_plan().encode()).flat_map(sent => sent.bytes)
  bytes.chunks(network.slot_bytes).map(slot => copy slot)
}

fn send_report(terminal: Terminal, edit scheduler: Scheduler) {
  report = terminal.report() else panic("it has used a plan")
  scheduler.receive(Report.decode(report.encode()))
}

fn delivered_from(slots: [List<u8>], network: Network = small) -> List<Packet> {
  var reassembler = Reassembler.new(network), delivered = List<Packet>()
  for slot in slots {
    reassembler.receive_with_class(3, slot, (bytes, class) => delivered.push(Packet {
      class,
      bytes,
    }))
  }

  delivered
}

// Returns terminal 3's slots in frames 1 to 3. Its call comes after frame 1, and isn't reported.
fn interrupted_upload() -> List<List<u8>> {
  var scheduler = Scheduler.new(small), terminal = Terminal.new(small, 3)
  expect next_slots(edit scheduler, edit terminal).is_empty()
  terminal.enqueue(upload.bytes)
  send_report(terminal, edit scheduler)
  first = next_slots(edit scheduler, edit terminal)

  terminal.enqueue(call.bytes, :urgent)
  second = next_slots(edit scheduler, edit terminal)
  expect terminal.report() == Report { terminal: 3, frame: 2, backlog: 138, urgent_backlog: 0 }
  send_report(terminal, edit scheduler)
  third = next_slots(edit scheduler, edit terminal)
  expect (first.size, second.size, third.size) == (8, 8, 3)
  first + second + third
}

test "an urgent packet takes the next slots, and the packet that it interrupts resumes" {
  slots = interrupted_upload()
  expect delivered_from(slots[..9]) == []
  expect delivered_from(slots[..10]) == [call]
  expect delivered_from(slots[..18]) == [call]
  expect delivered_from(slots) == [call, upload]
}

test "a host that doesn't ask for the class gets the packets of both" {
  var reassembler = Reassembler.new(small), delivered = List<List<u8>>()
  reassembler.receive(3, interrupted_upload().join([]), packet => delivered.push(packet))
  expect delivered == [call.bytes, upload.bytes]
}

test "each class has the whole queue limit to itself" {
  var terminal = Terminal.new(small, 3, max_backlog: 1_006)
  terminal.enqueue(upload.bytes)
  expect terminal.enqueue("a") fails :queue_full
  terminal.enqueue(upload.bytes, :urgent)
  expect terminal.enqueue("a", :urgent) fails :queue_full
  expect terminal.backlog() == 1_006 and terminal.backlog(:urgent) == 1_006
}
