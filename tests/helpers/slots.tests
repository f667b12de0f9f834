// Takes the slots that a terminal fills, damages them, and reads packets back out of them.

import satslots { Network, PacketClass, Reassembler, Report, Scheduler, Terminal, TerminalId }
import ./networks { small }

pub data Packet { class: PacketClass, bytes: List<u8> }

pub fn ordinary(bytes: [u8]) -> Packet { Packet { class: :ordinary, bytes } }

// Plans a frame, and returns the slots that the terminal fills in it.
pub fn fill_frame(edit scheduler: Scheduler, edit terminal: Terminal) -> List<List<u8>> {
  plan = scheduler.next_plan()
  bytes = terminal.fill_bursts(plan.encode()).flat_map(sent => sent.bytes)
  bytes.chunks(plan.network.slot_bytes).map(slot => copy slot)
}

pub fn send_report(terminal: Terminal, edit scheduler: Scheduler) {
  report = terminal.report() else panic("it has used a plan")
  scheduler.receive(Report.decode(report.encode()))
}

// Returns the slots in which a terminal sends these packets.
pub fn slots_for(
  packets: [Packet],
  network: Network = small,
  id: TerminalId = 3,
) -> List<List<u8>> {
  var scheduler = Scheduler.new(network), terminal = Terminal.new(network, id)
  var slots = List<List<u8>>()
  for packet in packets { terminal.enqueue(packet.bytes, packet.class) }
  while PacketClass.all.any(class => terminal.backlog(class) > 0) {
    slots.append(fill_frame(edit scheduler, edit terminal))
    send_report(terminal, edit scheduler)
  }

  slots
}

// Returns what a new reassembler delivers, which has to be the same whether it's given the slots
// one at a time or all at once.
pub fn delivered_from(
  slots: [List<u8>],
  network: Network = small,
  id: TerminalId = 3,
) -> List<Packet> {
  var reassembler = Reassembler.new(network), delivered = List<Packet>()
  for slot in slots {
    reassembler.receive_with_class(id, slot, (bytes, class) => {
      delivered.push(Packet { class, bytes })
    })
  }

  var another = Reassembler.new(network), all_at_once = List<List<u8>>()
  another.receive(id, slots.join([]), bytes => all_at_once.push(bytes))
  expect all_at_once == delivered.map(packet => packet.bytes)
  delivered
}

pub fn with_bit_flipped(slots: [List<u8>], at: Size, bit: Size) -> List<List<u8>> {
  var damaged = copy slots
  damaged[at][bit / 8] ^= u8(1) << (bit % 8)
  damaged
}
