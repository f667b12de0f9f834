// Puts packets back together at the gateway, from the slots that it receives.

// The slots come off the air, so no bytes may make an index or a sum here fail.
must only panic explicitly

import ./framing {
  Flow, PacketClass, SlotHeader, checked_packet, read_record_start, record_goes_on,
}
import ./network { Network, TerminalId, slot_header_size }

pub type Reassembler {
  network: Network,

  // For each terminal and class, the start of a record whose end hasn't come yet.
  unfinished: List<[List<u8>; 2]>,
}
  claim @unfinished.size == @network.terminals

pub type BurstError = unknown_terminal | not_whole_slots

BurstError is Shown {
  fn text(self) -> Text {
    match self {
      :unknown_terminal => "the burst's terminal isn't below Network.terminals"
      :not_whole_slots => "the burst's size isn't a multiple of Network.slot_bytes"
    }
  }
}

pub fn Reassembler.new(network: Network) -> Reassembler {
  Reassembler { network, unfinished: List.filled(network.terminals, [List<u8>(), List<u8>()]) }
}

// Takes a burst, or any of its slots, and calls deliver with each packet that it completes. Pass a
// terminal's slots once each, in order of time, and leave out those that were lost or that the
// modem found damaged. A packet with a lost or damaged part is dropped if its checksum shows that,
// which README.md says more about. Packets of both classes are delivered. A failure changes
// nothing.
pub fn Reassembler.receive(edit self, terminal: TerminalId, slots: [u8], deliver: fn([u8]))
    fails BurstError {
  @receive_with_class(terminal, slots, (packet, _) => deliver(packet))
}

// Does the same as `receive`, and also tells deliver each packet's class.
pub fn Reassembler.receive_with_class(
  edit self,
  terminal: TerminalId,
  slots: [u8],
  deliver: fn([u8], PacketClass),
) fails BurstError {
  if terminal >= @network.terminals { fail :unknown_terminal }
  if slots.size % @network.slot_bytes != 0 { fail :not_whole_slots }

  edit unfinished = @unfinished[terminal]
  for start in 0..=slots.size - @network.slot_bytes by @network.slot_bytes {
    slot = slots[start..start + @network.slot_bytes]
    header = SlotHeader.decode(slot.load_be16(0))
    read_payload(
      slot[slot_header_size..],
      header,
      edit unfinished[Int(header.class)],
      Flow { terminal, class: header.class },
      @network.max_packet_bytes,
      packet => deliver(packet, header.class),
    )
  }
}

fn read_payload(
  payload: [u8],
  header: SlotHeader,
  edit unfinished: List<u8>,
  flow: Flow,
  max_packet_bytes: u32,
  deliver: fn([u8]),
) {
  ends_here = header.continued != record_goes_on
  continued = if ends_here { header.continued } else { payload.size }
  if continued > payload.size {
    unfinished.clear()
    return
  }

  // With nothing unfinished, the continued bytes belong to a record whose start was lost.
  if not unfinished.is_empty() {
    unfinished.extend(payload[..continued])
    is_over = finish_record(unfinished, ends_here, flow, max_packet_bytes, deliver)
    if is_over or ends_here { unfinished.clear() }
  }

  unfinished.extend(read_records(payload[continued..], flow, max_packet_bytes, deliver))
}

// Delivers the record if it's exactly these bytes. Returns false if it still lacks some.
//
// If slots were lost, the newest bytes are from the middle of another packet. That may hold
// anything, so this record has to end just where the slot's header says that one does, and
// whatever lies beyond its end is never read as a record.
fn finish_record(
  bytes: [u8],
  ends_here: Bool,
  flow: Flow,
  max_packet_bytes: u32,
  deliver: fn([u8]),
) -> Bool {
  match read_record_start(bytes, max_packet_bytes) {
    :cut_short => false
    :impossible => true
    :found(extent) => {
      if ends_here and extent.record_size() == bytes.size {
        if checked_packet(bytes, extent, flow) is some(packet) { deliver(packet) }
      }

      extent.record_size() <= bytes.size
    }
  }
}

// Delivers the whole records at the start of the bytes, without copying them. Returns the start of
// a record that's cut off by the end, if there is one.
fn read_records(bytes: [u8], flow: Flow, max_packet_bytes: u32, deliver: fn([u8])) -> [u8] {
  var rest = bytes
  while not rest.is_empty() {
    decreases rest.size

    match read_record_start(rest, max_packet_bytes) {
      :cut_short => break

      // Padding ends up here too, since it reads as a size of zero.
      :impossible => return rest[..0]
      :found(extent) => {
        if extent.record_size() > rest.size { break }

        // It may be the size that's damaged, and then it doesn't lead to the next record.
        packet = checked_packet(rest, extent, flow) else return rest[..0]
        deliver(packet)
        rest = rest[extent.record_size()..]
      }
    }
  }

  rest
}
