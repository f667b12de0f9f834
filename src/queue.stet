// One class of a terminal's waiting packets, as a stream of records that's cut into slots.

import ./framing {
  Flow, PacketClass, SlotHeader, framed_size, put_record, read_record_start, record_goes_on,
  record_of,
}
import ./network { Network }

// The bytes before `sent` have gone, and the first record that hasn't begun is at next_record.
internal type Queue { pub readonly stream: List<u8>, sent: Size, next_record: Size }
  claim @sent <= @stream.size and @stream.size - @sent <= 0xffff_ffff

// The bytes that haven't been sent yet.
internal spec fn Queue.waiting(self) -> [u8] { @stream[@sent..] }

internal fn Queue.new() -> Queue {
  claim result.waiting().size == 0

  Queue { stream: [], sent: 0, next_record: 0 }
}

internal fn Queue.backlog(self) -> u32 {
  claim never panics
  claim result == @waiting().size

  u32(@stream.size - @sent)
}

internal fn Queue.push(edit self, flow: Flow, packet: [u8]) {
  proved require @backlog() + framed_size(packet.size) <= 0xffff_ffff
  claim @waiting() == (old self).waiting() + record_of(flow, packet)
  claim @backlog() == (old self).backlog() + framed_size(packet.size)

  put_record(edit @stream, flow, packet)
}

// Adds one slot to `bytes`.
internal fn Queue.fill_slot(edit self, edit bytes: List<u8>, class: PacketClass, network: Network) {
  spec carried = min((old self).waiting().size, network.slot_payload())

  claim @waiting() == (old self).waiting()[carried..]
  claim bytes.size == old bytes.size + network.slot_bytes

  // The header names the class, and then the slot has the very bytes that leave the backlog.
  claim (bytes[old bytes.size] >= 0x80) == (class is :urgent)
  claim appears_at(bytes, (old self).waiting()[..carried], old bytes.size + 2)

  room = network.payload_bytes()
  size = min(Int(@backlog()), room)
  unfinished = @next_record - @sent
  continued = if unfinished > room { record_goes_on } else { unfinished }
  bytes.put_be16(SlotHeader { class, continued }.encode())
  bytes.extend(@stream[@sent..@sent + size])
  bytes.grow_by(room - size, 0)

  @sent += size
  while @next_record < @sent {
    :found(extent) = read_record_start(@stream[@next_record..], network.max_packet_bytes) else {
      panic("the stream holds only whole records")
    }

    @next_record += extent.record_size()
  }
}

// Waits until half of the stream has gone, so that it moves no more bytes than were sent.
internal fn Queue.forget_sent(edit self) {
  claim @waiting() == (old self).waiting()

  if @sent < @backlog() { return }
  @stream.remove_range(0, @sent)
  @next_record -= @sent
  @sent = 0
}
