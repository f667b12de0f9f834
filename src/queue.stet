// The packets that are waiting at a terminal, as a stream of records that's cut into slots.

import ./framing { framed_size, put_record, read_record_start, record_goes_on, record_of }
import ./network { Network, TerminalId }

// The bytes before `sent` have gone, and the first record that hasn't begun is at next_record.
internal type Queue { pub readonly stream: List<u8>, sent: Size, next_record: Size }
  claim @sent <= @stream.size and @stream.size - @sent <= 0xffff_ffff

// The bytes that haven't been sent yet.
internal spec fn Queue.waiting(self) -> [u8] { @stream[@sent..] }

internal fn Queue.new() -> Queue {
  claim result.waiting().size == 0

  Queue { stream: [], sent: 0, next_record: 0 }
}

internal fn Queue.backlog(self) -> u32 {
  claim never panics
  claim result == @waiting().size

  u32(@stream.size - @sent)
}

internal fn Queue.push(edit self, terminal: TerminalId, packet: [u8]) {
  proved require @backlog() + framed_size(packet.size) <= 0xffff_ffff
  claim @waiting() == (old self).waiting() + record_of(terminal, packet)
  claim @backlog() == (old self).backlog() + framed_size(packet.size)

  put_record(edit @stream, terminal, packet)
}

// Adds one slot to `bytes`.
internal fn Queue.fill_slot(edit self, edit bytes: List<u8>, network: Network) {
  spec carried = min((old self).waiting().size, network.slot_bytes - 2)

  claim @waiting() == (old self).waiting()[carried..]
  claim bytes.size == old bytes.size + network.slot_bytes

  // After its header, the slot has the very bytes that leave the backlog.
  claim appears_at(bytes, (old self).waiting()[..carried], old bytes.size + 2)

  room = network.payload_bytes()
  size = min(Int(@backlog()), room)
  continued = @next_record - @sent
  bytes.put_be16(if continued > room { record_goes_on } else { u16(continued) })
  bytes.extend(@stream[@sent..@sent + size])
  bytes.grow_by(room - size, 0)

  @sent += size
  while @next_record < @sent {
    :found(extent) = read_record_start(@stream[@next_record..], network.max_packet_bytes) else {
      panic("the stream holds only whole records")
    }

    @next_record += extent.record_size()
  }
}

// Waits until half of the stream has gone, so that it moves no more bytes than were sent.
internal fn Queue.forget_sent(edit self) {
  claim @waiting() == (old self).waiting()

  if @sent < @backlog() { return }
  @stream.remove_range(0, @sent)
  @next_record -= @sent
  @sent = 0
}
