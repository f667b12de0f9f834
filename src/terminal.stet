// A terminal's side: it queues packets, reports its backlog, and fills the bursts that it's
// granted.

import ./framing { framed_size, put_record, read_record_start, record_goes_on }
import ./network { Frame, Network, TerminalId }
import ./plan { Burst, Plan, PlanError }
import ./report { Report }

pub type Terminal {
  network: Network,
  id: TerminalId,
  max_backlog: u32,

  // The frame of the newest plan that was used.
  frame: Frame? = none,

  // The packets as records. Those before `sent` have gone, and the first that hasn't begun is at
  // next_record.
  stream: List<u8> = [],
  sent: Size = 0,
  next_record: Size = 0,
}

// `bytes` has Network.slot_bytes for each of the burst's slots.
pub data Transmission { frame: Frame, burst: Burst, bytes: List<u8> }

pub type QueueError = empty_packet | packet_too_large | queue_full

QueueError is Shown {
  fn text(self) -> Text {
    match self {
      :empty_packet => "the packet is empty"
      :packet_too_large => "the packet is larger than Network.max_packet_bytes"
      :queue_full => "the packet would take the backlog over the terminal's max_backlog"
    }
  }
}

// The slots of a plan that comes twice, or late, have passed. They belong to others by now.
pub data StalePlan { frame: Frame, newest_frame: Frame }

StalePlan is Shown {
  fn text(self) -> Text {
    "the plan is for frame {@frame}, but frame {@newest_frame} was already used"
  }
}

// By default, the backlog may grow to the most that a report can state.
pub fn Terminal.new(network: Network, id: TerminalId, max_backlog: u32 = 0xffff_ffff) -> Terminal {
  require id < network.terminals

  Terminal { network, id, max_backlog }
}

// Returns how many bytes are waiting, counting each packet's size and checksum.
pub fn Terminal.backlog(self) -> u32 { u32(@stream.size - @sent) }

// A failure changes nothing.
pub fn Terminal.enqueue(edit self, packet: [u8]) fails QueueError {
  // On the air, an empty packet would look like the padding at the end of a slot.
  if packet.is_empty() { fail :empty_packet }
  if packet.size > @network.max_packet_bytes { fail :packet_too_large }
  if framed_size(packet.size) + @backlog() > @max_backlog { fail :queue_full }

  put_record(edit @stream, @id, packet)
}

// Returns none until a plan has been heard, since a report has to say which plans it allows for.
pub fn Terminal.report(self) -> Report? {
  Report { terminal: @id, frame: try @frame, backlog: @backlog() }
}

// Reads a broadcast plan, and returns this terminal's bursts in order of time, filled from its
// queue. Call it with every plan, as late before the frame as you can. A failure changes nothing.
pub fn Terminal.fill_bursts(edit self, broadcast: [u8]) -> List<Transmission>
    fails PlanError | StalePlan {
  plan = Plan.decode(@network, broadcast)
  if @frame is some(newest_frame) and plan.frame <= newest_frame {
    fail StalePlan { frame: plan.frame, newest_frame }
  }

  @frame = plan.frame
  var transmissions = List<Transmission>()
  for burst in plan.bursts_of(@id) {
    var bytes = List<u8>()
    bytes.reserve(burst.slots * @network.slot_bytes)
    for _ in 0..burst.slots { @fill_slot(edit bytes) }
    transmissions.push(Transmission { frame: plan.frame, burst, bytes })
  }

  @forget_sent()
  transmissions
}

fn Terminal.fill_slot(edit self, edit bytes: List<u8>) {
  room = @network.payload_bytes()
  size = min(Int(@backlog()), room)
  continued = @next_record - @sent
  bytes.put_be16(if continued > room { record_goes_on } else { u16(continued) })
  bytes.extend(@stream[@sent..@sent + size])
  bytes.grow_by(room - size, 0)

  @sent += size
  while @next_record < @sent {
    :found(extent) = read_record_start(@stream[@next_record..], @network.max_packet_bytes) else {
      panic("the stream holds only whole records")
    }

    @next_record += extent.record_size()
  }
}

// Waits until half of the stream has gone, so that it moves no more bytes than were sent.
fn Terminal.forget_sent(edit self) {
  if @sent < @backlog() { return }
  @stream.remove_range(0, @sent)
  @next_record -= @sent
  @sent = 0
}
