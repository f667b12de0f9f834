// A terminal's side: it queues packets, reports its backlog, and fills the bursts that it's
// granted.

import ./framing { framed_size, record_of }
import ./network { Frame, Network, SlotCount, TerminalId }
import ./plan { Burst, Plan, PlanError, slots_in, slots_of }
import ./queue { Queue }
import ./report { Report }

pub type Terminal {
  network: Network,
  id: TerminalId,
  max_backlog: u32,

  // The frame of the newest plan that was used.
  frame: Frame? = none,
  queue: Queue = Queue.new(),
}
  claim @queue.waiting().size <= @max_backlog

// The bytes that haven't been sent yet.
spec fn Terminal.waiting(self) -> [u8] { @queue.waiting() }

// Whether nothing has changed but the queue and the frame.
spec fn Terminal.is_set_up_as(self, other: Terminal) -> Bool {
  @network == other.network and @id == other.id and @max_backlog == other.max_backlog
}

// `bytes` has Network.slot_bytes for each of the burst's slots.
pub data Transmission { frame: Frame, burst: Burst, bytes: List<u8> }

pub type QueueError = empty_packet | packet_too_large | queue_full

QueueError is Shown {
  fn text(self) -> Text {
    match self {
      :empty_packet => "the packet is empty"
      :packet_too_large => "the packet is larger than Network.max_packet_bytes"
      :queue_full => "the packet would take the backlog over the terminal's max_backlog"
    }
  }
}

// The slots of a plan that comes twice, or late, have passed. They belong to others by now.
pub data StalePlan { frame: Frame, newest_frame: Frame }

StalePlan is Shown {
  fn text(self) -> Text {
    "the plan is for frame {@frame}, but frame {@newest_frame} was already used"
  }
}

// By default, the backlog may grow to the most that a report can state.
pub fn Terminal.new(network: Network, id: TerminalId, max_backlog: u32 = 0xffff_ffff) -> Terminal {
  require id < network.terminals
  claim result.network == network and result.id == id and result.max_backlog == max_backlog
  claim result.waiting().size == 0 and result.frame is none

  Terminal { network, id, max_backlog }
}

// Returns how many bytes are waiting, counting each packet's size and checksum.
pub fn Terminal.backlog(self) -> u32 {
  claim never panics
  claim result == @waiting().size

  @queue.backlog()
}

// A failure changes nothing.
pub fn Terminal.enqueue(edit self, packet: [u8]) fails QueueError {
  claim succeeds
    == (0 < packet.size <= @network.max_packet_bytes
      and (old self).backlog() + framed_size(packet.size) <= @max_backlog)
  claim if succeeds { @waiting() == (old self).waiting() + record_of(@id, packet) }
  claim if succeeds {
    @backlog() == (old self).backlog() + framed_size(packet.size)
  }

  claim if fails { identical(self, old self) }
  claim @is_set_up_as(old self) and @frame == old @frame

  // On the air, an empty packet would look like the padding at the end of a slot.
  if packet.is_empty() { fail :empty_packet }
  if packet.size > @network.max_packet_bytes { fail :packet_too_large }
  if framed_size(packet.size) + @backlog() > @max_backlog { fail :queue_full }

  @queue.push(@id, packet)
}

// Returns none until a plan has been heard, since a report has to say which plans it allows for.
pub fn Terminal.report(self) -> Report? {
  claim (result is none) == (@frame is none)
  claim if result is some(report) {
    report.terminal == @id and report.frame == @frame and report.backlog == @waiting().size
  }

  Report { terminal: @id, frame: try @frame, backlog: @backlog() }
}

// Reads a broadcast plan, and returns this terminal's bursts in order of time, filled from its
// queue. Call it with every plan, as late before the frame as you can. A failure changes nothing.
pub fn Terminal.fill_bursts(edit self, broadcast: [u8]) -> List<Transmission>
    fails PlanError | StalePlan {
  // It acts on every plan that decodes and is newer than the last, and on nothing else.
  claim succeeds
    == (Plan.decode(@network, broadcast) returns heard and (old @frame else -1) < heard.frame)
  claim if fails { identical(self, old self) }
  claim @is_set_up_as(old self)

  // It transmits in just its own bursts, and its next report names this frame.
  claim if succeeds and Plan.decode(@network, broadcast) returns heard {
    @frame == heard.frame
      and result.map(each => each.burst) == heard.bursts_of(@id)
      and every each in result {
        each.frame == heard.frame and each.bytes.size == each.burst.slots * @network.slot_bytes
      }
  }

  // Each granted slot takes exactly its payload off the front of the backlog, while there is any.
  claim if succeeds and Plan.decode(@network, broadcast) returns heard {
    @waiting() == without_first(
      (old self).waiting(),
      slots_of(heard.bursts, @id) * (@network.slot_bytes - 2),
    )
  }

  plan = Plan.decode(@network, broadcast)
  if @frame is some(newest_frame) and plan.frame <= newest_frame {
    fail StalePlan { frame: plan.frame, newest_frame }
  }

  @frame = plan.frame
  var transmissions = List<Transmission>()
  bursts = plan.bursts_of(@id)
  for at, burst in bursts {
    invariant @waiting()
      == without_first((old self).waiting(), slots_in(bursts[..at]) * (@network.slot_bytes - 2))
    invariant transmissions.map(each => each.burst) == bursts[..at]

    transmissions.push(Transmission { frame: plan.frame, burst, bytes: @fill_slots(burst.slots) })
  }

  @queue.forget_sent()
  transmissions
}

spec fn without_first(bytes: [u8], count: Int) -> [u8] { bytes[count.clamp(0, bytes.size)..] }

fn Terminal.fill_slots(edit self, slots: SlotCount) -> List<u8> {
  claim @is_set_up_as(old self) and @frame == old @frame
  claim result.size == slots * @network.slot_bytes
  claim @waiting() == without_first((old self).waiting(), slots * (@network.slot_bytes - 2))

  var bytes = List<u8>()
  bytes.reserve(slots * @network.slot_bytes)
  for filled in 0..slots {
    invariant bytes.size == filled * @network.slot_bytes

    @queue.fill_slot(edit bytes, @network)
  }

  bytes
}
