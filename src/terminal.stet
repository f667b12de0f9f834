// A terminal's side: it queues packets, reports its backlogs, and fills the bursts that it's
// granted, with urgent bytes first.

import ./framing { Flow, PacketClass, framed_size, record_of }
import ./network { Frame, Network, SlotCount, TerminalId }
import ./plan { Burst, Plan, PlanError, slots_in, slots_of }
import ./queue { Queue }
import ./report { Report }

pub type Terminal {
  network: Network,
  id: TerminalId,
  max_backlog: u32,

  // The frame of the newest plan that was used.
  frame: Frame? = none,
  ordinary: Queue = Queue.new(),
  urgent: Queue = Queue.new(),
}
  claim @ordinary.waiting().size <= @max_backlog and @urgent.waiting().size <= @max_backlog

// The bytes of a class that haven't been sent yet.
spec fn Terminal.waiting(self, class: PacketClass) -> [u8] {
  if class is :urgent { @urgent.waiting() } else { @ordinary.waiting() }
}

// Whether it's `earlier` after this many slots. Each takes exactly its payload off the front of one
// backlog, while there is any, and the ordinary one has only the slots that the urgent one leaves.
spec fn Terminal.has_sent(self, slots: Int, earlier: Terminal) -> Bool {
  payload = @network.slot_bytes - 2
  ordinary_slots = slots - earlier.waiting(:urgent).size.ceil_div(payload)
  @waiting(:urgent) == without_first(earlier.waiting(:urgent), slots * payload)
    and @waiting(:ordinary) == without_first(earlier.waiting(:ordinary), ordinary_slots * payload)
}

// Whether a class has filled at least this many slots since `earlier`, or has nothing left.
spec fn Terminal.has_served(self, class: PacketClass, slots: Int, earlier: Terminal) -> Bool {
  @waiting(class).size <= max(earlier.waiting(class).size - slots * (@network.slot_bytes - 2), 0)
}

// Whether nothing has changed but the queues and the frame.
spec fn Terminal.is_set_up_as(self, other: Terminal) -> Bool {
  @network == other.network and @id == other.id and @max_backlog == other.max_backlog
}

// `bytes` has Network.slot_bytes for each of the burst's slots.
pub data Transmission { frame: Frame, burst: Burst, bytes: List<u8> }

pub type QueueError = empty_packet | packet_too_large | queue_full

QueueError is Shown {
  fn text(self) -> Text {
    match self {
      :empty_packet => "the packet is empty"
      :packet_too_large => "the packet is larger than Network.max_packet_bytes"
      :queue_full => "the packet would take its class's backlog over the terminal's max_backlog"
    }
  }
}

// The slots of a plan that comes twice, or late, have passed. They belong to others by now.
pub data StalePlan { frame: Frame, newest_frame: Frame }

StalePlan is Shown {
  fn text(self) -> Text {
    "the plan is for frame {@frame}, but frame {@newest_frame} was already used"
  }
}

// Each class has the whole of max_backlog to itself. By default, that's the most that a report can
// state.
pub fn Terminal.new(network: Network, id: TerminalId, max_backlog: u32 = 0xffff_ffff) -> Terminal {
  require id < network.terminals
  claim result.network == network and result.id == id and result.max_backlog == max_backlog
  claim result.waiting(:ordinary).size == 0 and result.waiting(:urgent).size == 0
  claim result.frame is none

  Terminal { network, id, max_backlog }
}

// Returns how many bytes of a class are waiting, counting each packet's size and checksum.
pub fn Terminal.backlog(self, class: PacketClass = :ordinary) -> u32 {
  claim never panics
  claim result == @waiting(class).size

  if class is :urgent { @urgent.backlog() } else { @ordinary.backlog() }
}

// Queues a packet behind the others of its class. A failure changes nothing.
pub fn Terminal.enqueue(edit self, packet: [u8], class: PacketClass = :ordinary) fails QueueError {
  claim succeeds
    == (0 < packet.size <= @network.max_packet_bytes
      and (old self).backlog(class) + framed_size(packet.size) <= @max_backlog)
  claim if succeeds {
    @waiting(class) == (old self).waiting(class) + record_of(Flow { terminal: @id, class }, packet)
  }

  claim if succeeds {
    @backlog(class) == (old self).backlog(class) + framed_size(packet.size)
  }

  claim every other: PacketClass {
    other == class or @waiting(other) == (old self).waiting(other)
  }

  claim if fails { identical(self, old self) }
  claim @is_set_up_as(old self) and @frame == old @frame

  // On the air, an empty packet would look like the padding at the end of a slot.
  if packet.is_empty() { fail :empty_packet }
  if packet.size > @network.max_packet_bytes { fail :packet_too_large }
  if framed_size(packet.size) + @backlog(class) > @max_backlog { fail :queue_full }

  edit queue = if class is :urgent { @urgent } else { @ordinary }
  queue.push(Flow { terminal: @id, class }, packet)
}

// Returns none until a plan has been heard, since a report has to say which plans it allows for.
pub fn Terminal.report(self) -> Report? {
  claim (result is none) == (@frame is none)
  claim if result is some(report) {
    report.terminal == @id
      and report.frame == @frame
      and report.backlog == @waiting(:ordinary).size
      and report.urgent_backlog == @waiting(:urgent).size
  }

  Report {
    terminal: @id,
    frame: try @frame,
    backlog: @backlog(:ordinary),
    urgent_backlog: @backlog(:urgent),
  }
}

// Reads a broadcast plan, and returns this terminal's bursts in order of time, filled from its
// queues. Call it with every plan, as late before the frame as you can. A failure changes nothing.
pub fn Terminal.fill_bursts(edit self, broadcast: [u8]) -> List<Transmission>
    fails PlanError | StalePlan {
  // It acts on every plan that decodes and is newer than the last, and on nothing else.
  claim succeeds
    == (Plan.decode(@network, broadcast) returns heard and (old @frame else -1) < heard.frame)
  claim if fails { identical(self, old self) }
  claim @is_set_up_as(old self)

  // It transmits in just its own bursts, and its next report names this frame.
  claim if succeeds and Plan.decode(@network, broadcast) returns heard {
    @frame == heard.frame
      and result.map(each => each.burst) == heard.bursts_of(@id)
      and every each in result {
        each.frame == heard.frame and each.bytes.size == each.burst.slots * @network.slot_bytes
      }
  }

  claim if succeeds and Plan.decode(@network, broadcast) returns heard {
    @has_sent(slots_of(heard.bursts, @id), old self)
  }

  // Neither class shuts the other out. One that's left waiting has had its share of these slots,
  // rounded down: a ninth if it's ordinary, and eight ninths if it's urgent.
  claim if succeeds and Plan.decode(@network, broadcast) returns heard {
    slots = slots_of(heard.bursts, @id)
    @has_served(:ordinary, slots / 9, old self) and @has_served(:urgent, 8 * slots / 9, old self)
  }

  // No ordinary byte leaves while an urgent one is left waiting.
  claim @waiting(:urgent).size == 0 or @waiting(:ordinary) == (old self).waiting(:ordinary)

  plan = Plan.decode(@network, broadcast)
  if @frame is some(newest_frame) and plan.frame <= newest_frame {
    fail StalePlan { frame: plan.frame, newest_frame }
  }

  @frame = plan.frame
  var transmissions = List<Transmission>()
  bursts = plan.bursts_of(@id)
  for at, burst in bursts {
    invariant @has_sent(slots_in(bursts[..at]), old self)
    invariant transmissions.map(each => each.burst) == bursts[..at]

    spec earlier = self
    transmissions.push(Transmission { frame: plan.frame, burst, bytes: @fill_slots(burst.slots) })
    proof slots_add_up(old self, earlier, self, slots_in(bursts[..at]), burst.slots)
  }

  @ordinary.forget_sent()
  @urgent.forget_sent()
  transmissions
}

spec fn without_first(bytes: [u8], count: Int) -> [u8] { bytes[count.clamp(0, bytes.size)..] }

proof fn slots_add_up(
  first: Terminal,
  second: Terminal,
  third: Terminal,
  some_slots: Int,
  more: Int,
) {
  require second.is_set_up_as(first) and third.is_set_up_as(first) and some_slots >= 0 and more >= 0
  require second.has_sent(some_slots, first) and third.has_sent(more, second)
  claim third.has_sent(some_slots + more, first)

  spec payload = first.network.slot_bytes - 2
  spec urgent_slots = first.waiting(:urgent).size.ceil_div(payload)
  prove second.waiting(:urgent).size.ceil_div(payload) == max(urgent_slots - some_slots, 0)
}

fn Terminal.fill_slots(edit self, slots: SlotCount) -> List<u8> {
  claim @is_set_up_as(old self) and @frame == old @frame
  claim result.size == slots * @network.slot_bytes
  claim @has_sent(slots, old self)

  var bytes = List<u8>()
  bytes.reserve(slots * @network.slot_bytes)
  for filled in 0..slots {
    invariant bytes.size == filled * @network.slot_bytes

    @fill_slot(edit bytes)
  }

  bytes
}

fn Terminal.fill_slot(edit self, edit bytes: List<u8>) {
  spec class = if (old self).backlog(:urgent) > 0 { PacketClass.urgent } else { :ordinary }
  spec carried = min((old self).waiting(class).size, (old @network).slot_bytes - 2)

  claim @is_set_up_as(old self) and @frame == old @frame
  claim @has_sent(1, old self) and bytes.size == old bytes.size + @network.slot_bytes

  // If any urgent bytes are waiting, the slot says that it's urgent, and those are what it carries.
  claim (bytes[old bytes.size] >= 0x80) == (class is :urgent)
  claim appears_at(bytes, (old self).waiting(class)[..carried], old bytes.size + 2)

  if @urgent.backlog() > 0 {
    @urgent.fill_slot(edit bytes, :urgent, @network)
  } else {
    @ordinary.fill_slot(edit bytes, :ordinary, @network)
  }
}
