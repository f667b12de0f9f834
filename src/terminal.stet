// A terminal's side: it queues packets, reports its backlogs, and fills the bursts that it's
// granted. Urgent bytes go first, except that every ninth slot is ordinary while both are waiting.

part proofs/slots

import ./framing { Flow, PacketClass, framed_size, record_of }
import ./network { Frame, Network, SlotCount, TerminalId }
import ./plan { Burst, Plan, PlanError, slots_in, slots_of }
import ./queue { Queue }
import ./report { Report }

// Without a limit, a steady call would take every slot that was granted for the packets behind it.
const max_urgent_run = 8

type UrgentRun = Int where 0 <= it <= max_urgent_run

pub type Terminal {
  network: Network,
  id: TerminalId,
  max_backlog: u32,

  // The frame of the newest plan that was used.
  frame: Frame? = none,
  ordinary: Queue = Queue.new(),
  urgent: Queue = Queue.new(),

  // The urgent slots that ordinary bytes have waited through since the last ordinary slot.
  urgent_run: UrgentRun = 0,
}
  claim @ordinary.waiting().size <= @max_backlog and @urgent.waiting().size <= @max_backlog
  claim @urgent_run == 0 or @ordinary.waiting().size > 0

// The bytes of a class that haven't been sent yet.
spec fn Terminal.waiting(self, class: PacketClass) -> [u8] {
  if class is :urgent { @urgent.waiting() } else { @ordinary.waiting() }
}

spec fn Terminal.slots_needed(self, class: PacketClass) -> Int {
  @waiting(class).size.ceil_div(@network.slot_payload())
}

// How many of the next few slots are ordinary: every ninth, counting from the start of the urgent
// run, for as long as they're needed, and all that the urgent bytes don't need.
spec fn Terminal.ordinary_among(self, slots: Int) -> Int {
  max(min((@urgent_run + slots) / 9, @slots_needed(:ordinary)), slots - @slots_needed(:urgent))
}

// Whether it's `earlier` after this many slots. Each takes exactly its payload off the front of one
// backlog, while there is any.
spec fn Terminal.has_sent(self, slots: Int, earlier: Terminal) -> Bool {
  payload = @network.slot_payload()
  ordinary_slots = earlier.ordinary_among(slots)
  run = max(earlier.urgent_run + slots - 9 * ordinary_slots, 0)
  @waiting(:urgent) == without_first(earlier.waiting(:urgent), (slots - ordinary_slots) * payload)
    and @waiting(:ordinary) == without_first(earlier.waiting(:ordinary), ordinary_slots * payload)
    and @urgent_run == if @waiting(:ordinary).size > 0 { run } else { 0 }
}

// Whether a class has filled at least this many slots since `earlier`, or has nothing left.
spec fn Terminal.has_served(self, class: PacketClass, slots: Int, earlier: Terminal) -> Bool {
  @waiting(class).size <= max(earlier.waiting(class).size - slots * @network.slot_payload(), 0)
}

// Whether nothing has changed but the queues, the urgent run and the frame.
spec fn Terminal.is_set_up_as(self, other: Terminal) -> Bool {
  @network == other.network and @id == other.id and @max_backlog == other.max_backlog
}

// `bytes` has Network.slot_bytes for each of the burst's slots.
pub data Transmission { frame: Frame, burst: Burst, bytes: List<u8> }

pub type QueueError = empty_packet | packet_too_large | queue_full

QueueError is Shown {
  fn text(self) -> Text {
    match self {
      :empty_packet => "the packet is empty"
      :packet_too_large => "the packet is larger than Network.max_packet_bytes"
      :queue_full => "the packet would take its class's backlog over the terminal's max_backlog"
    }
  }
}

// The slots of a plan that comes twice, or late, have passed. They belong to others by now.
pub data StalePlan { frame: Frame, newest_frame: Frame }

StalePlan is Shown {
  fn text(self) -> Text {
    "the plan is for frame {@frame}, but frame {@newest_frame} was already used"
  }
}

// Each class has the whole of max_backlog to itself. By default, that's the most that a report can
// state.
pub fn Terminal.new(network: Network, id: TerminalId, max_backlog: u32 = 0xffff_ffff) -> Terminal {
  require id < network.terminals
  claim result.network == network and result.id == id and result.max_backlog == max_backlog
  claim result.waiting(:ordinary).size == 0 and result.waiting(:urgent).size == 0
  claim result.frame is none and result.urgent_run == 0

  Terminal { network, id, max_backlog }
}

// Returns how many bytes of a class are waiting, counting each packet's size and checksum.
pub fn Terminal.backlog(self, class: PacketClass = :ordinary) -> u32 {
  claim never panics
  claim result == @waiting(class).size

  if class is :urgent { @urgent.backlog() } else { @ordinary.backlog() }
}

// Queues a packet behind the others of its class. A failure changes nothing.
pub fn Terminal.enqueue(edit self, packet: [u8], class: PacketClass = :ordinary) fails QueueError {
  claim succeeds
    == (0 < packet.size <= @network.max_packet_bytes
      and (old self).backlog(class) + framed_size(packet.size) <= @max_backlog)
  claim if succeeds {
    @waiting(class) == (old self).waiting(class) + record_of(Flow { terminal: @id, class }, packet)
  }

  claim if succeeds {
    @backlog(class) == (old self).backlog(class) + framed_size(packet.size)
  }

  claim every other: PacketClass {
    other == class or @waiting(other) == (old self).waiting(other)
  }

  claim if fails { identical(self, old self) }
  claim @is_set_up_as(old self) and @frame == old @frame and @urgent_run == old @urgent_run

  // On the air, an empty packet would look like the padding at the end of a slot.
  if packet.is_empty() { fail :empty_packet }
  if packet.size > @network.max_packet_bytes { fail :packet_too_large }
  if framed_size(packet.size) + @backlog(class) > @max_backlog { fail :queue_full }

  edit queue = if class is :urgent { @urgent } else { @ordinary }
  queue.push(Flow { terminal: @id, class }, packet)
}

// Returns none until a plan has been heard, since a report has to say which plans it allows for.
pub fn Terminal.report(self) -> Report? {
  claim (result is none) == (@frame is none)
  claim if result is some(report) {
    report.terminal == @id
      and report.frame == @frame
      and report.backlog == @waiting(:ordinary).size
      and report.urgent_backlog == @waiting(:urgent).size
  }

  Report {
    terminal: @id,
    frame: try @frame,
    backlog: @backlog(:ordinary),
    urgent_backlog: @backlog(:urgent),
  }
}

// Reads a broadcast plan, and returns this terminal's bursts in order of time, filled from its
// queues. Call it with every plan, as late before the frame as you can. A failure changes nothing.
pub fn Terminal.fill_bursts(edit self, broadcast: [u8]) -> List<Transmission>
    fails PlanError | StalePlan {
  // It acts on every plan that decodes and is newer than the last, and on nothing else.
  claim succeeds
    == (Plan.decode(@network, broadcast) returns heard and (old @frame else -1) < heard.frame)
  claim if fails { identical(self, old self) }
  claim @is_set_up_as(old self)

  // It transmits in just its own bursts, and its next report names this frame.
  claim if succeeds and Plan.decode(@network, broadcast) returns heard {
    @frame == heard.frame
      and result.map(each => each.burst) == heard.bursts_of(@id)
      and every each in result {
        each.frame == heard.frame and each.bytes.size == each.burst.slots * @network.slot_bytes
      }
  }

  claim if succeeds and Plan.decode(@network, broadcast) returns heard {
    @has_sent(slots_of(heard.bursts, @id), old self)
  }

  // Neither class shuts the other out. One that's left waiting has had its share of these slots,
  // rounded down: a ninth if it's ordinary, and eight ninths if it's urgent.
  claim if succeeds and Plan.decode(@network, broadcast) returns heard {
    slots = slots_of(heard.bursts, @id)
    @has_served(:ordinary, slots / 9, old self) and @has_served(:urgent, 8 * slots / 9, old self)
  }

  plan = Plan.decode(@network, broadcast)
  if @frame is some(newest_frame) and plan.frame <= newest_frame {
    fail StalePlan { frame: plan.frame, newest_frame }
  }

  @frame = plan.frame
  var transmissions = List<Transmission>()
  bursts = plan.bursts_of(@id)
  for at, burst in bursts {
    invariant @has_sent(slots_in(bursts[..at]), old self)
    invariant transmissions.map(each => each.burst) == bursts[..at]

    spec earlier = self
    transmissions.push(Transmission { frame: plan.frame, burst, bytes: @fill_slots(burst.slots) })
    proof slots_add_up(old self, earlier, self, slots_in(bursts[..at]), burst.slots)
  }

  @ordinary.forget_sent()
  @urgent.forget_sent()
  proof each_class_has_its_share(old self, self, slots_in(bursts))
  transmissions
}

spec fn without_first(bytes: [u8], count: Int) -> [u8] { bytes[count.clamp(0, bytes.size)..] }

fn Terminal.fill_slots(edit self, slots: SlotCount) -> List<u8> {
  claim @is_set_up_as(old self) and @frame == old @frame
  claim result.size == slots * @network.slot_bytes
  claim @has_sent(slots, old self)

  var bytes = List<u8>()
  bytes.reserve(slots * @network.slot_bytes)
  for filled in 0..slots {
    invariant bytes.size == filled * @network.slot_bytes

    @fill_slot(edit bytes)
  }

  bytes
}

fn Terminal.fill_slot(edit self, edit bytes: List<u8>) {
  spec class = if (old self).ordinary_among(1) == 0 { PacketClass.urgent } else { :ordinary }
  spec carried = min((old self).waiting(class).size, (old @network).slot_payload())

  claim @is_set_up_as(old self) and @frame == old @frame
  claim @has_sent(1, old self) and bytes.size == old bytes.size + @network.slot_bytes

  // The slot names the class whose turn it is, and carries the first of that class's bytes.
  claim (bytes[old bytes.size] >= 0x80) == (class is :urgent)
  claim appears_at(bytes, (old self).waiting(class)[..carried], old bytes.size + 2)

  if @urgent.backlog() > 0 and @urgent_run < max_urgent_run {
    if @ordinary.backlog() > 0 { @urgent_run += 1 }
    @urgent.fill_slot(edit bytes, :urgent, @network)
  } else {
    @urgent_run = 0
    @ordinary.fill_slot(edit bytes, :ordinary, @network)
  }
}
