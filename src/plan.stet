// A frame's burst plan.
//
// Grants are laid end to end in order of terminal, filling one carrier and then the next
// (McNaughton's wrap-around rule). A grant that runs off the end of a carrier continues at the
// start of the next. It's at most a frame long, so its two bursts can't meet in time. No slot is
// lost to packing, and the grants' sizes are all that has to be broadcast.

part plan_format

import ./network { Frame, Network, SlotCount, TerminalId }

// How many slots a terminal has in one frame.
pub data Grant { terminal: TerminalId, slots: SlotCount }

// A run of slots on one carrier, in which one terminal transmits.
pub data Burst { terminal: TerminalId, carrier: Size, first_slot: Size, slots: SlotCount }

pub type Plan {
  pub readonly network: Network,
  pub readonly frame: Frame,

  // These are in order of terminal, and a terminal's bursts are in order of time.
  pub readonly bursts: List<Burst> = [],

  // Where the next grant would begin.
  next_carrier: Size = 0,
  next_slot: Size = 0,
}

pub Plan is Equal

internal fn Plan.empty(network: Network, frame: Frame) -> Plan { Plan { network, frame } }

// Returns how many of the frame's slots nobody was granted.
pub fn Plan.idle_slots(self) -> Int {
  (@network.carriers - @next_carrier) * @network.slots_per_frame - @next_slot
}

// Whether the grant is for a terminal after all those in the plan, and there's room for it.
internal fn Plan.can_add(self, grant: Grant) -> Bool {
  if @bursts.last() is some(last) and last.terminal >= grant.terminal { return false }
  grant.terminal < @network.terminals
    and grant.slots <= @network.slots_per_frame
    and grant.slots <= @idle_slots()
}

internal fn Plan.add(edit self, grant: Grant) {
  require @can_add(grant)

  Grant { terminal, slots } = grant
  room = @network.slots_per_frame - @next_slot
  if slots > room {
    @bursts.push(Burst { terminal, carrier: @next_carrier + 1, first_slot: 0, slots: slots - room })
  }

  @bursts.push(Burst {
    terminal,
    carrier: @next_carrier,
    first_slot: @next_slot,
    slots: min(slots, room),
  })

  if slots < room {
    @next_slot += slots
  } else {
    @next_carrier += 1
    @next_slot = slots - room
  }
}

// Returns a terminal's bursts in order of time. There are at most two.
pub fn Plan.bursts_of(self, terminal: TerminalId) -> [Burst] {
  start = @bursts.partition_point(burst => burst.terminal < terminal)
  rest = @bursts[start..]
  rest[..rest.find_where(burst => burst.terminal != terminal) else rest.size]
}

// Returns each terminal's total, in order of terminal. Those with no slots are left out.
pub fn Plan.grants(self) -> List<Grant> {
  var grants = List<Grant>()
  grants.reserve(@bursts.size)
  for burst in @bursts {
    if edit grants.last() is some(last) and last.terminal == burst.terminal {
      last.slots += burst.slots
    } else {
      grants.push(Grant { terminal: burst.terminal, slots: burst.slots })
    }
  }

  grants
}
