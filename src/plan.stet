// A frame's burst plan.
//
// Grants are laid end to end in order of terminal, filling one carrier and then the next
// (McNaughton's wrap-around rule). A grant that runs off the end of a carrier continues at the
// start of the next. It's at most a frame long, so its two bursts can't meet in time. No slot is
// lost to packing, and the grants' sizes are all that has to be broadcast.

part plan_format, proofs/plan_size

import ./network { Frame, Network, SlotCount, TerminalId }

// How many slots a terminal has in one frame.
pub data Grant { terminal: TerminalId, slots: SlotCount }

// A run of slots on one carrier, in which one terminal transmits.
pub data Burst { terminal: TerminalId, carrier: Size, first_slot: Size, slots: SlotCount }

pub type Plan {
  pub readonly network: Network,
  pub readonly frame: Frame,

  // These are in order of terminal, and a terminal's bursts are in order of time.
  pub readonly bursts: List<Burst> = [],

  // Where the next grant would begin.
  next_carrier: Size = 0,
  next_slot: Size = 0,
}
  // Every burst is for a real terminal, and lies within the frame on a real carrier.
  claim every burst in @bursts {
    burst.terminal < @network.terminals
      and burst.carrier < @network.carriers
      and burst.first_slot + burst.slots <= @network.slots_per_frame
  }

  // Bursts never overlap on a carrier.
  claim every i, a in @bursts {
    every j, b in @bursts {
      if i != j and a.carrier == b.carrier { not share_a_moment(a, b) }
    }
  }

  // No terminal is on two carriers at once.
  claim every i, a in @bursts {
    every j, b in @bursts {
      if i != j and a.terminal == b.terminal { not share_a_moment(a, b) }
    }
  }

  claim every i, a in @bursts {
    every j, b in @bursts {
      if i < j { a.terminal <= b.terminal }
    }
  }

  // Nothing lies beyond where the next grant would begin.
  claim @next_slot < @network.slots_per_frame
  claim @next_carrier < @network.carriers
    or (@next_carrier == @network.carriers and @next_slot == 0)
  claim every burst in @bursts {
    burst.carrier < @next_carrier
      or (burst.carrier == @next_carrier and burst.first_slot + burst.slots <= @next_slot)
  }

  // No slot before that place is idle, and each terminal has at most a carrier's worth.
  claim slots_in(@bursts) == @next_carrier * @network.slots_per_frame + @next_slot
  claim every terminal: TerminalId { slots_of(@bursts, terminal) <= @network.slots_per_frame }
  claim slots_in(@bursts) <= places_in(@bursts) * @network.slots_per_frame

spec fn share_a_moment(a: Burst, b: Burst) -> Bool {
  a.first_slot < b.first_slot + b.slots and b.first_slot < a.first_slot + a.slots
}

// How many slots these bursts give a terminal.
pub spec fn slots_of(bursts: [Burst], terminal: Int) -> Int {
  bursts.sum(burst => if burst.terminal == terminal { Int(burst.slots) } else { 0 })
}

// How many slots these bursts have in all.
pub spec fn slots_in(bursts: [Burst]) -> Int { bursts.sum(burst => Int(burst.slots)) }

// How many terminals these bursts name. Each takes one place in the broadcast.
pub spec fn places_in(bursts: [Burst]) -> Int {
  claim 0 <= result <= bursts.size

  last = bursts.last() else return 0
  earlier = bursts[..bursts.size - 1]
  places_in(earlier) + Int(earlier.size == 0 or earlier[earlier.size - 1].terminal != last.terminal)
}

pub Plan is Equal

internal fn Plan.empty(network: Network, frame: Frame) -> Plan { Plan { network, frame } }

// Returns how many of the frame's slots nobody was granted.
pub fn Plan.idle_slots(self) -> Int {
  (@network.carriers - @next_carrier) * @network.slots_per_frame - @next_slot
}

// Whether the grant is for a terminal after all those in the plan, and there's room for it.
internal fn Plan.can_add(self, grant: Grant) -> Bool {
  if @bursts.last() is some(last) and last.terminal >= grant.terminal { return false }
  grant.terminal < @network.terminals
    and grant.slots <= @network.slots_per_frame
    and grant.slots <= @idle_slots()
}

internal fn Plan.add(edit self, grant: Grant) {
  require @can_add(grant)
  claim @network == old @network and @frame == old @frame
  claim places_in(@bursts) == places_in(old @bursts) + 1

  // Packing neither loses a slot nor adds one.
  claim every terminal: Int {
    slots_of(@bursts, terminal)
      == slots_of(old @bursts, terminal) + if terminal == grant.terminal { grant.slots } else { 0 }
  }

  Grant { terminal, slots } = grant
  room = @network.slots_per_frame - @next_slot
  if slots > room {
    @bursts.push(Burst { terminal, carrier: @next_carrier + 1, first_slot: 0, slots: slots - room })
  }

  @bursts.push(Burst {
    terminal,
    carrier: @next_carrier,
    first_slot: @next_slot,
    slots: min(slots, room),
  })

  if slots < room {
    @next_slot += slots
  } else {
    @next_carrier += 1
    @next_slot = slots - room
  }
}

// Returns a terminal's bursts in order of time. There are at most two.
pub fn Plan.bursts_of(self, terminal: TerminalId) -> [Burst] {
  claim every burst in result { burst.terminal == terminal }
  claim every burst in @bursts {
    if burst.terminal == terminal { result.has(burst) }
  }

  claim slots_in(result) == slots_of(@bursts, terminal)

  start = @bursts.partition_point(burst => burst.terminal < terminal)
  rest = @bursts[start..]
  rest[..rest.find_where(burst => burst.terminal != terminal) else rest.size]
}

// Returns each terminal's total, in order of terminal. Those with no slots are left out.
pub fn Plan.grants(self) -> List<Grant> {
  claim never panics
  claim result.size == places_in(@bursts)
  claim every i, grant in result {
    grant.terminal >= i and (i == 0 or result[i - 1].terminal < grant.terminal)
  }

  claim result.sum(grant => Int(grant.slots)) == slots_in(@bursts)
  claim every grant in result { grant.terminal < @network.terminals }

  var grants = List<Grant>()
  grants.reserve(@bursts.size)
  for at, burst in @bursts {
    invariant at == 0
      or grants[grants.size - 1].slots <= slots_of(@bursts[..at], @bursts[at - 1].terminal)
    invariant at == 0 or grants[grants.size - 1].terminal == @bursts[at - 1].terminal

    prove slots_of(@bursts[..at + 1], burst.terminal) <= slots_of(@bursts, burst.terminal)
    if edit grants.last() is some(last) and last.terminal == burst.terminal {
      last.slots += burst.slots
    } else {
      grants.push(Grant { terminal: burst.terminal, slots: burst.slots })
    }
  }

  grants
}
