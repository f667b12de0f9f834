// Gives some of a full plan's places by need, where turns alone would waste slots or be unfair.
//
// `line` is everyone who wants extra slots, in order of turn. `sharers` are those of them that
// would be in the plan if all its free places went by turn.

import random { Rng }
import ./leads { Leads }
import ./request { Request, Room, want_more }

// Returns how many places should go by need. The same places both fill the frame and even out the
// totals, so whichever takes more of them wins. It's never all, so small demands are still served.
internal fn places_by_need(
  requests: [Request],
  leads: Leads,
  sharers: [Size],
  line: [Size],
  room: Room,
) -> Size {
  proved require want_more(requests, sharers) and sharers.size <= 65_536
  proved require want_more(requests, line) and leads.covers(requests)
  claim never panics
  claim result == 0 or (result < room.places and result < room.slots)

  if room.slots == 0 or room.places == 0 { return 0 }

  slots_taken = min(sharers.sum(at => requests[at].extra_wanted()), room.slots)
  are_turns_unfair = slots_taken > slots_deserved(requests, leads, sharers, room)
    or gives_turn_at_limit(requests, leads, sharers)

  max(
    places_to_fill_frame(slots_taken, room),
    places_to_even_out(requests, leads, line, room, are_turns_unfair),
  )
}

// Returns how many slots the sharers can take before they're two turns' worth ahead. Among equals,
// turns alone never put anybody further than that.
fn slots_deserved(requests: [Request], leads: Leads, sharers: [Size], room: Room) -> Int {
  proved require want_more(requests, sharers) and sharers.size <= 65_536
  proved require leads.covers(requests) and room.places > 0
  claim never panics

  fair_lead = 2 * min(room.slots.ceil_div(room.places), leads.carrier_slots)
  sharers.sum(at => (fair_lead - leads.of(requests[at])).clamp(0, requests[at].extra_wanted()))
}

// Even a turn's one slot is too much for a terminal at the limit, as it would never be made up.
fn gives_turn_at_limit(requests: [Request], leads: Leads, sharers: [Size]) -> Bool {
  proved require want_more(requests, sharers) and leads.covers(requests)
  claim never panics

  sharers.any(at => requests[at].needs_place() and leads.is_at_limit(requests[at]))
}

// If the plan fills up with small demands, slots go idle while large ones wait.
fn places_to_fill_frame(slots_taken: Int, room: Room) -> Size {
  if slots_taken < room.slots { min(room.slots, room.places) / 2 } else { 0 }
}

// Gives the least served up to enough places to take all the slots. While the turns are fair, those
// are only for terminals that have fallen behind. Otherwise any busy one counts, even if it has a
// turn, since these places come out of the turns.
fn places_to_even_out(
  requests: [Request],
  leads: Leads,
  line: [Size],
  room: Room,
  are_turns_unfair: Bool,
) -> Size {
  proved require want_more(requests, line) and room.slots > 0 and room.places > 0
  claim never panics
  claim result < room.places and result < room.slots

  enough = min(room.slots.ceil_div(leads.carrier_slots), min(room.slots, room.places) - 1)
  if are_turns_unfair {
    count_busy(requests, leads, line, up_to: enough)
  } else {
    min(leads.count_behind(), enough)
  }
}

// Counts the busy terminals in the line that need a place.
fn count_busy(requests: [Request], leads: Leads, line: [Size], up_to: Size) -> Size {
  proved require want_more(requests, line)
  claim never panics
  claim result <= up_to

  var busy = 0
  for at in line {
    if busy == up_to { break }
    busy += Int(requests[at].needs_place() and requests[at].is_busy(leads.carrier_slots))
  }

  busy
}

// A request's position, and how it ranks for a place. The lowest rank is the best.
type Candidate { at: Size, rank: Int }

// Chooses among those in the line that need a place: the largest demands first, then the smallest
// leads, and then by lot. Sorting a long line would take more time than all the rest of planning.
internal fn neediest(
  requests: [Request],
  leads: Leads,
  line: [Size],
  places: Size,
  edit lots: Rng,
) -> List<Size> {
  proved require want_more(requests, line) and leads.covers(requests) and 0 < places <= 65_536
  claim never panics
  claim want_more(requests, result) and result.size <= places

  var best = List<Candidate>(), cutoff = Int.max_value()
  best.reserve(2 * places)
  for at in line {
    request = requests[at]

    // A lead takes 20 bits of the rank, and the lot takes the lowest 22.
    need = ((leads.carrier_slots - request.wanted) << 42) + (Int(leads.of(request)) << 22)
    if need >= cutoff or not request.needs_place() { continue }
    rank = need + Int(lots.next() >> 42)
    if rank >= cutoff { continue }
    best.push(Candidate { at, rank })
    if best.size == 2 * places {
      keep_best(edit best, places)
      cutoff = best[places - 1].rank
    }
  }

  if best.size > places { keep_best(edit best, places) }
  best.map(candidate => candidate.at)
}

// The worst of those that are kept comes last.
fn keep_best(edit candidates: List<Candidate>, count: Size) {
  proved require 0 < count <= candidates.size
  claim candidates.size == count
    and every candidate in candidates { (old candidates).has(candidate) }

  candidates.sort_by_int(candidate => candidate.rank)
  candidates.truncate(count)
}
