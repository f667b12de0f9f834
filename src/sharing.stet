// Shares out what's left of a frame once the guarantees and the urgent claims are met.
//
// Two things can run out: slots, and places in the broadcast plan. Terminals take turns at both,
// and those that get a turn share the slots equally, up to what each wants (max-min fairness).
//
// While places are short, that isn't enough: a turn is worth more beside small demands, and a
// terminal with a guarantee has a place without one. So then the shares are evened out over time,
// by the counts in leads.stet, and need.stet gives some of the places out of turn.
//
// The turn can fall into step with regular traffic, so anything else that went by it would favor
// the same terminals in frame after frame. Odd slots go by the leads, and ties are drawn by lot.

import random { Rng }
import ./leads { Leads }
import ./leveling { Had, deal, deal_equally }
import ./need { neediest, places_by_need }
import ./network { Frame, TerminalId }
import ./request { Request, Room, are_in_order, extra_places, extra_slots, want_more }

// Whether only the extra slots have changed, and nobody has more than they want.
internal spec fn only_adds_wanted_slots(before: [Request], after: [Request]) -> Bool {
  after.size == before.size and every i, request in after {
    request.terminal == before[i].terminal
      and request.wanted == before[i].wanted
      and request.guaranteed == before[i].guaranteed
      and request.urgent == before[i].urgent
      and (request.extra == before[i].extra or request.granted() <= request.wanted)
  }
}

// How many of the requests at these positions have no slot yet, and so would need a place.
spec fn places_needed(requests: [Request], positions: [Size]) -> Int {
  positions.count(
    at => at < requests.size and requests[at].needs_place() and requests[at].extra == 0
  )
}

// How many ids have their turns before this terminal does, when there are `ids` of them.
internal spec fn turns_before(terminal: Int, first_turn: Int, ids: Int) -> Int {
  if terminal >= first_turn { terminal - first_turn } else { terminal - first_turn + ids }
}

// Ranks terminals by turn, as if every id that a TerminalId can hold were in use. That gives the
// same order as any network's own count of terminals, so the claims here needn't be told it.
spec fn turn_rank(terminal: Int, first_turn: Int) -> Int {
  turns_before(terminal, first_turn, ids: 65_536)
}

spec fn is_in_turn_order(requests: [Request], line: [Size], first_turn: Int) -> Bool {
  want_more(requests, line) and every j in 0..line.size {
    every i in 0..j {
      turn_rank(requests[line[i]].terminal, first_turn)
        < turn_rank(requests[line[j]].terminal, first_turn)
    }
  }
}

// Sets each request's `extra`, and returns whose turn is first in the next frame. The requests are
// in order of terminal. One with reserved slots has its place in the plan already. The frame only
// seeds the lots.
internal fn share_spare(
  edit requests: [Request],
  edit leads: Leads,
  room: Room,
  names_everyone: Bool,
  first_turn: TerminalId,
  frame: Frame,
) -> TerminalId {
  proved require are_in_order(requests) and requests.size <= 65_536
  proved require every request in requests { request.extra == 0 }
  proved require leads.covers(requests) and room.places <= 65_536
  proved require if names_everyone {
    requests.count(request => request.needs_place()) <= room.places
  }

  claim never panics
  claim leads.carrier_slots == old leads.carrier_slots
    and leads.by_terminal.size == old leads.by_terminal.size
  claim only_adds_wanted_slots(old requests, requests)
  claim extra_slots(requests) <= room.slots and extra_places(requests) <= room.places
  claim result == first_turn or any request in requests { request.terminal == result }

  // A terminal that gets nothing never moves back in the line, and moves up if there's anything to
  // share.
  claim every request in requests {
    if request.granted() == 0 {
      turn_rank(request.terminal, result) + Int(room.slots > 0 and room.places > 0)
        <= turn_rank(request.terminal, first_turn)
    }
  }

  line = line_up(requests, first_turn)
  var lots = random.new(frame)
  if names_everyone {
    share_out(
      edit requests,
      leads,
      line.first_items(room.slots),
      room.slots,
      :equal_shares,
      edit lots,
    )
  } else {
    share_over_time(edit requests, leads, line, room, edit lots)
  }

  leads.record(requests)

  // The front of the line is always served, so the turn moves on toward those behind it.
  prove if room.slots > 0 and room.places > 0 and line.size > 0 { requests[line[0]].extra > 0 }
  next_turn(requests, line, first_turn)
}

// Shares a frame whose plan can't name everyone. Each turn is worth a slot, and the rest go to
// those in the plan that have the smallest leads.
fn share_over_time(
  edit requests: [Request],
  leads: Leads,
  line: [Size],
  room: Room,
  edit lots: Rng,
) {
  proved require want_more(requests, line) and line.size <= 65_536 and room.places <= 65_536
  proved require leads.covers(requests) and every request in requests { request.extra == 0 }
  claim never panics
  claim only_adds_wanted_slots(old requests, requests)
  claim extra_slots(requests) <= room.slots and extra_places(requests) <= room.places
  claim if room.slots > 0 and room.places > 0 and line.size > 0 { requests[line[0]].extra > 0 }

  Room { slots, places } = room
  var turns = count_turns(requests, line, slots, places)
  var sharers = with_places(requests, line, turns)
  by_need = places_by_need(requests, leads, sharers, line, room)
  if by_need > 0 {
    turns = count_turns(requests, line[..turns], slots - by_need, places - by_need)
    sharers = with_places(requests, sharers, turns)
    sharers.append(neediest(requests, leads, line[turns..], by_need, edit lots))
  }

  give_one_each(edit requests, line[..turns])

  // The turns have taken their places, and only those chosen by need still lack one.
  prove extra_places(requests) <= places - by_need
  prove places_needed(requests, sharers) <= by_need
  share_out(edit requests, leads, sharers, slots - turns, :level_leads, edit lots)
}

// Returns the first in line that got nothing. The turn never passes such a terminal, which is why
// none waits for ever. If they all got some, it has gone round once, and is back where it was.
fn next_turn(requests: [Request], line: [Size], first_turn: TerminalId) -> TerminalId {
  proved require is_in_turn_order(requests, line, first_turn)
  claim result == first_turn or any request in requests { request.terminal == result }
  claim every at in line {
    if requests[at].extra == 0 {
      turn_rank(requests[at].terminal, result) + Int(requests[line[0]].extra > 0)
        <= turn_rank(requests[at].terminal, first_turn)
    }
  }

  for at in line {
    if requests[at].extra == 0 { return requests[at].terminal }
  }

  first_turn
}

// Returns the positions of the requests that want extra slots, in order of turn.
fn line_up(requests: [Request], first_turn: TerminalId) -> List<Size> {
  proved require are_in_order(requests)
  claim is_in_turn_order(requests, result, first_turn) and result.size <= requests.size
  claim every at, request in requests { request.wanted <= request.reserved() or result.has(at) }

  start = requests.partition_point(request => request.terminal < first_turn)
  var line = List<Size>()
  line.reserve(requests.size)
  for at in start..requests.size {
    invariant every each in start..at {
      requests[each].wanted <= requests[each].reserved() or line.has(each)
    }

    if requests[at].extra_wanted() > 0 { line.push(at) }
  }

  for at in 0..start {
    invariant every each in line { each < at or each >= start }

    if requests[at].extra_wanted() > 0 { line.push(at) }
  }

  line
}

// Returns how many from the front of the line can each have a slot and a place.
fn count_turns(requests: [Request], line: [Size], slots: Size, places: Size) -> Size {
  proved require want_more(requests, line)
  claim never panics
  claim result <= line.size
    and result <= slots
    and places_needed(requests, line[..result]) <= places
  claim if slots > 0 and places > 0 and line.size > 0 { result > 0 }

  var places_left = places
  for turns, at in line {
    invariant places_needed(requests, line[..turns]) + places_left <= places

    if turns == slots { return turns }
    if requests[at].needs_place() {
      if places_left == 0 { return turns }
      places_left -= 1
    }
  }

  line.size
}

// Returns those that have a turn, and then those further back that have a place without one.
fn with_places(requests: [Request], line: [Size], turns: Size) -> List<Size> {
  proved require want_more(requests, line) and turns <= line.size
  claim never panics
  claim want_more(requests, result) and turns <= result.size <= line.size
  claim every i, at in result {
    if i < turns { at == line[i] } else { not requests[at].needs_place() }
  }

  line[..turns] + line[turns..].filter(at => not requests[at].needs_place())
}

fn give_one_each(edit requests: [Request], positions: [Size]) {
  proved require want_more(requests, positions)
  claim never panics
  claim only_adds_wanted_slots(old requests, requests)
  claim every at in positions { requests[at].extra == 1 }
  claim extra_slots(requests) <= extra_slots(old requests) + positions.size
  claim extra_places(requests)
    <= extra_places(old requests) + places_needed(old requests, positions)

  for i, at in positions {
    invariant every each, request in requests {
      request.extra == 1 or request.extra == (old requests)[each].extra
    }

    invariant extra_slots(requests) <= extra_slots(old requests) + i
    invariant extra_places(requests)
      <= extra_places(old requests) + places_needed(old requests, positions[..i])

    requests[at].extra = 1
  }
}

type Aim = equal_shares | level_leads

// Adds these slots to the sharers' `extra`.
fn share_out(
  edit requests: [Request],
  leads: Leads,
  sharers: [Size],
  slots: Size,
  aim: Aim,
  edit lots: Rng,
) {
  proved require want_more(requests, sharers) and leads.covers(requests) and sharers.size <= 1 << 17
  proved require every at in sharers { requests[at].granted() <= requests[at].wanted }
  claim never panics
  claim only_adds_wanted_slots(old requests, requests)
  claim every at, request in requests { request.extra >= (old requests)[at].extra }
  claim extra_slots(requests) <= extra_slots(old requests) + slots
  claim extra_places(requests) <= extra_places(old requests) + places_needed(old requests, sharers)
  claim if 0 < sharers.size <= slots and aim is :equal_shares { requests[sharers[0]].extra > 0 }

  wants = sharers.map(at => u16(requests[at].wanted - requests[at].granted()))
  had = sharers.map(at => Had(leads.of(requests[at]) + requests[at].extra))
  lot = lots.below(1 << 48)
  shares = match aim {
    :equal_shares => deal_equally(had, wants, slots, lot)
    :level_leads => deal(had, wants, slots, lot)
  }

  for i, share in shares {
    invariant every at, request in requests { request.extra >= (old requests)[at].extra }
    invariant extra_slots(requests) <= extra_slots(old requests) + shares[..i].sum()
    invariant extra_places(requests)
      <= extra_places(old requests) + places_needed(old requests, sharers[..i])
    invariant if i > 0 and sharers.size <= slots and aim is :equal_shares {
      requests[sharers[0]].extra > 0
    }

    at = sharers[i]
    requests[at].extra = u16(requests[at].extra_wanted() - (wants[i] - share))
  }
}
