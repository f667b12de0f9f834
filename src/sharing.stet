// Shares out what's left of a frame once the guarantees are met.
//
// Two things can run out: slots, and places in the broadcast plan. Terminals take turns at both,
// and those that get a turn share the slots equally, up to what each wants (max-min fairness).
//
// While places are short, the turn moves on only as they're handed out, so it can't also settle
// other ties: it would favor the same terminals in frame after frame. Those are drawn by lot.

import random { Rng }
import ./network { Frame, SlotCount, TerminalId }

// `wanted` is the terminal's whole demand in this frame, of which `guaranteed` is already met.
internal data Request { terminal: TerminalId, wanted: SlotCount, guaranteed: u16, extra: u16 = 0 }

internal fn Request.granted(self) -> Int { Int(@guaranteed) + @extra }

fn Request.extra_wanted(self) -> Int { @wanted - @guaranteed }

internal spec fn are_in_order(requests: [Request]) -> Bool {
  every j in 0..requests.size {
    every i in 0..j { requests[i].terminal < requests[j].terminal }
  }
}

// Whether these are all positions of requests that want more than their guarantees.
spec fn want_more(requests: [Request], positions: [Size]) -> Bool {
  every at in positions {
    at < requests.size and requests[at].guaranteed < requests[at].wanted
  }
}

// Whether only the extra slots have changed, and nobody has more than they want.
internal spec fn only_adds_wanted_slots(before: [Request], after: [Request]) -> Bool {
  after.size == before.size and every i, request in after {
    request.terminal == before[i].terminal
      and request.wanted == before[i].wanted
      and request.guaranteed == before[i].guaranteed
      and (request.extra == before[i].extra or request.guaranteed + request.extra <= request.wanted)
  }
}

// The slots and the places in the plan that these requests have beyond their guarantees.
internal spec fn extra_slots(requests: [Request]) -> Int {
  requests.sum(request => Int(request.extra))
}

internal spec fn extra_places(requests: [Request]) -> Int {
  requests.count(request => request.guaranteed == 0 and request.extra > 0)
}

// How many of the requests at these positions would need a place.
spec fn places_needed(requests: [Request], positions: [Size]) -> Int {
  positions.count(at => at < requests.size and requests[at].guaranteed == 0)
}

// How many ids have their turns before this terminal does, when there are `ids` of them.
internal spec fn turns_before(terminal: Int, first_turn: Int, ids: Int) -> Int {
  if terminal >= first_turn { terminal - first_turn } else { terminal - first_turn + ids }
}

spec fn is_in_turn_order(requests: [Request], line: [Size], first_turn: Int) -> Bool {
  want_more(requests, line) and every j in 0..line.size {
    every i in 0..j {
      turns_before(requests[line[i]].terminal, first_turn, 65_536)
        < turns_before(requests[line[j]].terminal, first_turn, 65_536)
    }
  }
}

// Whether `at` is the first of these positions, and isn't repeated.
spec fn begins_with_only(positions: [Size], at: Int) -> Bool {
  positions.size > 0 and positions[0] == at and every i in 1..positions.size { positions[i] != at }
}

// Sets each request's `extra`, and returns whose turn is first in the next frame. The requests are
// in order of terminal. One with guaranteed slots has its place in the plan already. The frame only
// seeds the lots.
internal fn share_spare(
  edit requests: [Request],
  slots: Size,
  places: Size,
  first_turn: TerminalId,
  frame: Frame,
) -> TerminalId {
  proved require are_in_order(requests) and requests.size <= 65_536
  proved require every request in requests { request.extra == 0 }
  claim never panics
  claim only_adds_wanted_slots(old requests, requests)
  claim extra_slots(requests) <= slots and extra_places(requests) <= places
  claim result == first_turn or any request in requests { request.terminal == result }

  // A terminal that gets nothing never moves back in the line, and moves up if there's anything to
  // share.
  claim every request in requests {
    if request.granted() == 0 {
      turns_before(request.terminal, result, 65_536) + Int(slots > 0 and places > 0)
        <= turns_before(request.terminal, first_turn, 65_536)
    }
  }

  line = line_up(requests, first_turn)
  var lots = random.new(frame)
  var sharers = choose_in_turn(requests, line, slots, places, edit lots)

  // If the plan fills up with small demands, slots go idle while large ones wait.
  if sharers.size < line.size and sharers.sum(at => requests[at].extra_wanted()) < slots {
    sharers = choose_half_by_demand(requests, line, places, edit lots)
  }

  // The next turn will be for one that's left out, so it won't even out the odd slots.
  if sharers.size < min(line.size, slots) { lots.shuffle(edit sharers) }

  share_equally(edit requests, sharers, slots)

  // The front of the line is always served, so the turn moves on toward those behind it.
  prove if slots > 0 and places > 0 and line.size > 0 { requests[line[0]].extra > 0 }
  next_turn(requests, line, first_turn)
}

// Returns the first in line of those that got least and want more. So the turn never passes a
// terminal that got nothing, which is why none waits for ever.
fn next_turn(requests: [Request], line: [Size], first_turn: TerminalId) -> TerminalId {
  proved require is_in_turn_order(requests, line, first_turn)
  claim result == first_turn or any request in requests { request.terminal == result }
  claim every at in line {
    if requests[at].extra == 0 {
      turns_before(requests[at].terminal, result, 65_536) + Int(requests[line[0]].extra > 0)
        <= turns_before(requests[at].terminal, first_turn, 65_536)
    }
  }

  var turn = first_turn, least = Int.max_value()
  for at in line {
    request = requests[at]
    if request.extra == 0 { return request.terminal }
    if request.extra < request.extra_wanted() and request.extra < least {
      (turn, least) = (request.terminal, request.extra)
    }
  }

  turn
}

// Returns the positions of the requests that want more than their guarantees, in order of turn.
fn line_up(requests: [Request], first_turn: TerminalId) -> List<Size> {
  proved require are_in_order(requests)
  claim is_in_turn_order(requests, result, first_turn) and result.size <= requests.size
  claim every at, request in requests { request.wanted <= request.guaranteed or result.has(at) }

  start = requests.partition_point(request => request.terminal < first_turn)
  var line = List<Size>()
  line.reserve(requests.size)
  for at in start..requests.size {
    invariant every each in start..at {
      requests[each].wanted <= requests[each].guaranteed or line.has(each)
    }

    if requests[at].extra_wanted() > 0 { line.push(at) }
  }

  for at in 0..start {
    invariant every each in line { each < at or each >= start }

    if requests[at].extra_wanted() > 0 { line.push(at) }
  }

  line
}

// Chooses from the front of the line, for as long as each can have a slot and a place. If the
// places run out first, those further back that have one already draw lots for the remaining slots.
fn choose_in_turn(
  requests: [Request],
  line: [Size],
  slots: Size,
  places: Size,
  edit lots: Rng,
) -> List<Size> {
  proved require want_more(requests, line)
  claim want_more(requests, result) and result.size <= line.size
  claim places_needed(requests, result) <= places
  claim if places > 0 and slots > 0 and line.size > 0 and begins_with_only(line, line[0]) {
    begins_with_only(result, line[0])
  }

  var chosen = List<Size>(), places_left = places
  for i, at in line {
    invariant chosen.size <= i
    invariant places_left >= 0 and places_needed(requests, chosen) + places_left == places

    if chosen.size == slots { break }
    if requests[at].guaranteed == 0 {
      if places_left == 0 { break }
      places_left -= 1
    }

    chosen.push(at)
  }

  var placed = line[chosen.size..].filter(at => requests[at].guaranteed > 0)
  lots.shuffle(edit placed)
  chosen.extend(placed.first_items(slots - chosen.size))
  chosen
}

// Gives half of the places by turn, so that small demands are still served, and the other half to
// the largest demands, with ties drawn by lot.
fn choose_half_by_demand(
  requests: [Request],
  line: [Size],
  places: Size,
  edit lots: Rng,
) -> List<Size> {
  proved require want_more(requests, line)
  claim want_more(requests, result) and result.size <= line.size
  claim places_needed(requests, result) <= places
  claim if places > 0 and line.size > 0 and begins_with_only(line, line[0]) {
    begins_with_only(result, line[0])
  }

  var chosen = List<Size>(), waiting = List<Size>(), turns_left = places - places / 2
  for i, at in line {
    invariant if places > 0 and i > 0 and begins_with_only(line, line[0]) {
      begins_with_only(chosen, line[0]) and not waiting.has(line[0])
    }

    invariant want_more(requests, chosen)
      and want_more(requests, waiting)
      and chosen.size + waiting.size == i
    invariant turns_left >= 0
      and places_needed(requests, chosen) + turns_left == places - places / 2

    if requests[at].guaranteed > 0 {
      chosen.push(at)
    } else if turns_left > 0 {
      turns_left -= 1
      chosen.push(at)
    } else {
      waiting.push(at)
    }
  }

  lots.shuffle(edit waiting)
  waiting.sort_by_int(at => -requests[at].wanted)
  chosen.extend(waiting.first_items(places / 2))
  chosen
}

// Slots that don't divide evenly go to the first sharers that can use them.
fn share_equally(edit requests: [Request], sharers: [Size], slots: Size) {
  proved require want_more(requests, sharers) and sharers.size <= 65_536
  claim never panics
  claim only_adds_wanted_slots(old requests, requests)
  claim extra_slots(requests) <= extra_slots(old requests) + slots
  claim extra_places(requests) <= extra_places(old requests) + places_needed(old requests, sharers)
  claim if slots > 0 and sharers.size > 0 and begins_with_only(sharers, sharers[0]) {
    requests[sharers[0]].extra > 0
  }

  claim if sharers.size <= slots {
    every at in sharers { requests[at].extra > 0 }
  }

  demands = sharers.map(at => u16(requests[at].extra_wanted()))
  level = fair_level(demands, slots)

  var left = slots - slots_at_level(demands, level)
  for i, at in sharers {
    invariant left >= 0
    invariant i > 0 or level > 0 or left == slots
    invariant if slots > 0 and i > 0 and begins_with_only(sharers, sharers[0]) {
      requests[sharers[0]].extra > 0
    }

    invariant if level > 0 {
      every each in sharers[..i] { requests[each].extra > 0 }
    }

    invariant only_adds_wanted_slots(old requests, requests)
    invariant extra_slots(requests) + left + demands[i..].sum(demand => Int(min(demand, level)))
      <= extra_slots(old requests) + slots
    invariant extra_places(requests)
      <= extra_places(old requests) + places_needed(old requests, sharers[..i])

    has_one_more = demands[i] > level and left > 0
    left -= Int(has_one_more)
    requests[at].extra = if has_one_more { level + 1 } else { min(demands[i], level) }
  }
}

// Returns the highest limit on each demand at which they all fit, by binary search.
fn fair_level(demands: [u16], slots: Size) -> u16 {
  claim demands.sum(demand => Int(min(demand, result))) <= slots
  claim if 0 < demands.size <= slots and demands[0] > 0 { result > 0 }

  var low = u16(0), high = demands.max() else 0
  while low < high {
    invariant if 0 < demands.size <= slots and demands[0] > 0 { high > 0 }

    middle = high - (high - low) / 2
    if slots_at_level(demands, middle) <= slots { low = middle } else { high = middle - 1 }
  }

  low
}

fn slots_at_level(demands: [u16], level: u16) -> Int {
  demands.sum(demand => Int(min(demand, level)))
}
