// Deals out slots as if one at a time, each to whoever has had least and wants more.

// How far a terminal is ahead or behind, which is never more than three of the largest carriers.
internal type Had = i32 where -3 * 65_535 <= it <= 3 * 65_535

type Level = i32 where -3 * 65_535 <= it <= 4 * 65_535 + 1

// Returns how many slots each of them gets. With a `lot` of 0, those that don't divide evenly go to
// the first that can use them. With a random one, they're as likely to go to any.
internal fn deal(had: [Had], wants: [u16], slots: Size, lot: Size) -> List<u16> {
  proved require had.size == wants.size and wants.size <= 1 << 17
  claim never panics
  claim result.size == wants.size and every i, share in result { share <= wants[i] }

  // No slot is left over that somebody wants.
  claim result.sum() == min(slots, wants.sum())

  // Nobody is given a slot that puts it more than one ahead of another that wants more.
  claim every i, share in result {
    every j, other in result {
      if share > 0 and other < wants[j] { had[i] + share <= had[j] + other + 1 }
    }
  }

  // So among equals, with enough slots to go around, nobody goes without.
  claim if wants.size <= slots and every each in had { each == 0 } {
    every i, share in result { share > 0 or wants[i] == 0 }
  }

  level = fair_level(had, wants, slots)
  even_slots = slots_at_level(had, wants, level)
  takers = slots_at_level(had, wants, level + 1) - even_slots
  var shares = List.filled_by(wants.size, i => share_at(had[i], wants[i], level))
  if takers == 0 { return shares }

  // Those that could take one more are numbered in a ring, and the lowest numbers get it.
  var number = lot % takers
  spec first = number
  spec odd = min(slots - even_slots, takers)
  for i, want in wants {
    spec seen = total_at(had, wants, level + 1, i) - total_at(had, wants, level, i)

    invariant 0 <= number < takers and 0 <= seen <= takers
    invariant number == if first + seen < takers { first + seen } else { first + seen - takers }
    invariant shares.size == wants.size and every j, share in shares {
      share == share_at(had[j], wants[j], level)
        or (j < i and share == share_at(had[j], wants[j], level + 1))
    }

    invariant shares.sum()
      == even_slots
        + (min(first + seen, odd) - min(first, odd))
        + (first + seen - takers).clamp(0, odd)

    if share_at(had[i], want, level + 1) == shares[i] { continue }
    shares[i] += u16(number < slots - even_slots)
    number = if number + 1 == takers { 0 } else { number + 1 }
  }

  shares
}

// Deals equal shares, up to what each wants, whatever they've had. That only settles who gets the
// slots that don't divide evenly, and the lot settles ties.
internal fn deal_equally(had: [Had], wants: [u16], slots: Size, lot: Size) -> List<u16> {
  proved require had.size == wants.size and wants.size <= 1 << 17
  claim never panics
  claim result.size == wants.size and every i, share in result { share <= wants[i] }
  claim result.sum() == min(slots, wants.sum())

  // Beside another that wants more, it gets at most one slot more, and only if it hasn't had more.
  claim every i, share in result {
    every j, other in result {
      if other < wants[j] { share <= other + Int(had[i] <= had[j]) }
    }
  }

  // With enough slots to go around, nobody goes without.
  claim if wants.size <= slots {
    every i, share in result { share > 0 or wants[i] == 0 }
  }

  if wants.sum(want => Int(want)) <= slots { return wants }

  zeros = List.filled(wants.size, Had(0))
  level = fair_level(zeros, wants, slots)
  odd_slots = slots - slots_at_level(zeros, wants, level)
  odd = deal(had, wants.map(want => u16(want > level)), odd_slots, lot)
  List.filled_by(wants.size, i => share_at(0, wants[i], level) + odd[i])
}

// Returns the highest level that there are enough slots to bring everyone up to, by binary search.
simd fn fair_level(had: [Had], wants: [u16], slots: Size) -> Level {
  proved require had.size == wants.size and wants.size <= 1 << 17
  claim never panics
  claim result <= 4 * 65_535 and total_at(had, wants, result, wants.size) <= slots
  claim total_at(had, wants, result + 1, wants.size) > slots
    or every i, want in wants { had[i] + want <= result }

  var low = i32(0), high = i32(0)
  for i, want in wants { (low, high) = (min(low, had[i]), max(high, had[i] + want)) }

  // The level is usually near an equal share, so the search starts there and doubles.
  equal_share = slots / max(wants.size, 1)
  while low < high {
    middle = Level(min(high - (high - low) / 2, max(2 * low, 0) + equal_share + 1))
    if slots_at_level(had, wants, middle) <= slots { low = middle } else { high = middle - 1 }
  }

  low
}

simd fn slots_at_level(had: [Had], wants: [u16], level: Level) -> Int {
  proved require had.size == wants.size and wants.size <= 1 << 17
  claim never panics
  claim result == total_at(had, wants, level, wants.size)

  var slots = 0
  for i, want in wants { slots += share_at(had[i], want, level) }

  slots
}

// How many slots it takes to bring the first few up to a level, as far as they want them.
spec fn total_at(had: [Had], wants: [u16], level: Int, count: Int) -> Int {
  claim 0 <= result <= 65_535 * max(count, 0)

  if count <= 0 or count > had.size or count > wants.size { return 0 }
  total_at(had, wants, level, count - 1) + (level - had[count - 1]).clamp(0, wants[count - 1])
}

inline fn share_at(had: Had, want: u16, level: Level) -> u16 { u16((level - had).clamp(0, want)) }
