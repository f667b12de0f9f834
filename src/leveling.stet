// Deals out slots as if one at a time, each to whoever has had least and wants more.

// How far a terminal is ahead or behind, which is never more than three of the largest carriers.
internal type Had = i32 where -3 * 65_535 <= it <= 3 * 65_535

type Level = i32 where -3 * 65_535 <= it <= 4 * 65_535 + 1

// Returns how many slots each of them gets. With a `lot` of 0, those that don't divide evenly go to
// the first that can use them. With a random one, they're as likely to go to any.
internal fn deal(had: [Had], wants: [u16], slots: Size, lot: Size) -> List<u16> {
  level = fair_level(had, wants, slots)
  even_slots = slots_at_level(had, wants, level)
  takers = slots_at_level(had, wants, level + 1) - even_slots
  var shares = List.filled_by(wants.size, i => share_at(had[i], wants[i], level))
  if takers == 0 { return shares }

  // Those that could take one more are numbered in a ring, and the lowest numbers get it.
  var number = lot % takers
  for i, want in wants {
    if share_at(had[i], want, level + 1) == shares[i] { continue }
    shares[i] += u16(number < slots - even_slots)
    number = if number + 1 == takers { 0 } else { number + 1 }
  }

  shares
}

// Returns the highest level that there are enough slots to bring everyone up to, by binary search.
simd fn fair_level(had: [Had], wants: [u16], slots: Size) -> Level {
  var low = i32(0), high = i32(0)
  for i, want in wants { (low, high) = (min(low, had[i]), max(high, had[i] + want)) }
  while low < high {
    middle = high - (high - low) / 2
    if slots_at_level(had, wants, middle) <= slots { low = middle } else { high = middle - 1 }
  }

  low
}

simd fn slots_at_level(had: [Had], wants: [u16], level: Level) -> Int {
  require had.size == wants.size

  var slots = 0
  for i, want in wants { slots += share_at(had[i], want, level) }
  slots
}

inline fn share_at(had: Had, want: u16, level: Level) -> u16 { u16((level - had).clamp(0, want)) }
