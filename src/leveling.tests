type Few = Int where 0 <= it <= 9

test "it agrees with dealing one slot at a time to whoever has had least" (
  hands: [(Few, Few); 6],
  slots: u8,
) {
  had = hands.map(((ahead, _)) => Had(ahead - 3))
  wants = hands.map(((_, want)) => u16(want))
  var dealt = List.filled(6, u16(0))
  for _ in 0..slots % 40 {
    wanting = [0, 1, 2, 3, 4, 5].filter(i => dealt[i] < wants[i])
    if wanting.min_by(i => (had[i] + dealt[i], i)) is some(neediest) { dealt[neediest] += 1 }
  }

  expect deal(had, wants, slots % 40, lot: 0) == dealt
}

test "odd slots go equally often to each that could use one, wherever it stands" {
  deals = List.filled_by(3, lot => deal([0, 0, 0, 9, 0], [1, 9, 9, 9, 9], 9, lot))
  expect deals == [[1, 3, 3, 0, 2], [1, 3, 2, 0, 3], [1, 2, 3, 0, 3]]
}
