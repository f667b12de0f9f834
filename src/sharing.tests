import ./fixtures { Few, leads_of, requests_for }

fn shared_out(
  demands: [(Int, Int)],
  slots: Size,
  places: Size,
  turn: u16,
  ahead: [Int] = [0; 6],
) -> (List<Int>, Int) {
  var requests = requests_for(demands), leads = leads_of(ahead)
  names_everyone = demands.count(((_, guaranteed)) => guaranteed == 0) <= places
  next_turn =
    share_spare(edit requests, edit leads, Room { slots, places }, names_everyone, turn, frame: 0)
  (requests.map(request => Int(request.extra)), next_turn)
}

test shared_out {
  // There's enough for everyone.
  [(3, 0), (5, 2), (1, 1)], 20, 9, 1           => ([3, 3, 0], 1)

  // What a small demand leaves goes to the others. The least served has the odd slot, whoever's
  // turn it is.
  [(9, 0), (1, 0), (9, 4)], 8, 9, 2, [0, 0, 1] => ([4, 1, 3], 2)
  [(9, 0), (1, 0), (9, 4)], 8, 9, 0, [1, 0, 0] => ([3, 1, 4], 0)

  // There are fewer slots than terminals.
  [(9, 0), (9, 0), (9, 0)], 2, 9, 2            => ([1, 0, 1], 1)
  [(9, 0), (9, 0), (9, 0)], 0, 9, 2            => ([0, 0, 0], 2)

  // There's one place in the plan, which a terminal with guaranteed slots doesn't need.
  [(9, 0), (9, 0), (9, 1)], 6, 1, 0            => ([3, 0, 3], 1)

  // By turns alone, the two places would use two slots of eight. The one passed over is next.
  [(1, 0), (1, 0), (2, 0), (9, 0)], 8, 2, 0    => ([1, 0, 0, 7], 1)

  // Here turns alone fill the frame, so a larger demand waits for its own.
  [(4, 0), (4, 0), (2, 0), (9, 0)], 8, 2, 0    => ([4, 4, 0, 0], 2)
  [], 6, 1, 7                                  => ([], 7)
}

fn demands_of(pairs: [(Few, Few)]) -> List<(Int, Int)> {
  pairs.map(((more, guaranteed)) => (max(more + guaranteed / 3, 1), guaranteed / 3))
}

test "with room in the plan, it agrees with dealing one slot at a time" (
  pairs: [(Few, Few); 6],
  slots: Few,
  turn: Few,
  seed: u32,
) {
  demands = demands_of(pairs)
  var ahead = [0, 1, 2, 5, 9, 10], rng = random.new(seed)
  rng.shuffle(edit ahead)
  by_lead = [0, 1, 2, 3, 4, 5].sorted_by(at => ahead[at])

  // The first round goes by turn, and the later ones start with the least served.
  var dealt = List.filled(6, 0), left = 3 * slots
  for step in 0..60 {
    at = if step < 6 { (turn + step) % 6 } else { by_lead[step % 6] }
    if left > 0 and demands[at].1 + dealt[at] < demands[at].0 {
      dealt[at] += 1
      left -= 1
    }
  }

  expect shared_out(demands, 3 * slots, 6, u16(turn % 6), ahead).0 == dealt
}

test "however tight the frame, a waiting terminal is served within one round" (
  frames: [([(Few, Few); 6], Few, Few); 6],
  waiting: Few,
  first_turn: u16,
) {
  var turn = first_turn, served = 0
  for (pairs, slots, places) in frames {
    var demands = demands_of(pairs)
    demands[waiting % 6] = (1, 0)
    (extras, next_turn) = shared_out(demands, 1 + slots * slots, 1 + places / 3, turn)
    expect extras.sum() <= 1 + slots * slots
    expect [0, 1, 2, 3, 4, 5].count(i => demands[i].1 == 0 and extras[i] > 0) <= 1 + places / 3
    served += extras[waiting % 6]
    turn = u16(next_turn)
  }

  expect served > 0
}
