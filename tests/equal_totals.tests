// Busy terminals' totals over every frame, beside neighbors that send at regular times.

import random
import satslots { Network, Plan, Report }
import ./helpers/networks { six_places }
import ./helpers/planning { gateway }

const payload = 126

fn network_of(carriers: Int, slots_per_frame: Int, max_plan_bytes: Int) -> Network {
  Network { ..six_places, carriers, slots_per_frame, max_plan_bytes }
}

// A regular sender gains this many slots' worth in each frame that's a multiple of its period.
data Rhythm { period: Int, slots: Int = 1 }

type Sender = busy | regular(Rhythm)

fn crowd_of(busy: Size, regular: Size, rhythm: Rhythm) -> List<Sender> {
  List.filled(busy, Sender.busy) + List.filled(regular, Sender.regular(rhythm))
}

data Served { sender: Sender, needed: Int = 0, granted: Int = 0 }

// Before each plan, every sender reports for the frame before. Its id is its position in the crowd.
fn serve(network: Network, crowd: [Sender], frames: Int) -> List<Served> {
  var scheduler = gateway(network), everyone = crowd.map(sender => Served { sender })
  for frame in 1..=frames {
    for id in 0..crowd.size {
      edit one = everyone[id]
      if one.sender is :regular(rhythm) and frame % rhythm.period == 0 {
        one.needed += rhythm.slots
      }

      waiting = if one.sender is :busy { 1_000_000 } else { one.needed - one.granted }
      scheduler.receive(Report {
        terminal: u16(id),
        frame: frame - 1,
        backlog: u32(payload * waiting),
      })
    }

    for burst in scheduler.next_plan().bursts { everyone[burst.terminal].granted += burst.slots }
  }

  everyone
}

// Returns the totals of the least served busy terminal and of the best served.
fn busy_extremes(everyone: [Served]) -> (Int, Int) {
  totals = everyone.filter(one => one.sender is :busy).map(one => one.granted).sorted()
  (totals[0], totals[totals.size - 1])
}

test "busy terminals get the same total when plans can only sometimes name everyone" {
  set_time_limit(120s)
  (network, crowd) = each(
    (network_of(1, 8, max_plan_bytes: 24), crowd_of(3, 12, Rhythm { period: 2 })),
    (network_of(4, 8, max_plan_bytes: 48), crowd_of(15, 80, Rhythm { period: 3 })),
  )

  everyone = serve(network, crowd, frames: 20_000)
  (least, most) = busy_extremes(everyone)
  expect 10 * least >= 9 * most
  expect everyone.all(one => 100 * one.granted >= 95 * one.needed)
}

// The crowd may have fewer senders than a plan has places, or several times as many.
test "busy terminals get the same total, whatever their ids and their neighbors' rhythms" (
  seed: u32,
) {
  set_time_limit(120s)
  var rng = random.new(seed)
  network = network_of(1 + rng.below(6), 1 + rng.below(8), max_plan_bytes: 24)
  places = Plan.max_grants(network)
  var crowd = List.filled(2 + rng.below(places), Sender.busy)
  for _ in 0..=rng.below(2) {
    rhythm = Rhythm { period: 1 + rng.below(6), slots: 1 + (rng.below(8) >> rng.below(6)) }
    crowd.grow_by(rng.below(places + 3), :regular(rhythm))
  }

  if rng.chance(0.5) { rng.shuffle(edit crowd) }
  (least, most) = busy_extremes(serve(network, crowd, frames: 1_000))
  expect 10 * least >= 9 * most
}

fn expect_same_totals(network: Network, crowd: [Sender], frames: Int = 3_000) {
  // README.md allows unequal totals when there are no more places than carriers.
  expect Plan.max_grants(network) > network.carriers
  (least, most) = busy_extremes(serve(network, crowd, frames))
  expect 10 * least >= 9 * most
}

test "a busy terminal gains nothing by sharing its turns with small senders" {
  network = network_of(8, 3, max_plan_bytes: 24)
  expect_same_totals(network, crowd_of(5, 11, Rhythm { period: 1 }))
}

test "busy terminals stay level with each other while they're all ahead of a crowd" {
  network = network_of(11, 1, max_plan_bytes: 24)
  expect_same_totals(network, crowd_of(7, 36, Rhythm { period: 4 }))
}

test "a busy terminal gains nothing by having its turns in the most crowded frames" {
  network = network_of(11, 2, max_plan_bytes: 25)
  expect_same_totals(network, crowd_of(6, 11, Rhythm { period: 3, slots: 3 }))
}

// Few mixes fall into step with the turn, so these are all tried, and not drawn.
test "busy terminals get the same total when there's just one more place than there are carriers" {
  set_time_limit(120s)
  network = each(network_of(11, 1, 24), network_of(11, 2, 25), network_of(9, 4, 25))
  rhythm = Rhythm { period: each(3, 4), slots: network.slots_per_frame + each(0, 1) }
  expect_same_totals(network, crowd_of(each(5, 6), 8 + 3 * each(0..12), rhythm), frames: 600)
}
