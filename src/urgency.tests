import random
import ./leads { Leads }
import ./plan { Grant, Plan }
import ./report { Report }
import ./scheduler { Scheduler }
import ./sharing { share_spare }

// Returns what each claimant gets in each of 240 frames that are all alike. The first few have a
// place by a guarantee, and the plan is full.
fn turns_taken(
  claims: [Int],
  holders: Int,
  spare_slots: Size,
  free_places: Size,
) -> List<List<Int>> {
  network = Network {
    carriers: 8,
    slots_per_frame: 99,
    slot_bytes: 12,
    terminals: 99,
    max_plan_bytes: 24,
  }

  var urgency = Urgency.new(network)
  List.filled_by(240, at => {
    var requests = List.filled_by(claims.size, id => {
      Request {
        terminal: u16(id),
        wanted: 99,
        guaranteed: u16(id < holders),
        claimed: u16(claims[id]),
      }
    })

    spare = Room { slots: spare_slots, places: free_places }
    _ = urgency.meet_claims(edit requests, spare, names_everyone: false, frame: 1 + at)
    requests.map(request => Int(request.urgent))
  })
}

fn first_turns(
  claims: [Int],
  holders: Int,
  spare_slots: Size,
  free_places: Size,
) -> List<List<Int>> {
  turns_taken(claims, holders, spare_slots, free_places).first_items(3)
}

test first_turns {
  // There's enough for every claim.
  [2, 0, 3], 0, 10, 4   => [[2, 0, 3], [2, 0, 3], [2, 0, 3]]

  // What a small claim leaves goes to the others, and the odd slot goes by turns.
  [9, 1, 9], 0, 13, 6   => [[3, 1, 2], [2, 1, 3], [3, 1, 2]]

  // The same two always share a plan, and still take turns at its odd slot.
  [9, 9, 9, 9], 0, 6, 5 => [[2, 1, 0, 0], [0, 0, 2, 1], [1, 2, 0, 0]]

  // There's no place for claims, which those with guarantees don't need.
  [9, 9, 9], 2, 6, 1    => [[2, 1, 0], [1, 2, 0], [2, 1, 0]]

  // A place that comes with no slot doesn't use up a turn.
  [9, 9, 9], 1, 2, 2    => [[1, 0, 0], [0, 1, 0], [0, 0, 1]]

  // Half of one slot is none.
  [9], 1, 1, 9          => [[0], [0], [0]]
}

test "equal claimants are served in rounds, and get equal totals" {
  set_time_limit(120s)
  for claimants in 1..=9 {
    for slots in 1..=9 {
      for places in 1..=5 {
        frames = turns_taken(List.filled(claimants, 9), 0, 2 * slots, 2 * places)
        round = claimants.ceil_div(min(slots, places))
        totals = List.filled_by(claimants, id => frames.sum(shares => shares[id])).sorted()
        expect totals[claimants - 1] - totals[0] <= slots
        for id in 0..claimants {
          for start in 0..=frames.size - round {
            expect frames[start..start + round].any(shares => shares[id] > 0)
          }
        }
      }
    }
  }
}

const villages = 12

// Works from the written rules, a slot at a time. Each line has every village, the next first.
type Model {
  network: Network,
  allowances: [Int; villages] = [0; villages],
  place_line: List<Int> = List.filled_by(villages, id => id),
  odd_slot_line: List<Int> = List.filled_by(villages, id => id),
  leads: Leads,
  first_turn: TerminalId = 0,
}

fn go_to_the_back(edit line: List<Int>, ids: [Int]) {
  line = line.filter(id => not ids.has(id)) + ids
}

// Returns the slots that meet each village's claim.
fn Model.meet(
  edit self,
  claims: [Int],
  guaranteed: [Int],
  names_everyone: Bool,
) -> [Int; villages] {
  var slots = (@network.total_slots() - guaranteed.sum()) / 2, met = [0; villages]
  free_places = Plan.max_grants(@network) - guaranteed.count(each => each > 0)
  waiting = @place_line.filter(id => claims[id] > 0 and guaranteed[id] == 0)
  admitted = copy waiting.first_items(if names_everyone { villages } else { free_places / 2 })
  while slots > 0 {
    wanting =
      @odd_slot_line.filter(id => met[id] < claims[id] and (guaranteed[id] > 0 or admitted.has(id)))
    if wanting.is_empty() { break }
    for id in wanting.first_items(slots) { met[id] += 1 }
    if slots < wanting.size { go_to_the_back(edit @odd_slot_line, wanting[..slots]) }
    slots -= wanting.size
  }

  if admitted.size < waiting.size {
    go_to_the_back(edit @place_line, admitted.filter(id => met[id] > 0))
  }

  met
}

// Returns what the scheduler should grant next. The rest has to be shared as if the slots that met
// claims were guaranteed, so the last step is told that they are, and nothing of urgency.
fn Model.next_grants(edit self, scheduler: Scheduler) -> List<Grant> {
  ids = List.filled_by(villages, id => u16(id))
  frame = scheduler.next_frame()
  wanted = ids.map(id => min(scheduler.uncovered_slots(id), @network.slots_per_frame))
  guaranteed = ids.map(id => min(wanted[id], scheduler.guaranteed_slots(id, frame)))
  claims = ids.map(id => {
    beyond = max(scheduler.uncovered_urgent_slots(id) - guaranteed[id], 0)
    min(min(beyond, @allowances[id]), @network.slots_per_frame - guaranteed[id])
  })

  waiting = ids.filter(id => wanted[id] > 0)
  names_everyone = waiting.size <= Plan.max_grants(@network)
  met = @meet(claims, guaranteed, names_everyone)
  var requests = waiting.map(id => Request {
    terminal: id,
    wanted: u16(wanted[id]),
    guaranteed: u16(guaranteed[id] + met[id]),
  })

  slots = @network.total_slots() - requests.sum(request => request.granted())
  places = Plan.max_grants(@network) - requests.count(request => request.granted() > 0)
  @first_turn = share_spare(
    edit requests,
    edit @leads,
    Room { slots, places },
    names_everyone,
    @first_turn,
    frame,
  )
  requests
    .filter(request => request.granted() > 0)
    .map(request => Grant { terminal: request.terminal, slots: request.granted() })
}

type Tight = Int where 1 <= it <= 12
type Budget = Int where 24 <= it <= 32

test "plans agree with a model, however backlogs, rates and allowances change" (
  carriers: Tight,
  slots_per_frame: Tight,
  max_plan_bytes: Budget,
  talkers: Tight,
  seed: u32,
) {
  set_time_limit(120s)
  network = Network { carriers, slots_per_frame, slot_bytes: 12, terminals: 600, max_plan_bytes }
  var scheduler = Scheduler.new(network), rng = random.new(seed)
  var model = Model { network, leads: Leads.new(network) }
  _ = scheduler.next_plan()
  for frame in 0..40 {
    for id in 0..talkers {
      if rng.chance(0.2) {
        model.allowances[id] = rng.below(16) >> rng.below(3)
        scheduler.set_urgent_allowance(u16(id), u32(model.allowances[id]))
      }

      if rng.chance(0.05) {
        rate = rng.below(10 * slots_per_frame + 1) >> rng.below(8)
        scheduler.set_guarantee(u16(id), u32(rate)) catch :carriers_full | :plan_full {}
      }

      if rng.chance(0.7) {
        (backlog, urgent_backlog) =
          (u32(rng.below(256) >> rng.below(9)), u32(rng.below(256) >> rng.below(9)))
        scheduler.receive(Report {
          terminal: u16(id),
          frame: max(frame - rng.below(3), 0),
          backlog,
          urgent_backlog,
        })
      }
    }

    expected = model.next_grants(scheduler)
    expect scheduler.next_plan().grants() == expected
  }
}
