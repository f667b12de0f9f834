const small = Network { carriers: 3, slots_per_frame: 4, slot_bytes: 10, terminals: 5 }

fn plan_of(sizes: [Int]) -> Plan {
  var plan = Plan.empty(small, 0)
  for terminal, slots in sizes {
    if slots > 0 { plan.add(Grant { terminal: u16(terminal), slots }) }
  }

  plan
}

test "a grant that runs off one carrier continues on the next" {
  plan = plan_of([3, 0, 3, 2])
  expect plan.bursts == [
    Burst { terminal: 0, carrier: 0, first_slot: 0, slots: 3 },
    Burst { terminal: 2, carrier: 1, first_slot: 0, slots: 2 },
    Burst { terminal: 2, carrier: 0, first_slot: 3, slots: 1 },
    Burst { terminal: 3, carrier: 1, first_slot: 2, slots: 2 },
  ]

  expect plan.idle_slots() == 4
}

test "a grant is refused if it's out of order, for a stranger, or too large" {
  plan = plan_of([4, 4, 1])
  expect plan.can_add(Grant { terminal: 3, slots: 3 })
  expect not plan.can_add(Grant { terminal: 3, slots: 4 })
  expect not plan.can_add(Grant { terminal: 2, slots: 1 })
  expect not plan.can_add(Grant { terminal: 5, slots: 1 })
  expect not plan_of([]).can_add(Grant { terminal: 0, slots: 5 })
}

test "in every small plan, no slot is shared and no terminal is on two carriers at once" {
  for code in 0..5.pow(5) {
    sizes = List.filled_by(5, terminal => code / 5.pow(terminal) % 5)
    if sizes.sum() > 12 { continue }

    plan = plan_of(sizes)
    var taken = Set<(Int, Int)>(), busy = Set<(TerminalId, Int)>()
    for burst in plan.bursts {
      for slot in burst.first_slot..burst.first_slot + burst.slots {
        expect burst.carrier < 3 and slot < 4
        expect taken.add((burst.carrier, slot)) and busy.add((burst.terminal, slot))
      }
    }

    for terminal, slots in sizes {
      expect plan.bursts_of(u16(terminal)).sum(burst => burst.slots) == slots
    }

    expect plan.grants().map(grant => Int(grant.slots)) == sizes.filter(slots => slots > 0)
    expect plan.idle_slots() == 12 - sizes.sum()
  }
}
