const small = Network {
  carriers: 3,
  slots_per_frame: 4,
  slot_bytes: 10,
  terminals: 5,
  max_plan_bytes: 24,
}

fn plan_of(sizes: [Int], network: Network = small) -> Plan {
  var plan = Plan.empty(network, 0)
  for terminal, slots in sizes {
    if slots > 0 { plan.add(Grant { terminal: u16(terminal), slots }) }
  }

  plan
}

test "a grant that runs off one carrier continues on the next" {
  plan = plan_of([3, 0, 3, 2])
  expect plan.bursts == [
    Burst { terminal: 0, carrier: 0, first_slot: 0, slots: 3 },
    Burst { terminal: 2, carrier: 1, first_slot: 0, slots: 2 },
    Burst { terminal: 2, carrier: 0, first_slot: 3, slots: 1 },
    Burst { terminal: 3, carrier: 1, first_slot: 2, slots: 2 },
  ]

  expect plan.idle_slots() == 4
}

test "a grant is refused if it's out of order, for a stranger, or too large" {
  plan = plan_of([4, 4, 1])
  expect plan.can_add(Grant { terminal: 3, slots: 3 })
  expect not plan.can_add(Grant { terminal: 3, slots: 4 })
  expect not plan.can_add(Grant { terminal: 2, slots: 1 })
  expect not plan.can_add(Grant { terminal: 5, slots: 1 })
  expect not plan_of([]).can_add(Grant { terminal: 0, slots: 5 })
}

test "in every small plan, no slot is shared and no terminal is on two carriers at once" {
  for code in 0..5.pow(5) {
    sizes = List.filled_by(5, terminal => code / 5.pow(terminal) % 5)
    if sizes.sum() > 12 { continue }

    plan = plan_of(sizes)
    var taken = Set<(Int, Int)>(), busy = Set<(TerminalId, Int)>()
    for burst in plan.bursts {
      for slot in burst.first_slot..burst.first_slot + burst.slots {
        expect burst.carrier < 3 and slot < 4
        expect taken.add((burst.carrier, slot)) and busy.add((burst.terminal, slot))
      }
    }

    for terminal, slots in sizes {
      expect plan.bursts_of(u16(terminal)).sum(burst => burst.slots) == slots
    }

    expect plan.grants().map(grant => Int(grant.slots)) == sizes.filter(slots => slots > 0)
    expect plan.idle_slots() == 12 - sizes.sum()
  }
}

fn with_checksum(network: Network, body: [u8]) -> List<u8> {
  concat([body, checksum(network, body).be_bytes()])
}

test "the format, worked by hand" {
  // The count is 3 and both shifts are 0. The gaps 0, 1, 0 and the sizes 2, 2, 1 are then in unary:
  // 1 001, 01 001, 1 01.
  body: List<u8> = [0, 0, 0, 0, 0, 0, 0, 0b1, 0b1_0000_000, 0b0_1001_010, 0b01_101_000]
  expect plan_of([3, 0, 3, 2]).encode() == with_checksum(small, body)
}

// Spreads grants evenly from the last id down, with the whole frame among them. That makes the
// sums of the gaps and of the sizes as large as they can be.
fn crowded_plan(network: Network, frame: Frame, count: Int) -> Plan {
  var plan = Plan.empty(network, frame)
  for i in 0..count {
    plan.add(Grant {
      terminal: u16((i + 1) * network.terminals / count - 1),
      slots: min(plan.idle_slots() / (count - i), network.slots_per_frame),
    })
  }

  plan
}

test "the fullest plan is within its budget, and reads back" (network: Network, frame: Frame) {
  set_time_limit(120s)
  plan = crowded_plan(network, frame, min(Plan.max_grants(network), network.total_slots()))
  expect plan.encode().size <= network.max_plan_bytes
  expect Plan.decode(network, plan.encode()) == plan
}

test "any grants read back" (network: Network, grants: List<Grant>) {
  var plan = Plan.empty(network, 7)
  for grant in grants.sorted_by(grant => grant.terminal) {
    if plan.can_add(grant) { plan.add(grant) }
  }

  expect Plan.decode(network, plan.encode()) == plan
}

test "the smallest budget holds two grants on the largest network" {
  network = Network { ..small, carriers: 255, slots_per_frame: 65_535, terminals: 65_536 }
  expect Plan.max_grants(network) == 2
}

test "a busy plan takes about ten bits for each terminal that it serves" {
  network = Network {
    ..small,
    carriers: 8,
    slots_per_frame: 256,
    terminals: 1_000,
    max_plan_bytes: 256,
  }

  expect Plan.max_grants(network) >= 200
}

test "a plan is refused if any bit is flipped or it's cut short" {
  encoded = plan_of([3, 0, 3, 2]).encode()
  for size in 0..encoded.size {
    expect Plan.decode(small, encoded[..size]) fails :bad_checksum
  }

  for bit in 0..8 * encoded.size {
    var damaged = copy encoded
    damaged[bit / 8] ^= u8(1) << (bit % 8)
    expect Plan.decode(small, damaged) fails :bad_checksum
  }
}

test "a terminal that was set up with another shape refuses the plan" {
  other = each(
    Network { ..small, carriers: 4 },
    Network { ..small, slots_per_frame: 5 },
    Network { ..small, slot_bytes: 11 },
    Network { ..small, terminals: 6 },
  )

  expect Plan.decode(other, plan_of([3, 0, 3, 2]).encode()) fails :bad_checksum
}

test "impossible grants are refused, even with a right checksum" {
  roomy = Network { ..small, slots_per_frame: 9, terminals: 9 }
  sizes: List<Int> = each([0, 0, 0, 0, 0, 1], [5], [4, 4, 4, 1])
  encoded = plan_of(sizes, roomy).encode()
  expect Plan.decode(small, with_checksum(small, encoded[..encoded.size - 4])) fails :malformed
}

test "a plan with a byte too many or too few is refused" {
  encoded = plan_of([3, 0, 3, 2]).encode()
  body = encoded[..encoded.size - 4]
  expect Plan.decode(small, with_checksum(small, concat([body, [u8(0)]]))) fails :malformed
  expect Plan.decode(small, with_checksum(small, body[..body.size - 1])) fails :malformed
}

test "any bytes are refused, or are a plan that fits" (count: u8, rest: List<u8>) {
  header: List<u8> = [0, 0, 0, 0, 0, 0, 0, count % 4]
  plan = Plan.decode(small, with_checksum(small, header + rest)) catch e {
    expect e == :malformed
    return
  }

  expect plan.idle_slots() >= 0
}
