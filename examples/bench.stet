// Times the gateway and the terminals under overload, on three sizes of network.
import random
import satslots { Network, Plan, Reassembler, Report, Scheduler, Terminal }

const islands = Network {
  carriers: 4,
  slots_per_frame: 128,
  slot_bytes: 128,
  terminals: 250,
  max_plan_bytes: 128,
}

const ocean = Network {
  ..islands,
  carriers: 16,
  slots_per_frame: 512,
  terminals: 5_000,
  max_plan_bytes: 1_024,
}

const largest = Network {
  ..islands,
  carriers: 255,
  slots_per_frame: 65_535,
  terminals: 65_536,
  max_plan_bytes: 100_000,
}

// Every terminal reports in every frame, 24 frames late, and a quarter of them have guarantees. In
// a flood, they all have allowances and as much again of urgent backlog.
fn time_gateway(network: Network, frames: Int, is_flood: Bool = false) {
  var scheduler = Scheduler.new(network), rng = random.new(1)
  for id in 0..network.terminals by 4 { scheduler.set_guarantee(u16(id), 30) }
  for id in 0..if is_flood { network.terminals } else { 0 } {
    scheduler.set_urgent_allowance(u16(id), 200)
  }

  for _ in 0..24 { _ = scheduler.next_plan() }

  fair_share = network.total_slots() * network.payload_bytes() / network.terminals
  backlogs = List.filled_by(network.terminals, _ => u32(rng.below(64 * fair_share)))
  var reporting = 0s, planning = 0s, decoding = 0s, grants = 0, plan_bytes = 0
  for _ in 0..frames {
    start = Clock.monotonic()
    frame = scheduler.next_frame() - 24
    for id, backlog in backlogs {
      scheduler.receive(Report {
        terminal: u16(id),
        frame,
        backlog,
        urgent_backlog: if is_flood { backlog } else { 0 },
      })
    }

    reported = Clock.monotonic()
    broadcast = scheduler.next_plan().encode()
    planned = Clock.monotonic()
    plan = Plan.decode(network, broadcast)
    decoding += Clock.monotonic() - planned
    planning += planned - reported
    reporting += reported - start
    grants += plan.grants().size
    plan_bytes += broadcast.size
  }

  kind = if is_flood { "flooding terminals" } else { "terminals" }
  Console.print(
    "{network.terminals} {kind}, {grants / frames} grants in {plan_bytes / frames} bytes"
  )
  Console.print(
    "  reports {reporting / frames}, plan {planning / frames}, decode {decoding / frames}"
  )
}

// Every terminal has a large backlog, and each plan is taken back this many frames after it's made.
fn time_taking_back(network: Network, frames_late: Int) {
  var scheduler = Scheduler.new(network), taking_back = 0s
  for _ in 0..network.max_report_age { _ = scheduler.next_plan() }
  for _ in 0..200 {
    frame = scheduler.next_frame() - 1
    for id in 0..network.terminals {
      scheduler.receive(Report { terminal: u16(id), frame, backlog: 1_000_000 })
    }

    plan = scheduler.next_plan()
    start = Clock.monotonic()
    scheduler.take_back_plan(plan.frame - frames_late)
    taking_back += Clock.monotonic() - start
  }

  Console.print(
    "{network.terminals} terminals, taking back {frames_late} frames late: {taking_back / 200}"
  )
}

// Queues packets, cuts them into slots and puts them back together.
fn time_packets(packet_size: Size) {
  var scheduler = Scheduler.new(ocean), reassembler = Reassembler.new(ocean)
  var terminal = Terminal.new(ocean, 0), delivered = 0
  packet = List.filled(packet_size, u8(7))
  start = Clock.monotonic()
  for _ in 0..5_000 {
    while terminal.backlog() < 200_000 { terminal.enqueue(packet) }
    for sent in terminal.fill_bursts(scheduler.next_plan().encode()) {
      reassembler.receive(0, sent.bytes, whole => { delivered += whole.size })
    }

    if terminal.report() is some(report) { scheduler.receive(report) }
  }

  Console.print(
    "packets of {packet_size} bytes: {delivered / (Clock.monotonic() - start).micros()} MB/s"
  )
}

fn main() {
  time_gateway(islands, 100_000)
  time_gateway(ocean, 5_000)
  time_gateway(largest, 300)
  time_gateway(ocean, 1_000, is_flood: true)
  time_gateway(largest, 100, is_flood: true)
  time_taking_back(largest, frames_late: 0)
  time_taking_back(largest, frames_late: 126)
  time_packets(40)
  time_packets(1_400)
}
