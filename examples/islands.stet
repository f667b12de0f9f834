// Eight villages share three carriers, with 12 frames of delay each way. This runs the same traffic
// twice: once as the package is meant to be used, and once taking each late report at face value.
import random
import satslots { Network, Plan, Reassembler, Report, Scheduler, Terminal, Transmission }

const network = Network {
  carriers: 3,
  slots_per_frame: 24,
  slot_bytes: 128,
  terminals: 8,
  max_plan_bytes: 24,
}

const one_way_frames = 12
const frames = 2_000

// In each frame, a village has this chance of starting an upload of so many packets.
table Village | title: Str   | guarantee: u32 | chance: F64 | packets: Int | packet_size: Int {
  funafuti    | "Funafuti"   | 1_000          | 0.030       | 60           | 1_400
  vaitupu     | "Vaitupu"    | 500            | 0.025       | 60           | 1_400
  nanumea     | "Nanumea"    | 200            | 0.900       | 1            | 160
  niutao      | "Niutao"     | 0              | 0.025       | 40           | 1_400
  nui         | "Nui"        | 0              | 0.030       | 20           | 1_400
  nukufetau   | "Nukufetau"  | 0              | 0.020       | 30           | 1_400
  nukulaelae  | "Nukulaelae" | 40             | 0.100       | 2            | 300
  niulakita   | "Niulakita"  | 10             | 0.050       | 1            | 80
}

data Traffic { sent: Int = 0, delivered: Int = 0, frames_waited: Int = 0 }

type Outcome {
  traffic: List<Traffic> = Village.all.map(_ => Traffic {}),
  plans: List<Plan> = [],
  used_slots: Int = 0,
  empty_slots: Int = 0,
}

// What leaves the terminals in one frame.
data Uplink { transmissions: List<Transmission> = [], reports: List<Report> = [] }

fn simulate_islands(is_naive: Bool) -> Outcome {
  var scheduler = Scheduler.new(network), reassembler = Reassembler.new(network)
  for village in Village.all {
    scheduler.set_guarantee(u16(Int(village)), village.guarantee)
  }

  var terminals = Village.all.map(village => Terminal.new(network, u16(Int(village))))
  var downlink = Deque<List<u8>>(), uplink = Deque<Uplink>()
  var rng = random.new(1), outcome = Outcome {}
  for now in 0..frames {
    for id, village in Village.all {
      if not rng.chance(village.chance) { continue }

      // Each packet carries the time at which it was queued.
      var packet = List.filled(village.packet_size, u8(0))
      packet.store_be32(0, u32(now))
      for _ in 0..village.packets { terminals[id].enqueue(packet) }
      outcome.traffic[id].sent += village.packets
    }

    if uplink.size >= one_way_frames and uplink.pop_front() is some(arrived) {
      for report in arrived.reports {
        // A report that claims to know of every plan gets no correction.
        scheduler.receive(if is_naive { Report { ..report, frame: now - 1 } } else { report })
      }

      for sent in arrived.transmissions {
        edit traffic = outcome.traffic[sent.burst.terminal]
        reassembler.receive(sent.burst.terminal, sent.bytes, packet => {
          traffic.delivered += 1
          traffic.frames_waited += now - packet.load_be32(0)
        })
      }
    }

    plan = scheduler.next_plan()
    downlink.push_back(plan.encode())
    outcome.plans.push(plan)
    if downlink.size > one_way_frames and downlink.pop_front() is some(broadcast) {
      uplink.push_back(run_terminals(edit terminals, broadcast, edit outcome))
    }
  }

  outcome
}

fn run_terminals(edit terminals: [Terminal], broadcast: [u8], edit outcome: Outcome) -> Uplink {
  var uplink = Uplink {}
  for edit terminal in terminals {
    needed = network.slots_for(terminal.backlog())
    transmissions = terminal.fill_bursts(broadcast)
    granted = transmissions.sum(sent => Int(sent.burst.slots))
    outcome.used_slots += min(granted, needed)
    outcome.empty_slots += max(granted - needed, 0)
    uplink.transmissions.append(transmissions)
    if terminal.report() is some(report) { uplink.reports.push(report) }
  }

  uplink
}

fn print_plan(plan: Plan) {
  var rows = List.filled(network.carriers, List.filled(network.slots_per_frame, u8('.')))
  for burst in plan.bursts {
    rows[burst.carrier][burst.first_slot..][..burst.slots].fill(u8(Int('A') + burst.terminal))
  }

  Console.print("The plan for frame {plan.frame} takes {plan.encode().size} bytes:")
  for carrier, row in rows { Console.print("  carrier {carrier}  {row.utf8_lossy()}") }
}

fn print_outcome(title: Str, outcome: Outcome) {
  Console.print(
    "\n{title}: {outcome.used_slots} slots carried data and {outcome.empty_slots} went empty"
  )
  for id, traffic in outcome.traffic {
    name = "{Char(u8(Int('A') + id))} {Village.all[id].title}".pad_end(14)
    count = "{traffic.delivered} of {traffic.sent}".pad_start(12)
    wait = if traffic.delivered > 0 { "{traffic.frames_waited / traffic.delivered}" } else { "-" }
    Console.print("  {name}{count} packets, in {wait} frames on average")
  }
}

fn main() {
  corrected = simulate_islands(is_naive: false)
  if corrected.plans.max_by(plan => plan.bursts.size) is some(busiest) { print_plan(busiest) }
  print_outcome("Allowing for outstanding grants", corrected)
  print_outcome("Taking reports at face value", simulate_islands(is_naive: true))
}
