// Runs a gateway and its terminals over a link that delays and loses things, with everything
// passed as bytes, and looks for harm in what's really transmitted.

import random
import satslots { Network, PacketClass, Reassembler, Report, Scheduler, Terminal, Transmission }

// Each slot carries 30 bytes, and a plan has no room to name all the villages.
const network = Network {
  carriers: 3,
  slots_per_frame: 8,
  slot_bytes: 32,
  terminals: 1_000,
  max_plan_bytes: 24,
}

const villages = 10

// Each loss is a probability. A report takes up to `delay` frames, so some overtake others. A
// plan is lost at one terminal, but a broadcast that fails reaches none, and the host finds out.
data Weather {
  delay: Int,
  plan_loss: F64 = 0.0,
  report_loss: F64 = 0.0,
  burst_loss: F64 = 0.0,
  broadcast_failure: F64 = 0.0,
}

// The packets of one class.
type Traffic { sent: List<List<u8>> = [], delivered: List<List<u8>> = [] }

type Village { terminal: Terminal, by_class: [Traffic; 2] = [Traffic {}, Traffic {}] }

type Link {
  weather: Weather,
  rng: random.Rng,
  has_urgent_packets: Bool = false,
  scheduler: Scheduler = Scheduler.new(network),
  reassembler: Reassembler = Reassembler.new(network),
  villages: List<Village> =
    List.filled_by(villages, id => Village { terminal: Terminal.new(network, u16(id)) }),
  plans_on_the_way: Deque<List<u8>?> = Deque(),

  // Each report has the frame in which it will arrive.
  reports_on_the_way: List<(Int, List<u8>)> = [],
  refused_reports: Int = 0,

  // The frames whose plans never went out.
  failed_frames: List<Int> = [],
}

fn Link.run(edit self, frames: Int, packet_chance: F64) {
  for _ in 0..frames {
    for edit village in @villages {
      if not @rng.chance(packet_chance) { continue }
      size = 2 + @rng.below(200)
      class: PacketClass = if @has_urgent_packets and @rng.chance(0.4) {
        :urgent
      } else {
        :ordinary
      }

      edit sent = village.by_class[Int(class)].sent
      packet = concat([[u8(sent.size)], @rng.bytes(size)])
      village.terminal.enqueue(packet, class)
      sent.push(packet)
    }

    @run_gateway()
    if @plans_on_the_way.size > @weather.delay and @plans_on_the_way.pop_front() is some(plan) {
      @run_terminals(plan)
    }
  }
}

fn Link.run_gateway(edit self) {
  now = @scheduler.next_frame()
  for (arrival, report) in @reports_on_the_way {
    if arrival > now { continue }
    _ = @scheduler.receive(Report.decode(report)) catch :too_old { @refused_reports += 1 }
  }

  @reports_on_the_way.retain(((arrival, _)) => arrival > now)
  broadcast = @scheduler.next_plan().encode()
  expect broadcast.size <= 24
  has_failed = @rng.chance(@weather.broadcast_failure)
  @plans_on_the_way.push_back(if has_failed { none } else { broadcast })
  if has_failed { @failed_frames.push(now) }

  // The host takes those back at once, late, more than once or never.
  for frame in @failed_frames {
    if now - frame < 40 and @rng.chance(if frame == now { 0.5 } else { 0.05 }) {
      @scheduler.take_back_plan(frame)
    }
  }
}

fn Link.run_terminals(edit self, plan: List<u8>?) {
  var on_air = List<Transmission>()
  for edit village in @villages {
    if plan is some(broadcast) and not @rng.chance(@weather.plan_loss) {
      (ordinary, urgent) = (village.terminal.backlog(), village.terminal.backlog(:urgent))
      transmissions = village.terminal.fill_bursts(broadcast)

      // If any bytes had been granted twice, a slot would have nothing to carry.
      slots = transmissions.sum(sent => Int(sent.burst.slots))
      expect slots <= Int(ordinary).ceil_div(30) + Int(urgent).ceil_div(30)
      expect village.terminal.backlog(:urgent) == 0
        or ordinary - village.terminal.backlog() <= 30 * slots.ceil_div(9)
      on_air.append(transmissions)
    }

    if village.terminal.report() is some(report) and not @rng.chance(@weather.report_loss) {
      arrival = @scheduler.next_frame() + @rng.below(1 + @weather.delay)
      @reports_on_the_way.push((arrival, report.encode()))
    }
  }

  expect_no_collisions(on_air)
  for sent in on_air {
    if @rng.chance(@weather.burst_loss) { continue }
    edit village = @villages[sent.burst.terminal]
    @reassembler.receive_with_class(sent.burst.terminal, sent.bytes, (packet, class) => {
      village.by_class[Int(class)].delivered.push(packet)
    })
  }
}

fn Link.traffic(self) -> List<Traffic> { @villages.flat_map(village => village.by_class) }

fn expect_no_collisions(on_air: [Transmission]) {
  var taken = Set<(Int, Int)>(), busy = Set<(u16, Int)>()
  for sent in on_air {
    burst = sent.burst
    for slot in burst.first_slot..burst.first_slot + sent.bytes.size / 32 {
      expect burst.carrier < 3 and slot < 8
      expect taken.add((burst.carrier, slot)) and busy.add((burst.terminal, slot))
    }
  }
}

type Delay = Int where 0 <= it <= 20

test "every packet arrives and no slot is wasted, though plans and reports are lost" (
  seed: u32,
  delay: Delay,
  is_stormy: Bool,
  has_urgent_packets: Bool,
) {
  set_time_limit(120s)
  loss = if is_stormy { 0.3 } else { 0.0 }
  var link = Link {
    weather: Weather { delay, plan_loss: loss, report_loss: loss },
    rng: random.new(seed),
    has_urgent_packets,
  }

  link.scheduler.set_guarantee(3, 100)
  link.scheduler.set_guarantee(7, 5)
  for id in 2..8 { link.scheduler.set_urgent_allowance(u16(id), u32(id)) }
  link.run(25, 0.6)
  link.weather = Weather { delay }
  link.run(110, 0.0)
  expect link.refused_reports == 0
  for traffic in link.traffic() { expect traffic.delivered == traffic.sent }
}

test "every packet arrives and no slot is wasted, whenever failed broadcasts are taken back" (
  seed: u32,
  delay: Delay,
  is_stormy: Bool,
) {
  set_time_limit(120s)
  loss = if is_stormy { 0.2 } else { 0.0 }
  var link = Link {
    weather: Weather { delay, plan_loss: loss, report_loss: loss, broadcast_failure: 0.3 },
    rng: random.new(seed),
    has_urgent_packets: true,
  }

  link.scheduler.set_guarantee(3, 100)
  for id in 2..8 { link.scheduler.set_urgent_allowance(u16(id), u32(id)) }
  link.run(50, 0.3)
  link.weather = Weather { delay }
  link.run(110, 0.0)
  for traffic in link.traffic() { expect traffic.delivered == traffic.sent }
}

test "when bursts are lost, what arrives is intact and in order" (
  seed: u32,
  has_urgent_packets: Bool,
) {
  set_time_limit(120s)
  var link = Link {
    weather: Weather { delay: 3, burst_loss: 0.2 },
    rng: random.new(seed),
    has_urgent_packets,
  }

  link.run(40, 0.4)
  expect link.traffic().any(traffic => not traffic.delivered.is_empty())
  for traffic in link.traffic() {
    expect traffic.delivered == traffic.sent.filter(packet => traffic.delivered.has(packet))
  }
}

test "service resumes after the gateway restarts" {
  var link = Link { weather: Weather { delay: 5 }, rng: random.new(1) }
  link.run(30, 0.6)

  // The old scheduler's plans are still on their way, so reports from before them can't be used.
  link.scheduler = Scheduler.new(network, link.scheduler.next_frame())
  link.run(80, 0.0)
  expect link.refused_reports > 0
  for traffic in link.traffic() { expect traffic.delivered == traffic.sent }
}
