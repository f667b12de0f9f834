// A call beside uploads, over a link with ten frames of delay each way.

import satslots { Network, PacketClass, framed_size }
import ./helpers/delayed_link { DelayedLink, delay }
import ./helpers/networks { eight_villages }

type Period = Int where 1 <= it <= 20
type CallSize = Int where 4 <= it <= 600

// Terminal 0 calls from tick 0 until `call_ends`. At `upload_starts`, the first few terminals each
// queue the same ordinary packets.
data Traffic {
  call_ends: Int,
  call_class: PacketClass = :urgent,
  call_period: Period = 1,
  call_size: CallSize = 80,
  upload_starts: Int = 200,
  uploaders: Int = 1,
  packets: Int,
  packet_size: Size = 1_400,
}

data Outcome {
  // In ticks, for the call's packets in the order that they arrived.
  call_waits: List<Int> = [],

  // For each uploader, the ticks at which its other packets arrived.
  uploads: List<List<Int>>,
  empty_slots: Int = 0,
}

fn run(network: Network, traffic: Traffic, ticks: Int, callers_guarantee: u32 = 0) -> Outcome {
  var link = DelayedLink.new(network)
  var outcome = Outcome { uploads: List.filled(traffic.uploaders, List<Int>()) }
  upload = List.filled(traffic.packet_size, u8(7))
  link.scheduler.set_urgent_allowance(0, 2)
  link.scheduler.set_guarantee(0, callers_guarantee)
  for tick in 0..ticks {
    if tick < traffic.call_ends and tick % traffic.call_period == 0 {
      link.terminals[0].enqueue(traffic.call_packet(tick), traffic.call_class)
    }

    if tick == traffic.upload_starts {
      for id in 0..traffic.uploaders {
        for _ in 0..traffic.packets { link.terminals[id].enqueue(upload) }
      }
    }

    for (id, packet) in link.tick() {
      if packet.bytes == upload {
        expect packet.class == :ordinary
        outcome.uploads[id].push(tick)
      } else {
        queued_at = outcome.call_waits.size * traffic.call_period
        expect packet.class == traffic.call_class and packet.bytes == traffic.call_packet(queued_at)
        outcome.call_waits.push(tick - queued_at)
      }
    }
  }

  Outcome { ..outcome, empty_slots: link.empty_slots }
}

fn Traffic.call_packet(self, tick: Int) -> List<u8> {
  concat([u32(tick).be_bytes(), List.filled(@call_size - 4, u8(1))])
}

const beside_every_upload = Traffic {
  call_ends: 500,
  upload_starts: 50,
  uploaders: 8,
  packets: 200,
}

test "a call that's alone takes 30 ticks, once its terminal has heard a plan" {
  outcome = run(eight_villages, Traffic { call_ends: 500, packets: 0 }, ticks: 600)
  expect outcome.call_waits[0] == 40 and outcome.call_waits[10..].max() == 30
}

test "an urgent call's packets arrive within 32 ticks, and no slot goes empty" {
  outcome = run(eight_villages, beside_every_upload, ticks: 600)
  expect outcome.call_waits.size == 500 and outcome.uploads.all(ticks => ticks.size == 200)
  expect outcome.empty_slots == 0
  expect outcome.call_waits[10..].all(wait => wait <= 32)
}

test "a call that isn't marked urgent waits behind its village's upload" {
  traffic = Traffic { ..beside_every_upload, call_class: :ordinary }
  expect run(eight_villages, traffic, ticks: 600).call_waits.max() == 277
}

test "on an idle network, a village's ordinary packets get through while its call goes on" {
  (packets, packet_size, last_arrival) = each((1, 100, 222), (200, 1_400, 567))
  outcome = run(eight_villages, Traffic { call_ends: 2_000, packets, packet_size }, ticks: 2_100)
  expect outcome.uploads[0].size == packets
  expect outcome.uploads[0].last() == last_arrival
  expect outcome.call_waits.size == 2_000 and outcome.call_waits[10..].all(wait => wait <= 32)
  expect outcome.empty_slots == 0
}

test "on a busy network, a caller's upload keeps moving, and a guarantee puts the call on top" {
  set_time_limit(120s)
  (callers_guarantee, callers_packets, longest_wait) = each((0, 10, 33), (126, 85, 32))
  network = Network { ..eight_villages, terminals: 120, max_plan_bytes: 200 }
  traffic = Traffic { call_ends: 2_000, uploaders: 120, packets: 120 }
  outcome = run(network, traffic, ticks: 2_000, callers_guarantee: u32(callers_guarantee))
  expect outcome.uploads[0].size >= callers_packets
  expect outcome.uploads[1..].all(ticks => ticks.size >= 85)
  expect outcome.call_waits.size >= 2_000 - 40 and outcome.call_waits[10..].max() == longest_wait
}

test "beside a sparse call, an ordinary packet can wait several round trips on an idle network" {
  traffic = Traffic {
    call_ends: 300,
    call_period: 20,
    call_size: 20,
    upload_starts: 61,
    packets: 1,
    packet_size: 100,
  }

  expect run(eight_villages, traffic, ticks: 300).uploads[0] == [61 + 189]
}

test "no steady call holds an ordinary packet for more than nine round trips for each slot" (
  call_period: Period,
  call_size: CallSize,
  size: u8,
  upload_starts: u8,
) {
  set_time_limit(120s)
  packet_size = 1 + Int(size)
  slots = eight_villages.slots_for(u32(framed_size(packet_size)))

  // Its report, a plan and its burst each cross the link. Each slot that the call takes from it is
  // granted again a round trip later. The call outlasts the run.
  ticks = max(Int(upload_starts), delay) + 3 * delay + 9 * slots * 2 * delay
  traffic = Traffic {
    call_ends: ticks,
    call_period,
    call_size,
    upload_starts,
    packets: 1,
    packet_size,
  }

  outcome = run(eight_villages, traffic, ticks)
  expect outcome.uploads[0].size == 1 and outcome.empty_slots == 0
}
