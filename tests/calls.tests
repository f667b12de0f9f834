// A call beside every village's upload, over a link with ten frames of delay each way.

import satslots { Network, PacketClass, Reassembler, Report, Scheduler, Terminal, Transmission }

const network = Network {
  carriers: 3,
  slots_per_frame: 24,
  slot_bytes: 128,
  terminals: 8,
  max_plan_bytes: 32,
}

const delay = 10

// What leaves the terminals at one tick.
data Uplink { transmissions: List<Transmission> = [], reports: List<Report> = [] }

// The waits are in ticks, for the call's packets in the order that they arrived.
data Outcome { call_waits: List<Int> = [], uploaded: Int = 0, empty_slots: Int = 0 }

fn call_beside_uploads(call_class: PacketClass) -> Outcome {
  var scheduler = Scheduler.new(network), reassembler = Reassembler.new(network)
  var terminals = List.filled_by(8, id => Terminal.new(network, u16(id)))
  var broadcasts = List<List<u8>>(), uplinks = List<Uplink>(), outcome = Outcome {}
  scheduler.set_urgent_allowance(0, 2)
  for tick in 0..600 {
    if tick < 500 { terminals[0].enqueue(call_packet(tick), call_class) }
    for edit terminal in terminals {
      for _ in 0..if tick == 50 { 200 } else { 0 } { terminal.enqueue(List.filled(1_400, u8(7))) }
    }

    if uplinks.get(tick - delay) is some(arrived) {
      for report in arrived.reports { scheduler.receive(report) }
      for sent in arrived.transmissions {
        reassembler.receive_with_class(sent.burst.terminal, sent.bytes, (packet, class) => {
          if packet.size == 1_400 {
            expect class == :ordinary
            outcome.uploaded += 1
          } else {
            queued_at = outcome.call_waits.size
            expect class == call_class and packet == call_packet(queued_at)
            outcome.call_waits.push(tick - queued_at)
          }
        })
      }
    }

    broadcasts.push(scheduler.next_plan().encode())
    var uplink = Uplink {}
    if broadcasts.get(tick - delay) is some(broadcast) {
      for edit terminal in terminals {
        uplink.transmissions.append(terminal.fill_bursts(broadcast))
        uplink.reports.push(terminal.report() else panic("it has used a plan"))
      }
    }

    for sent in uplink.transmissions {
      for slot in sent.bytes.chunks(128) { outcome.empty_slots += Int(slot.all(byte => byte == 0)) }
    }

    uplinks.push(uplink)
  }

  outcome
}

fn call_packet(tick: Int) -> List<u8> { concat([u32(tick).be_bytes(), List.filled(76, u8(1))]) }

test "an urgent call's packets arrive within 30 ticks, and no slot goes empty" {
  outcome = call_beside_uploads(:urgent)
  expect outcome.call_waits.size == 500 and outcome.uploaded == 1_600
  expect outcome.empty_slots == 0
  expect outcome.call_waits[10..].all(wait => wait <= 30)
}

test "a call that isn't marked urgent waits behind its village's upload, as it always has" {
  expect call_beside_uploads(:ordinary).call_waits.max() == 277
}
