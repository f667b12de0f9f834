// A gateway and all its terminals, over a link that loses nothing and takes ten frames each way. A
// tick is one frame's time.

import satslots { Network, Reassembler, Report, Scheduler, Terminal, TerminalId, Transmission }
import ./slots { Packet }

pub const delay = 10

// What leaves the terminals at one tick.
data Uplink { transmissions: List<Transmission> = [], reports: List<Report> = [] }

pub type DelayedLink {
  pub scheduler: Scheduler,
  pub terminals: List<Terminal>,
  pub readonly empty_slots: Int = 0,
  network: Network,
  reassembler: Reassembler,

  // What left each end, by its tick.
  broadcasts: Map<Int, List<u8>> = Map(),
  uplinks: List<Uplink> = [],
}

pub fn DelayedLink.new(network: Network) -> DelayedLink {
  DelayedLink {
    scheduler: Scheduler.new(network),
    terminals: List.filled_by(network.terminals, id => Terminal.new(network, u16(id))),
    network,
    reassembler: Reassembler.new(network),
  }
}

// Runs one tick, and returns the packets that reach the gateway in it.
pub fn DelayedLink.tick(edit self, plan_goes_out: Bool = true) -> List<(TerminalId, Packet)> {
  now = @uplinks.size
  var delivered = List<(TerminalId, Packet)>()
  if @uplinks.get(now - delay) is some(arrived) {
    for report in arrived.reports { @scheduler.receive(report) }
    for sent in arrived.transmissions {
      @reassembler.receive_with_class(sent.burst.terminal, sent.bytes, (bytes, class) => {
        delivered.push((sent.burst.terminal, Packet { class, bytes }))
      })
    }
  }

  plan = @scheduler.next_plan()
  if plan_goes_out { @broadcasts[now] = plan.encode() }
  @run_terminals(now)
  delivered
}

fn DelayedLink.run_terminals(edit self, now: Int) {
  var uplink = Uplink {}
  for edit terminal in @terminals {
    if @broadcasts.get(now - delay) is some(broadcast) {
      uplink.transmissions.append(terminal.fill_bursts(broadcast))
    }

    if now >= delay {
      uplink.reports.push(terminal.report() else panic("it has used a plan"))
    }
  }

  for sent in uplink.transmissions {
    for slot in sent.bytes.chunks(@network.slot_bytes) {
      @empty_slots += Int(slot.all(byte => byte == 0))
    }
  }

  @uplinks.push(uplink)
}
