import satslots { Network, Reassembler, Scheduler, Terminal }

const network = Network {
  carriers: 1,
  slots_per_frame: 8,
  slot_bytes: 64,
  terminals: 8,
  max_plan_bytes: 48,
}

// Stands in for a transmitter, which misses the start of frame 1 and sends nothing in it.
fn goes_out(frame: Int) -> Bool { frame != 1 }

fn main() {
  var scheduler = Scheduler.new(network), reassembler = Reassembler.new(network)
  var terminal = Terminal.new(network, 3)
  terminal.enqueue("Talofa from the clinic")

  for _ in 0..4 {
    plan = scheduler.next_plan()
    if not goes_out(plan.frame) {
      // No terminal can have heard this plan, so the next one may grant the same backlog.
      scheduler.take_back_plan(plan.frame) catch e { Log.line("{e}") }
      continue
    }

    transmissions = terminal.fill_bursts(plan.encode()) catch e {
      Log.line("{e}")
      continue
    }

    for sent in transmissions {
      reassembler.receive(sent.burst.terminal, sent.bytes, packet => {
        Console.print("frame {sent.frame}: {packet.utf8_lossy()}")
      })
    }

    if terminal.report() is some(report) {
      _ = scheduler.receive(report) catch e { Log.line("{e}") }
    }
  }
}
