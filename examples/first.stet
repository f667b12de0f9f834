// Sends one packet from a terminal to the gateway. README.md shows this program.
import satslots { Network, Reassembler, Report, Scheduler, Terminal }

const network = Network {
  carriers: 3,
  slots_per_frame: 24,
  slot_bytes: 64,
  terminals: 100,
  max_plan_bytes: 48,
}

fn main() {
  var scheduler = Scheduler.new(network), reassembler = Reassembler.new(network)
  scheduler.set_guarantee(7, bytes_per_frame: 200)

  var terminal = Terminal.new(network, 7)
  terminal.enqueue("Talofa from the clinic")

  for _ in 0..3 {
    // In each frame, the gateway broadcasts a plan, and each terminal fills its bursts.
    broadcast = scheduler.next_plan().encode()

    // Radios damage and delay things, so a refused plan or report is no reason to stop.
    transmissions = terminal.fill_bursts(broadcast) catch e {
      Log.line("{e}")
      continue
    }

    for sent in transmissions {
      reassembler.receive(sent.burst.terminal, sent.bytes, packet => {
        Console.print("frame {sent.frame}, carrier {sent.burst.carrier}: {packet.utf8_lossy()}")
      })
    }

    if terminal.report() is some(report) {
      _ = scheduler.receive(Report.decode(report.encode())) catch e { Log.line("{e}") }
    }
  }
}
