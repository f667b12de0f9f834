import satslots { Network, Reassembler, Scheduler, Terminal, framed_size }

const network = Network {
  carriers: 1,
  slots_per_frame: 8,
  slot_bytes: 64,
  terminals: 8,
  max_plan_bytes: 48,
}

fn main() {
  var scheduler = Scheduler.new(network), reassembler = Reassembler.new(network)
  var terminal = Terminal.new(network, 3)

  // A call sends 80 bytes in each frame, which takes two slots. An upload takes one after every
  // eight of those.
  voice = List.filled(80, u8(1))
  call_slots = network.slots_for(u32(framed_size(voice.size)))
  scheduler.set_urgent_allowance(3, slots_per_frame: u32(call_slots + call_slots.ceil_div(8)))

  // The call lasts for three frames, in the middle of an upload.
  terminal.enqueue(List.filled(1_400, u8(0)))
  for frame in 0..6 {
    if 2 <= frame <= 4 { terminal.enqueue(voice, :urgent) }
    transmissions = terminal.fill_bursts(scheduler.next_plan().encode()) catch e {
      Log.line("{e}")
      continue
    }

    for sent in transmissions {
      reassembler.receive_with_class(sent.burst.terminal, sent.bytes, (packet, class) => {
        Console.print("frame {sent.frame}: {packet.size} {class.name} bytes")
      })
    }

    if terminal.report() is some(report) {
      _ = scheduler.receive(report) catch e { Log.line("{e}") }
    }
  }
}
