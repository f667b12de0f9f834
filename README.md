# satslots
This package shares a few satellite channels among many villages. Each village has a *terminal*,
which tells one *gateway* how much it has waiting, and the gateway says who may send and when. Those
reports are old when they arrive, so the package allows for that, and never grants the same bytes
twice. It also cuts packets to fit, and puts them back together. It does no input or output: your
program, the *host*, carries the bytes and keeps the time.

## The words that it uses
- A *carrier* is one radio channel. Time is divided into numbered *frames*, and each frame into the
  same *slots* on every carrier. A *carrier's worth* is one carrier's slots in one frame.
- A packet's *class* is *ordinary* or *urgent*. A *call* is a steady stream of urgent packets.
- A terminal's *backlog* is the bytes that it has waiting, which it states in a *report*.
- The gateway broadcasts a *plan* for each frame. A terminal's slots in it are its *grant*, and a
  run of them on one carrier is a *burst*.
- A plan has to fit in `max_plan_bytes`, so it has only so many *places*, each for one terminal.
  When places or slots run short, terminals wait in a line, and each is served in its *turn*.
- A report names the last plan that its terminal used, and grants in later plans are *outstanding*.
  Backlog that they won't carry is *uncovered*, and only that is granted.
- A *guarantee* is a rate that's booked for a terminal, in a *calendar* of 64 frames that repeats.
  The slots that guarantees don't use in a frame are *spare*, and the places are *free*.
- An *allowance* is how many spare slots in each frame a terminal may have ahead of the others, for
  uncovered urgent backlog. What it asks for within that is its *claim*.
- A terminal's *total* is the slots that it has had over time, beyond its guarantee and its claims.
  It's *busy* while its uncovered backlog is at least a carrier's worth.

## Using it
Add it to your project with `stet add PATH/TO/THIS/FOLDER islands/satslots`. This program plays both
ends, and sends one packet from a village to the gateway.

```stet
import islands/satslots { Network, Reassembler, Report, Scheduler, Terminal }

const network = Network {
  carriers: 3,
  slots_per_frame: 24,
  slot_bytes: 64,
  terminals: 100,
  max_plan_bytes: 48,
}

fn main() {
  var scheduler = Scheduler.new(network), reassembler = Reassembler.new(network)
  scheduler.set_guarantee(7, bytes_per_frame: 200)

  var terminal = Terminal.new(network, 7)
  terminal.enqueue("Talofa from the clinic")

  for _ in 0..3 {
    // In each frame, the gateway broadcasts a plan, and each terminal fills its bursts.
    broadcast = scheduler.next_plan().encode()

    // Radios damage and delay things, so a refused plan or report is no reason to stop.
    transmissions = terminal.fill_bursts(broadcast) catch e {
      Log.line("{e}")
      continue
    }

    for sent in transmissions {
      reassembler.receive(sent.burst.terminal, sent.bytes, packet => {
        Console.print("frame {sent.frame}, carrier {sent.burst.carrier}: {packet.utf8_lossy()}")
      })
    }

    if terminal.report() is some(report) {
      _ = scheduler.receive(Report.decode(report.encode())) catch e { Log.line("{e}") }
    }
  }
}
```
It prints `frame 1, carrier 0: Talofa from the clinic`. To try it in this folder, use
`stet run examples/first.stet`. Beside it, call.stet sends a call in the middle of an upload,
missed.stet takes back a plan, and islands.stet runs eight villages over a 24-frame round trip.
There no slot goes empty, where taking the reports at face value would waste 23,822.

| Function | What it does |
|-|-|
| `Scheduler.set_guarantee` | It books a rate for a terminal, or refuses one that couldn't be kept. |
| `Scheduler.set_urgent_allowance` | It sets a terminal's allowance, which starts at 0. |
| `Scheduler.receive` | It takes a report, which may be late, repeated or out of order. |
| `Scheduler.uncovered_slots`, `uncovered_urgent_slots` | They say how many slots a terminal still needs, and how many of those are urgent. |
| `Scheduler.next_plan` | It plans the next frame. |
| `Scheduler.take_back_plan` | It frees the grants of a plan that never went out, which saves a round trip. |
| `Plan.encode`, `Plan.decode`, `Plan.max_grants` | They write and read the broadcast, and say how many places it has. |
| `Plan.bursts`, `Plan.bursts_of` | They say who transmits on which carrier, and when. |
| `Terminal.enqueue`, `Terminal.backlog` | They queue a packet and count what's waiting, in the ordinary class unless you say `:urgent`. |
| `Terminal.report` | It gives the ordinary `backlog` and the `urgent_backlog`. Report after every plan if you can. |
| `Terminal.fill_bursts` | It reads a broadcast plan, and returns the bytes to send in each burst. |
| `Reassembler.receive`, `receive_with_class` | They turn slots back into packets of both classes. The second says which. |

src/network.stet explains the settings. The wire formats are at the top of src/plan_format.stet,
src/report.stet and src/framing.stet, and NOTES.md has the finer rules.

## How a frame is planned
1. **Guarantees come first,** as far as their terminals have uncovered backlog.
2. **Claims come next,** and get at most half of the spare slots. If the plan can't name everyone,
   they also get at most half of its free places. Beyond that they share equally and take turns.
3. **The rest is shared** among the remaining backlog of both classes. If the plan can name
   everyone, shares are equal to within a slot. Otherwise places go by turns and by need. Over a
   long run, the least served busy terminal's total is at least nine tenths of the best served's.

A terminal fills its slots with urgent bytes first, but while both classes are waiting, every ninth
slot is ordinary. Each class keeps its own order.

For a call's allowance, add up `framed_size` for the packets of its busiest frame, and round up to
whole slots. Add an eighth, and one slot to catch up after losses, and take off any that it's
guaranteed in every frame. An allowance costs nothing while it's unused, and isn't saved up.

## Limits that a host must know

### Clocks, reports and plans
- **A restarted gateway needs `first_frame`,** as in `Scheduler.new(network, first_frame: now)`. It
  has to be later than any frame that was planned before, as it is if you count frames from a clock.
  Otherwise terminals refuse every plan until the count catches up.
- **A plan from a clock that's ahead locks a terminal out.** It refuses every plan until the true
  frames pass that one, and the gateway refuses its reports. The only quicker way out is a new
  `Terminal`, which loses the queued packets.
- **`max_report_age` has to cover the round trip plus the longest time between a terminal's reports
  that arrive.** With a round trip of 20 frames and a report every 16, that's 36, or 52 if one may
  be lost. The default is 128. If it's too short, the terminal gets no slots between reports, not
  even guaranteed ones. Nothing fails, and those slots aren't made up.
- **Only take back a plan that no terminal heard,** and never send it afterward, or the same bytes
  are granted twice. If you aren't sure, do nothing, since later reports put it right. You can take
  back any of the last `max_report_age` plans.
- **Broadcasts that fail at regular times can cost the same villages every turn.** Guarantees,
  allowances, turns and totals stand as if a plan had gone out, even if it's taken back.
- **You carry the reports on a channel of your own,** since an idle terminal has no burst to put one
  in. A terminal has no clock, so you also have to send each burst in its own frame or not at all.

### Packets
- **Both ends need the same `max_packet_bytes`.** A reassembler silently drops a packet that's over
  its own limit.
- **A slot that's passed twice can deliver its packets twice,** or lose the packet that it's in the
  middle of. Pass each of a terminal's slots to the reassembler once, in order.
- **Leave out the slots that your modem finds damaged,** since slots have no checksum of their own.
  A lost slot costs only the packets that had bytes in it, but a damaged one may also cost a packet
  of the other class that's under way. A lost packet isn't sent again or reported.
- **Checksums catch damage, but not forgery.** A wrong packet, or one in the wrong class, passes by
  chance about once in 2^32 tries, whatever checksums it carries itself. But if a packet holds
  pieces of this link's own traffic, as a capture would, one of them can arrive as a packet. That
  takes damage to a slot's header or a packet's size, or the loss of two runs of slots.

### Guarantees and calls
- **Canceled guarantees can leave a calendar that refuses a rate,** even if it's nearly empty, since
  bookings never move. To repack it, set every rate to 0, plan a frame, and set them again. The
  64 frames around that one may then fall short of the rates.
- **An allowance alone does nothing once guarantees leave one free place,** in a plan that can't
  name everyone, or leave one spare slot. So leave two free places for each caller, unless its own
  guarantee gives it a place, and keep the allowances in use within half of the spare slots.
- **On a busy network, a steady call can come out of its village's fair share,** whatever its
  allowance, since outstanding grants cover the call first. To put it on top, or to be sure of its
  rate, guarantee what it sends in a frame, rounded up to whole slots.
- **A call gives up one slot in nine,** even of guaranteed ones, while its village has ordinary
  bytes waiting, and those may get just that ninth. Unless more slots are on their way, bytes of
  either class wait a round trip for them, whatever the allowance.
- **Claims go by turns, and aren't evened out.** A village that marks everything urgent gets its
  whole allowance on top of a fair share. If several have to take turns at places, a turn is worth
  more beside small claims, so one can get nearly twice as much as another, just by its id.

### When busy terminals' totals can differ
- They can always differ by a few carriers' worth, since slots come in lumps.
- A place carries at most a carrier's worth, and one always goes by turn. So with no more free
  places than carriers, what they can't carry goes to terminals that have places by their
  guarantees, which owe nothing lasting for it.
- A frame's only free place or spare slot goes by turn, so a terminal gets whatever is spare then.
- A fair share may not fit beside a guarantee that fills most of a terminal's carrier.
- What a terminal misses while it isn't busy, as when its reports are lost, isn't made up.

### Panics
`Terminal.new`, `uncovered_slots`, `uncovered_urgent_slots` and `guaranteed_slots` panic if you give
them a terminal that isn't in the network.

## Delays and speed
Nothing here limits how long a packet waits. The tests measure these delays on 3 carriers of 24
slots of 128 bytes, with ten frames of delay each way and no guarantees. A plan has 32 bytes for 8
villages, and 200 for 120. One village calls, with an allowance of 2 and 80 bytes in every frame.
The first three rows leave out its first ten packets, which also wait for the first plan.

| Packet | Villages | Other traffic | Frames |
|-|-:|-|-:|
| The call's | 8 | None | up to 30 |
| The call's | 8 | Every village uploads 280 KB | up to 32 |
| The call's | 120 | Every village is busy | up to 33 |
| The call's, if it isn't marked urgent | 8 | Every village uploads 280 KB | up to 277 |
| 100 ordinary bytes from the caller | 8 | The call | 22 |
| 100 ordinary bytes from the caller | 8 | A call of just 20 bytes in every twentieth frame | up to 189 |
| 80 bytes whose plan never goes out | 8 | None, not even the call | 51, or 31 if it's taken back at once |

These times are from `stet build examples/bench.stet -o tmp/bench && tmp/bench`, on one core, for
each frame of an overloaded network in which every terminal reports.

| Terminals | Carriers × slots | Taking reports | Planning and encoding | The plan |
|-:|-:|-:|-:|-|
| 250 | 4 × 128 | 1 µs | 5 µs | 208 grants in 108 bytes |
| 5,000 | 16 × 512 | 12 µs | 70 µs | 877 grants in 980 bytes |
| 65,536 | 255 × 65,535 | 0.2 ms | 1.5 ms | 51,903 grants in 73 KB |

If every terminal has a claim, planning takes about two and a half times as long. The largest
network takes about 80 MB, and taking back one of its plans takes 0.1 ms at once, or 4 ms after 126
frames. Packets go through a terminal and the reassembler at 1.2 to 2.7 GB/s.

## What's proved
These hold for every input, if Stet's own libraries are correct. They're about the plans that the
gateway makes, so a grant counts even if its plan is lost, and backlog only while its report does.

- **Bursts never collide.** In every plan, made or decoded, they lie within the frame, none overlap
  on a carrier, and no terminal is on two carriers at once. A terminal sends in just its own.
- **Guarantees are met.** An accepted rate is booked as the fewest slots that carry it in any 64
  frames in a row, and only setting it again changes them. No frame is overbooked. Each plan gives
  every terminal its booked slots, as far as it has uncovered backlog, whatever the others ask for.
- **Nothing is granted twice.** Every report is taken that's from a real terminal, recent, and newer
  than the last. Its uncovered slots are those that it needs, less the outstanding ones, which cover
  urgent bytes first. No plan grants more, and just what's granted stops being uncovered.
- **Taking back a plan frees its slots, once,** and changes nothing else. It succeeds for just the
  frames that a report could name. A terminal that has reported since gains nothing.
- **Nobody waits for ever for a grant.** A terminal with uncovered backlog gets a slot within as
  many frames as there are terminals, counting only the frames that have a spare slot.
- **Claims are limited** to half of the spare slots, and to each terminal's allowance and uncovered
  urgent slots.
- **A plan fits in `max_plan_bytes`.** A terminal refuses one whose checksum is wrong, or that isn't
  newer than the last, and then nothing about it changes.
- **Reports are true,** and read back the same. A packet adds its framed size to its class's
  backlog, and each slot takes off what it carries, with every ninth ordinary while both wait.
- **Some functions can't crash.** No bytes can crash `Plan.decode` or `Report.decode`, or put an
  index out of range in the reassembler. `Plan.encode` and `take_back_plan` can't panic. Nor can
  `Scheduler.receive` or `next_plan`, until frame numbers run out or a terminal has had 2^63 slots.

The other proofs don't rule out a panic. Indexes and sums in `set_guarantee` and in a terminal are
checked as they run, and so is the rule that a terminal's queue holds only whole packets.

## What's only tested
- A plan reads back the same from its broadcast, and one that's damaged or cut short is refused.
- A packet arrives intact, in its own class and order, if all its slots do. Within the limits above,
  nothing arrives that wasn't sent. `fill_bursts` returns the slots just as they were filled.
- Lowering a rate always succeeds, and any 64 frames carry the lowest rate in force. While the plan
  has room and no rate has been changed, a new one is accepted if the carriers can hold it.
- Claims and the rest of a frame are shared as described above, totals come out even, and no slot is
  idle that somebody in the plan could use. Some steps of that are proved by themselves, such as
  that claims are all met if they fit, but only tests show that `next_plan` uses them rightly.
- Over a link that delays and loses plans and reports, or whose failed broadcasts are taken back, no
  slot goes empty, and every packet has arrived once the traffic and the losses have stopped.
- On the idle network of 8 villages above, a call holds up an ordinary packet for at most nine round
  trips for each of that packet's slots.

To check it all, run `stet prove --thorough` and then `stet test --thorough --scripts`.
