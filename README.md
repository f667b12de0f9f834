# satslots
A gateway scheduler that turns delayed backlog reports from island terminals into a burst plan
across shared satellite carriers, without granting the same bytes twice. It also has the terminal's
side, which cuts packets to fit its bursts, and the reassembler that puts them back together. It
does no input or output: your program carries the bytes and keeps the time.

## Using it
Add it to your project with `stet add PATH/TO/THIS/FOLDER islands/satslots`.

```stet
import islands/satslots { Network, Reassembler, Report, Scheduler, Terminal }

const network = Network {
  carriers: 3,
  slots_per_frame: 24,
  slot_bytes: 64,
  terminals: 100,
  max_plan_bytes: 48,
}

fn main() {
  var scheduler = Scheduler.new(network), reassembler = Reassembler.new(network)
  scheduler.set_guarantee(7, bytes_per_frame: 200)

  var terminal = Terminal.new(network, 7)
  terminal.enqueue("Talofa from the clinic")

  for _ in 0..3 {
    // In each frame, the gateway broadcasts a plan, and each terminal fills its bursts.
    broadcast = scheduler.next_plan().encode()

    // Radios damage and delay things, so a refused plan or report is no reason to stop.
    transmissions = terminal.fill_bursts(broadcast) catch e {
      Log.line("{e}")
      continue
    }

    for sent in transmissions {
      reassembler.receive(sent.burst.terminal, sent.bytes, packet => {
        Console.print("frame {sent.frame}, carrier {sent.burst.carrier}: {packet.utf8_lossy()}")
      })
    }

    if terminal.report() is some(report) {
      _ = scheduler.receive(Report.decode(report.encode())) catch e { Log.line("{e}") }
    }
  }
}
```
That's examples/first.stet, and it prints `frame 1, carrier 0: Talofa from the clinic`.

| Call | What it does |
|-|-|
| `Scheduler.set_guarantee` | Books a rate for a terminal, or refuses one that couldn't be kept. |
| `Scheduler.set_urgent_allowance` | Lets a terminal's urgent backlog go ahead of the others' ordinary demand. |
| `Scheduler.receive` | Takes a report, which may be late, repeated or out of order. |
| `Scheduler.uncovered_slots`, `uncovered_urgent_slots` | How many slots a terminal still needs, and how many of those are urgent. |
| `Scheduler.next_plan` | Plans a frame: guaranteed demand first, then urgent claims, and then fair shares of the rest. |
| `Scheduler.take_back_plan` | Says that a frame's plan never went out, so that its backlog can be granted again at once. |
| `Plan.encode`, `Plan.decode` | The broadcast, of at most `max_plan_bytes`. `Plan.max_grants` says how many terminals one can serve. |
| `Plan.bursts`, `Plan.bursts_of` | Who transmits on which carrier and when, for the gateway's receivers. |
| `Terminal.enqueue`, `Terminal.report` | Queue a packet, ordinary unless you say `:urgent`, and say what's waiting. Report after every plan if you can. |
| `Terminal.fill_bursts` | Reads a broadcast plan, and returns the bytes to send in each burst. |
| `Reassembler.receive`, `receive_with_class` | Turn received slots back into packets, of both classes. The second says which. |

Each report names the last plan that its terminal used, and the gateway takes every later grant off
it, so the delay needn't be known or steady. The settings are explained in src/network.stet, and the
wire formats at the top of src/plan_format.stet, src/report.stet and src/framing.stet. Their
checksums catch damage, but not forgery. NOTES.md has the finer rules.

**A restarted gateway needs `first_frame`,** as in `Scheduler.new(network, first_frame: now)`. It
has to be later than any frame that was planned before, as it is if you count frames from a clock.
Without it the count starts again at 0, and terminals refuse every plan until it catches up.

**`max_report_age` has to cover the round trip plus the longest time between a terminal's reports
that arrive,** so allow for those that are lost. With a round trip of 20 frames and a report every
16, that's 36, or 52 if one may be lost. The default is 128. The gateway can't tell a quiet terminal
from a dead one, so if it's too short, the terminal gets no slots between one report running out and
the next arriving. Even its guarantee lapses, no call fails, and those slots aren't made up later.

## When a plan never goes out
If the gateway fails to broadcast a plan, its villages wait another round trip, until their reports
show that the bytes are still there. Call `take_back_plan` with its frame, at once or some frames
later, and that backlog can be granted from the next plan on.

```stet
import islands/satslots { Network, Reassembler, Scheduler, Terminal }

const network = Network {
  carriers: 1,
  slots_per_frame: 8,
  slot_bytes: 64,
  terminals: 8,
  max_plan_bytes: 48,
}

// Stands in for a transmitter, which misses the start of frame 1 and sends nothing in it.
fn goes_out(frame: Int) -> Bool { frame != 1 }

fn main() {
  var scheduler = Scheduler.new(network), reassembler = Reassembler.new(network)
  var terminal = Terminal.new(network, 3)
  terminal.enqueue("Talofa from the clinic")

  for _ in 0..4 {
    plan = scheduler.next_plan()
    if not goes_out(plan.frame) {
      // No terminal can have heard this plan, so the next one may grant the same backlog.
      scheduler.take_back_plan(plan.frame) catch e { Log.line("{e}") }
      continue
    }

    transmissions = terminal.fill_bursts(plan.encode()) catch e {
      Log.line("{e}")
      continue
    }

    for sent in transmissions {
      reassembler.receive(sent.burst.terminal, sent.bytes, packet => {
        Console.print("frame {sent.frame}: {packet.utf8_lossy()}")
      })
    }

    if terminal.report() is some(report) {
      _ = scheduler.receive(report) catch e { Log.line("{e}") }
    }
  }
}
```
That's examples/missed.stet, and it prints `frame 2: Talofa from the clinic`. Without the call, the
packet would wait for frame 3.

**Only take back a plan that no terminal heard,** and never send it afterward. The scheduler can't
tell. A terminal that did hear it would be granted the same bytes twice, and slots that others need
would go empty. If you aren't sure, or only some terminals missed it, do nothing: their later
reports put it right.

- **The backlog keeps its class, and is planned like any other.** `uncovered_slots` and
  `uncovered_urgent_slots` show it at once. If a later plan did go out, its slots cover the urgent
  bytes first.
- **Nothing else is made up for.** Guarantees, allowances, turns and totals stand as if the plan had
  gone out, so a village that lost its turn may have to wait for its next. Frame numbers run on, and
  no report counts for longer.
- **It takes any frame that a report could name,** which is one of the last `max_report_age` that
  this scheduler planned. A later frame fails with `:not_planned_yet` and an earlier one with
  `:too_old`, and then nothing changes. Taking back a plan twice is the same as doing it once.

## A call beside an upload
A packet is ordinary or urgent. Each class keeps its own order, and has the terminal's whole
`max_backlog` to itself. Urgent bytes go first, but **while both classes are waiting, every ninth
slot is ordinary.** A terminal counts the urgent slots that it fills while ordinary bytes are
waiting, across bursts and frames. After eight, its next slot is ordinary, and any ordinary slot
sets the count back to zero. Either class can interrupt the other's packet, which resumes afterward.

```stet
import islands/satslots { Network, Reassembler, Scheduler, Terminal, framed_size }

const network = Network {
  carriers: 1,
  slots_per_frame: 8,
  slot_bytes: 64,
  terminals: 8,
  max_plan_bytes: 48,
}

fn main() {
  var scheduler = Scheduler.new(network), reassembler = Reassembler.new(network)
  var terminal = Terminal.new(network, 3)

  // A call sends 80 bytes in each frame, which takes two slots. An upload takes one after every
  // eight of those.
  voice = List.filled(80, u8(1))
  call_slots = network.slots_for(u32(framed_size(voice.size)))
  scheduler.set_urgent_allowance(3, slots_per_frame: u32(call_slots + call_slots.ceil_div(8)))

  // The call lasts for three frames, in the middle of an upload.
  terminal.enqueue(List.filled(1_400, u8(0)))
  for frame in 0..6 {
    if 2 <= frame <= 4 { terminal.enqueue(voice, :urgent) }
    transmissions = terminal.fill_bursts(scheduler.next_plan().encode()) catch e {
      Log.line("{e}")
      continue
    }

    for sent in transmissions {
      reassembler.receive_with_class(sent.burst.terminal, sent.bytes, (packet, class) => {
        Console.print("frame {sent.frame}: {packet.size} {class.name} bytes")
      })
    }

    if terminal.report() is some(report) {
      _ = scheduler.receive(report) catch e { Log.line("{e}") }
    }
  }
}
```
That's examples/call.stet, and it prints:

    frame 2: 80 urgent bytes
    frame 3: 80 urgent bytes
    frame 4: 80 urgent bytes
    frame 5: 1400 ordinary bytes

`Terminal.backlog()` and `Report.backlog` count just the ordinary bytes. The urgent ones are in
`Terminal.backlog(:urgent)` and `Report.urgent_backlog`.

### What each class costs the other
- **A call gives up one slot in nine,** even of guaranteed ones, while its village has ordinary
  bytes waiting. So it needs an eighth more slots, and can't use more than eight ninths of a
  carrier.
- **The bytes that it would have sent wait for the village's next slot.** With ten frames of delay
  each way, a call with a packet in every frame takes up to 32 frames beside an upload, where it
  takes 30 alone. If no more slots are on their way, the wait can be another round trip.
- **Ordinary packets keep moving, but may get just that ninth.** That's slowest when the village has
  few slots. On the same link, with nobody else sending, a 100-byte packet takes 22 frames beside
  that call, but can take 189 beside one that sends 20 bytes in every twentieth frame.
- **On a busy network, a steady call can still come out of its village's fair share,** whatever its
  allowance. The village's slots that are on their way cover the call first, which may leave it
  nothing to claim. **A guarantee is what puts the call on top,** so if the village should upload as
  much as its neighbors, guarantee what the call sends in a frame, rounded up to whole slots.

### Choosing an allowance
Without an allowance, a village sends its urgent packets first, but gets no more slots for them than
for any others. With one, it can claim that many slots in each frame beyond its guarantee, before
the rest is shared. It claims them only for urgent bytes that no outstanding grant covers.

- **Allow what its calls send in a frame, and an eighth more.** Add up `framed_size` for those
  packets, and round up to whole slots, as above. Take off any slots that it's guaranteed in every
  frame. An allowance isn't saved up, so go by the busiest frame, and add a slot to catch up after
  lost plans or reports.
- **Keep the allowances that are used at once within half of the spare slots.** Claims never get
  more than that together, and beyond it they share equally. An allowance costs nothing while it
  isn't used, but a village that marks everything urgent gets all of it on top of a fair share.
- **Leave two free places in the plan for each village that's calling,** if plans can't name
  everyone. Claims get at most half of those places, rounded down, and beyond that they take turns.
  A village with guaranteed slots in a frame has its place already.
- **An allowance books nothing.** If guarantees leave just one spare slot, claims get none. A rate
  that has to be kept needs a guarantee.

An allowance doesn't shorten the round trip. Unless slots are already on their way, an urgent packet
still waits for its report to reach the gateway and for a plan to come back.

## How spare slots are shared
Spare slots are those beyond a terminal's guarantee. Those that meet an urgent claim are like
guaranteed ones here: they give their terminal a place, and don't count toward its total.

A terminal is busy while its uncovered backlog would fill a carrier for a frame. If a plan has room
for everyone who's waiting, that frame's spare slots are shared equally, to within one. Once each
has had a slot, the odd ones go to the least served. While plans can't name everyone, terminals that
stay busy get about the same total, whatever their ids, neighbors or guarantees, and small demands
still get their turns.

Over a long run, counting every frame, busy terminals that differ only in their ids get about the
same total: the least served gets at least nine tenths as much as the best served. That holds
whether plans can name everyone always, never or only sometimes.

Totals can still differ:
- **By a few carriers' worth,** since a terminal gets its slots in lumps.
- **When there are too few free places.** A place carries at most one carrier's worth, and one
  always goes by turn, even to a small demand. With no more free places than carriers, what they
  can't carry goes to the terminals that have places by their guarantees. That leaves them no
  lasting debt.
- **When there's only one free place, or one spare slot, in a frame.** It goes by turn, so a
  terminal gets what's spare when its turn comes.
- **When a guarantee fills most of a terminal's carrier,** so that a fair share doesn't fit beside
  it.
- **While a terminal isn't busy,** as when its reports are lost. What it misses isn't made up later.

Slots that meet urgent claims aren't evened out. If claimants have to take turns at places, a turn
is worth more beside small claims, so villages that mark everything urgent can get unequal shares.

## When a wrong packet can arrive
Each packet has a 32-bit check that no other protocol uses. After a loss or damage, a wrong packet,
or one in the wrong class, passes it only by chance, about once in 2^32 tries, whatever checksums it
carries for its own protocol.

That doesn't hold for packets that were made to deceive, or that hold pieces of this link's own
records, as a capture of the link would. After damage to a slot's header or a packet's size, or when
two runs of slots are lost, such a piece can be delivered as a packet. Slots have no checksum of
their own, so **leave out the slots that your modem finds damaged** when you call
`Reassembler.receive`. A lost slot costs only the packets that had bytes in it, but a damaged one
that you pass on may also cost a packet of the other class that's under way.

## The demo
`stet run examples/islands.stet` runs eight villages over a 24-frame round trip, with and without
the correction. It begins:

    The plan for frame 397 takes 19 bytes:
      carrier 0  AAAAAAAAAAAAAAAAAAAAABBB
      carrier 1  BBBBBBBBBBBBBBCDDDDDDDDD
      carrier 2  DDDDFFFFFFFFFFFFFFGGGGGH

    Allowing for outstanding grants: 120386 slots carried data and 0 went empty

Taking the reports at face value leaves 23,822 slots empty.

## Speed
These are from `stet build examples/bench.stet -o tmp/bench && tmp/bench`, on one core, for each
frame of an overloaded network in which every terminal reports.

| Terminals | Carriers × slots | Taking reports | Planning and encoding | The plan |
|-:|-:|-:|-:|-|
| 250 | 4 × 128 | 1 µs | 9 µs | 208 grants in 108 bytes |
| 5,000 | 16 × 512 | 20 µs | 110 µs | 877 grants in 980 bytes |
| 65,536 | 255 × 65,535 | 0.3 ms | 2.4 ms | 51,903 grants in 73 KB |

Nothing is urgent there. If every terminal has an urgent claim in every frame, planning takes nearly
three times as long. The largest takes about 80 MB. Packets go through a terminal and the
reassembler at 0.6 to 1.7 GB/s.

Taking back a plan costs more the later it's done. On the largest network it takes 0.4 ms at once,
and 12 ms after 126 frames. A host that never does it pays nothing.

## What's proved
The numbers are those of the rules in NOTES.md. What's proved about grants is about the plan that
the gateway makes. That a terminal reads the same plan from the broadcast is only tested.

None of it limits how long a packet waits. Guarantees and turns give a terminal slots, but only
while its last report counts, and each class has only its share of them.

- **No collisions (1, 2).** In every plan, whether made or decoded, the bursts lie within the frame,
  none overlap on a carrier, and no terminal is on two carriers at once. A terminal transmits in
  just the bursts that the plan it decoded gives it.
- **Guarantees (3).** An accepted rate is booked as the fewest slots that carry it in any 64 frames
  in a row, and only setting that terminal's rate again changes them. No frame is overbooked, on the
  carriers or in the plan. Each plan gives every terminal its booked slots, as far as it has
  uncovered backlog, whatever the others ask for. Which rates are accepted is only tested.
- **Nothing is granted twice (4).** `Scheduler.receive` takes every report that's from a real
  terminal, recent, and newer than the last, and none from before the scheduler started. The
  terminal's uncovered backlog is then the slots that the report needs, with one class in each, less
  its outstanding grants: those in later frames that weren't taken back. They cover the urgent slots
  first. No plan grants more than is uncovered, what it grants stops being uncovered, and the rest
  stays until the report is too old. A terminal's first accepted report is always new.
- **Taking back a plan (4).** It succeeds for just the frames that a report could name. Any
  other is refused with the right reason, and nothing changes. That plan's slots stop being
  outstanding, once, and all others stay so. Both uncovered counts show it at once, and a terminal
  that has reported for that frame or a later one gains nothing. No guarantee, allowance, turn,
  total, frame number or report's age changes. That no terminal heard the plan is up to the host.
- **Reports are true (4).** A packet adds its framed size to its own class's backlog, and is refused
  for lack of room only if that backlog would pass the limit. Each granted slot takes exactly its
  payload off one backlog, or all that's left of it. A report gives both backlogs and the frame of
  the last plan that was used, and reads back the same.
- **Every ninth slot is ordinary (10).** While both classes are waiting, a terminal fills eight
  slots from its urgent queue and then one from its ordinary queue, across bursts and frames. A
  class that waits alone has every slot, and each slot is marked with its class. That `fill_bursts`
  returns the slots just as they were filled is only tested.
- **Urgency is limited (11).** Urgent claims take at most half of the spare slots, and give no
  terminal more than its allowance or its uncovered urgent slots. That urgency gets no more of the
  remaining slots than other demand is only tested. The rules here on guarantees and waiting hold
  whatever is urgent. The step that meets claims also keeps to half of a full plan's free places,
  and meets every claim if they all fit. That `next_plan` runs that step with the right figures is
  only tested.
- **The plan is small (5).** Every plan from `next_plan` encodes to at most `max_plan_bytes`.
- **Damaged plans (5).** A terminal refuses a plan whose checksum is wrong, or that isn't newer than
  the last, and then nothing about it changes. That damage shows in the checksum is only tested.
- **Nobody waits for ever for a grant (7).** A terminal with uncovered backlog is granted a slot
  within as many frames as there are terminals, however demands and guarantees change. That counts
  only the frames that have a slot beyond the guaranteed demand. Here, as for guarantees, a grant
  counts even if its plan is lost or taken back. So if broadcasts fail at regular times, the same
  villages can lose every turn, and never send anything.
- **Evening out (9).** The rules above on guarantees, granting twice and waiting hold for every
  plan, however shares are evened out. What the scheduler counts as a terminal's debt or credit is
  never more than two carriers' worth. That doesn't limit how far the real totals drift apart. That
  they come out even is only tested. The step that deals equal shares keeps them within one slot, up
  to what each wants, and gives the odd ones to the least served. That `next_plan` runs that step
  with the right figures is only tested.
- **Calls that can't crash.** No bytes can crash `Plan.decode` or `Report.decode`, or put an index
  out of range in the reassembler. `Plan.encode` and `Scheduler.take_back_plan` can't panic. Nor can
  `Scheduler.receive` or `next_plan`, until the frame numbers run out or a terminal's slots come to
  2^63.

The other proofs don't rule out a panic. They all take Stet's own libraries as correct.

## What's checked at run time
That a terminal's queue holds only whole records is checked as it fills each slot, and a bug there
would be a panic. So would an index or a sum that's out of range in `set_guarantee` or a terminal.

`Terminal.new`, `uncovered_slots`, `uncovered_urgent_slots` and `guaranteed_slots` panic if you give
them a terminal that isn't in the network.

## What's only tested
- A plan reads back the same, and one with a flipped bit or a missing end is refused.
- While the plan has room, and no rate has been changed, a new one is accepted if the carriers can
  hold it. Lowering a rate always succeeds.
- Rule 8: any 64 frames in a row carry the lowest rate in force, however often it changed.
- Spare slots are shared as described above, both within a frame and over time. They're left idle
  only if nobody in the plan can use them, and either nobody else wants them or the plan is full.
- Rule 9: beside neighbors that send at regular times, the least served busy terminal gets nine
  tenths as much as the best served, whether plans name everyone always, never or sometimes.
- Claims that don't all fit share equally and take turns, and the rest of the frame is shared as if
  their slots were guaranteed. That's compared with a slow model.
- All of rule 6: a packet arrives intact, in its own class and order, if all its slots do, and
  nothing is delivered that wasn't sent. That's tried with any slots lost or any bit flipped, both
  in a mix of the classes and in packets that carry common checksums, and with one run of slots lost
  around packets that look like the stream's own records.
- Over a link that delays and loses plans and reports, every packet of both classes arrives and no
  slot goes empty. That holds too when broadcasts fail, and are taken back at once, late, twice or
  never. The packets are counted only after the traffic and the losses have stopped.
- With ten frames of delay each way, a failed broadcast that's taken back at once delays a packet by
  one frame, where it otherwise costs 21.
- With ten frames of delay each way, a call's packets arrive within 32 frames beside every village's
  upload, where they take up to 277 if they aren't marked urgent.
- A village's ordinary packets arrive while its call goes on. On an idle network, one is held for at
  most nine round trips for each of its slots. Among 120 busy villages, a caller's upload keeps
  moving, and a guarantee brings it about level with the others.
