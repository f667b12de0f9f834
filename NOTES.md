# Notes
README.md explains the words that are used here.

## Rules that must always hold
1. Two bursts never overlap on a carrier.
2. No terminal is scheduled on two carriers at once.
3. Guaranteed demand is served before anybody's extra demand, however urgent or far behind that is.
4. Backlog of either class that an outstanding grant covers is never granted again. Taking back a
   plan frees that plan's grants, once, and makes up for nothing else. A refusal changes nothing.
5. A broadcast plan never exceeds its byte budget, and a terminal never acts on a damaged one.
6. Within the limits that README.md gives, a packet arrives exactly as it was sent, in its own class
   and in that class's order, or not at all. It arrives if all its slots do, unless the host passes
   on a damaged slot of the other class while it's under way. One that carries checksums of its own
   is as safe as any other.
7. While there are slots to spare, no terminal waits for ever, and no slot is left idle that
   somebody in the plan could use.
8. Any 64 frames in a row have guaranteed slots for the lowest rate that was in force during them,
   however often it changed.
9. Within the limits that README.md gives, a busy terminal's total over a long run doesn't depend on
   its id. The slots that meet urgent claims aren't part of a total.
10. While both classes are waiting at a terminal, eight slots in every nine are urgent, and the
    ninth is ordinary.
11. Urgent claims never get more than a terminal's allowance, or more than half of the spare slots.

## Other rules

### The link
- The carriers are alike, and every terminal can use each of them. Carriers of another speed need a
  scheduler and terminals of their own.
- A terminal changes carrier within the guard time that the modem leaves around every slot, so it
  can hop between one slot and the next.
- A gateway and its terminals are upgraded together, since each reads only its own wire formats.

### Packets
- A slot has at most 32,000 bytes. It carries one class, whatever it was granted for, so the last
  urgent slot may be part empty.
- Empty packets are refused. Each class has the terminal's whole `max_backlog` to itself.
- A terminal counts the urgent slots that it fills while ordinary bytes are waiting, across bursts
  and frames, and any ordinary slot sets the count back to zero. Either class can interrupt the
  other's packet, which resumes afterward.
- After a packet fails its checksum, those that begin later in the same slot are dropped too.

### Guarantees
- A guarantee is in bytes of backlog, which counts 5 to 9 bytes of framing for each packet. It's met
  over any 64 frames in a row in which the terminal has uncovered backlog. A rate of less than a
  slot for each frame has only some frames. Slots of either class count toward it, full or not.
- Guaranteed slots that aren't needed go to the others, and aren't saved up.
- Raising a rate adds slots to its frames, and lowering it gives up the newest first.
- Near the plan's limit, a rate may be refused though another calendar would hold it.
- A rate that's lowered and put back before the next plan gets its own frames again. If another
  terminal has booked them in between, the lower rate counts as having been in force.
- If a plan can't name every terminal, guarantees leave one of its places free in each frame.

### Urgent claims
- An allowance of any size is accepted.
- A terminal's guaranteed slots count toward its urgent backlog, so it claims only the rest.
- The claims' halves of the spare slots and of the free places are rounded down.
- Slots that meet a claim give their terminal a place, as guaranteed ones do.
- Claimants take turns at places and, separately, at the slots that don't divide evenly. Each goes
  to whoever has gone longest without a turn at it, and a turn is only used up in a frame that
  hasn't enough to go around.

### Sharing the rest of a frame
- A terminal gets at most one carrier's worth of slots in a frame, and nothing until it reports.
- If a plan has room for everyone who's waiting, but there aren't enough slots for one each, they go
  by turns. Once each has had one, those that don't divide evenly go to the least served.
- If it hasn't room, a turn is worth at least one slot. The other slots go to those in the plan that
  are least far ahead of the least served busy terminal. Every frame counts toward the totals.
- Being quiet only brings a terminal level with the least served. Nobody owes more than two
  carriers' worth, or is owed more, so slots that nobody else could use are soon forgotten. What's
  forgiven to a terminal that has no slots by a guarantee or a claim in the frame is forgiven to all
  that are ahead.
- If turns alone would put somebody more than two turns' worth ahead, or give a place to one that
  owes two carriers' worth, the least served busy terminals get enough places to take all the slots.
  One place and one slot always go by turn.
- If turns alone would leave slots idle, at least half of the free places go to the largest demands,
  counted up to one carrier's worth, and the least served first. Slots can still be idle while
  somebody waits, but only when the plan is full.
- Ties are drawn by lot, for those places and for slots that don't divide evenly. The frame's number
  is the seed, so the same calls always give the same plans.

### Reports, and plans that are taken back
- A terminal's first accepted report is always new, whatever it says.
- A frame from before the scheduler started is refused as too old, in a report or to take back. One
  that it hasn't planned is refused as from the future, or as not planned yet.
- A plan can be taken back even if it granted nothing, or was taken back already. Reports from
  before it then count as if it had granted nothing, whether they've arrived yet or not.
