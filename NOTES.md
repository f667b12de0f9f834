# Notes

## Open questions about the spec
Should rule 13 cover the slots that meet urgent claims? They don't count toward a total, and
claimants take strict turns at places. Those rules stand, so an id can still matter among villages
that mark everything urgent. Take 2 carriers of 64 slots and 6 places, with allowances of 64. If
terminals 0 to 6 flood, and 7 and 8 each report one urgent slot in every frame, terminal 6 shares
its turns with those two. In 2,000 frames it gets 59,392 slots, and the other six about 32,320.

## Rules that must always hold
1. Two bursts never overlap on a carrier.
2. No terminal is scheduled on two carriers at once.
3. Guaranteed demand is served before anybody's extra demand.
4. Backlog of either class that an outstanding grant already covers is never granted again. A grant
   isn't outstanding once the host has taken back its plan.
5. A broadcast plan never exceeds its byte budget, and a terminal never acts on a damaged one.
6. Within the limit that README.md gives, a packet arrives exactly as it was sent, in its own class
   and in that class's order, or not at all. It arrives if all its slots do, unless the host passes
   on a damaged slot of the other class while it's under way. One that carries checksums of its own
   is as safe as any other.
7. While there are slots to spare, no terminal waits for ever.
8. Any 64 frames in a row have guaranteed slots for the lowest rate that was in force during them,
   however often it changed.
9. Evening out shares never takes a guaranteed slot, grants the same bytes twice, or leaves a
   terminal waiting for ever. Nor does it leave a slot idle that somebody in the plan could use.
10. While both classes are waiting at a terminal, eight slots in every nine are urgent, and the
    ninth is ordinary.
11. Urgency never takes a guaranteed slot, more than a terminal's allowance, or more than half of
    the spare slots.
12. Taking back a plan frees that plan's grants, once, and makes up for nothing else. Guarantees,
    allowances, turns and totals stand as if it had gone out. A refusal changes nothing.
13. Within the limits that README.md gives, a busy terminal's share over a long run doesn't depend
    on its id.

## Other rules
- The carriers are alike, and every terminal can use each of them. Carriers of another speed need a
  scheduler and terminals of their own.
- A terminal changes carrier within the guard time that the modem leaves around every slot, so it
  can hop between one slot and the next.
- The host carries reports, on a signaling channel of its own, since an idle terminal has no burst
  to put one in.
- The operator sets the plan's size, with `Network.max_plan_bytes`.
- A guarantee is in bytes of backlog, which counts 5 to 9 bytes of framing for each packet. It's
  rounded up to whole slots in 64 frames, and is met over any 64 frames in a row in which the
  terminal has uncovered backlog. A rate of less than a slot for each frame has only some frames.
  Slots of either class count toward it, full or not.
- Guaranteed slots that aren't needed go to the others, and aren't saved up.
- Raising a rate adds slots to its frames, and lowering it gives up the newest first.
- A rate that's lowered and put back before the next plan gets its own frames again. If another
  terminal has booked them in between, the lower rate counts as having been in force.
- Bookings are never moved. After rates have been changed, or near the plan's limit, a rate may be
  refused though a fresh calendar would hold it. Lowering a rate always succeeds.
- If a plan can't name every terminal, guarantees leave one of its places free in each frame.
- A terminal needs each class's backlog in whole slots, added together. Outstanding grants cover its
  urgent slots first.
- After the guarantees, each terminal claims its uncovered urgent slots beyond them, up to its
  allowance. An allowance books nothing and isn't saved up, and any size is accepted.
- Claims together get at most half of the spare slots. If the plan can't name everyone who's
  waiting, they also get at most half of its free places. Both are rounded down. A terminal with
  guaranteed slots in the frame needs no other place.
- Within those limits all claims are met, or else claimants share equally, up to their claims. They
  take turns at places and, separately, at odd slots. Each goes to whoever has gone longest without
  a turn at it, and a turn is only used up in a frame that hasn't enough to go around.
- The rest of the frame is shared among all remaining demand of both classes, by the rules below.
  There, slots that met a claim are like guaranteed ones: they give their terminal a place, and
  don't count toward its total.
- If a plan has room for everyone who's waiting, that rest is shared equally, to within one slot,
  whatever came before. If there aren't enough slots for one each, they go by turns. Otherwise the
  odd ones go to the least served. Every frame counts toward the totals.
- Otherwise places go by turns, and a turn is worth at least one slot. A terminal with guaranteed
  slots in a frame has a place already. The other spare slots go to those in the plan that are least
  far ahead of the least served busy terminal.
- Being quiet only brings a terminal level with the least served. Nobody owes more than two
  carriers' worth, or is owed more, so slots that nobody else could use are soon forgotten. What's
  forgiven to a terminal with no guaranteed slots in the frame is forgiven to all that are ahead.
- If turns alone would put somebody more than two turns' worth ahead, or give a place to one that
  owes two carriers' worth, the least served busy terminals get enough places to take all the spare
  slots. One place and one slot always go by turn.
- If turns alone would leave slots idle, at least half of the free places go to the largest demands,
  counted up to one carrier's worth, and the least served first. Slots can still be idle while
  somebody waits, but only when the plan is full.
- Ties are drawn by lot, for those places and for slots that don't divide evenly. The frame's number
  is the seed, so the same calls always give the same plans.
- A terminal gets at most one carrier's worth of slots in a frame, and nothing until it reports.
- A report counts for `max_report_age` frames, 128 by default. After that its terminal gets no more
  slots until it reports again. A report from before the scheduler's first frame is refused.
- A terminal's first accepted report is always new, whatever it says.
- A plan can be taken back for as long as a report for its frame would count, even if it granted
  nothing. A later frame is refused as not planned yet, and an earlier one as too old, even if it's
  from before the scheduler started. Taking back the same plan again succeeds, and changes nothing.
- After that, reports from before the plan count as if it had granted nothing, whether they've
  arrived yet or not. So the grants that are still outstanding cover the urgent slots first. A
  report for its frame or a later one already has the bytes that weren't sent, and gains nothing.
- Each class has a terminal's whole queue limit to itself.
- A slot carries one class, whatever it was granted for, so the last urgent slot may be part empty.
- A slot has at most 32,000 bytes.
- A terminal refuses a plan that isn't newer than the last that it used. It has no clock, so it's
  the host that has to send each burst in its own frame or not at all.
- After a packet fails its checksum, those that begin later in the same slot are dropped too.
- A gateway and its terminals are upgraded together. An older terminal's reports are refused.
- A lost packet isn't sent again or reported. Empty packets are refused.
