# Reviews
Both bugs below have been fixed. The ninth slot also settles the first review's point 4, and
README.md now gives advice on the second's points 1 and 2. The other points stand.

## 2027-01-07, at 5371a72
There's one bug, in how spare slots are shared. I found none in taking back a plan.

### Bug: a village's id can double its share, for ever
README.md says that while plans can't name everyone, terminals that stay busy get about the same
total, "whatever their ids, neighbors or guarantees". They don't when their neighbors send small
packets at regular times, so that some plans can name everyone and others can't.

**Input.** There are 200 terminals and slots of 128 bytes, with no guarantee, allowance or loss.
Frame 0 is planned with no reports. Before each later plan, every terminal below reports for the
frame before. A busy one reports 126,000,000 bytes. A small one gains 126 bytes whenever the coming
frame's number is a multiple of the period, and reports what it hasn't been granted yet.

| Case | Carriers × slots | Plan | Busy | Small | Period |
|-|-|-|-|-|-|
| A | 1 × 8 | 24 bytes, 12 places | 0 to 2 | 3 to 14 | 2 |
| B | 4 × 8 | 48 bytes, 79 places | 0 to 14 | 15 to 94 | 3 |

**The right answer.** The busy terminals differ only in their ids, and none of the reasons under
"Totals can still differ" allows more than a few carriers' worth, which is a few times 8 slots.

**What it did,** over frames 1 to 20,000. Over 2,000 frames the gaps are a tenth as large.
- **A.** Terminals 0, 1 and 2 got 15,002, 15,001 and 10,003 slots. NOTES.md leaves out the frames
  with room for everyone, but without those they got 5,000, 5,000 and 10,000. So the totals are
  uneven whichever way they're counted.
- **B.** Terminal 0 got 13,335 slots, and each of the other 14 about 6,670. Here the whole gap is in
  the frames with room for everyone, so the letter of NOTES.md allows it, but it's the same harm.
  With a period of 1, or only 60 small terminals, all 15 are within one slot.

It happens with real terminals too, over 20,000 frames with ten frames of delay each way. With
uploads in packets of 1,400 bytes and small packets of 100, A's three delivered 2,048, 1,750 and
1,564 packets. In B, terminal 0 delivered 1,546 and terminal 14 delivered 1,092.

### For the owner to decide
These gaps are named in README.md, NOTES.md or the code's comments. I tried each, and each could
hurt a user.
1. **Broadcasts that fail at regular times can shut a village out, though all are taken back.** On 1
   carrier of 8 slots with a 48-byte plan, all 32 terminals are busy. Every fourth plan fails, and
   is taken back at once. In 6,400 frames, terminals 24 to 31 got no slot in a plan that went out,
   and the others 1,600 each. The ticket does ask that turns stand. Should rule 7 hold here too?
2. **An allowance does nothing once guarantees leave one free place.** On 2 carriers of 64 slots
   with 6 places and 150 busy terminals, another with an allowance of 2 sends 80 urgent bytes a
   frame, with ten frames of delay each way. Beside four guarantees of one slot, its packets take up
   to 30 frames. Beside five they take up to 780 in a run of 2,000, just as with no allowance.
   `set_guarantee` accepts the fifth without warning.
3. **One plan from a clock that's ahead locks a terminal out.** After hearing frame 1,000,000, a
   terminal refused 999,001 plans from a gateway that was restarted at frame 1,000. The only way out
   is a new `Terminal`, which loses the queued packets.
4. **A village's own urgent traffic can hold its ordinary packets for ever.** Behind urgent packets
   that fill its carrier, one of 5 bytes was still waiting after 10,000 frames, despite a guarantee.
5. **A mismatch in `max_packet_bytes` loses packets silently.** A terminal with the default accepts
   and sends 1,501 bytes, and a reassembler that's set to 1,500 drops them with no failure.
6. **A slot that's passed to the reassembler twice delivers its packets twice.** Only the comment on
   `Reassembler.receive` says to pass each once.
7. **A packet that holds a capture of the link can deliver a part of itself.** With a record of
   `pay $100` at byte 7 of a packet, one flipped bit in the slot's header delivered `pay $100`. An
   earlier ticket accepted this.

### What else I tried
All of it was from a separate program that added the package with `stet add`.
- 10,000 random networks for 400 frames each, with lost, late and reordered plans and reports, lost
  slots, changing rates and allowances, and plans taken back at once, late, twice or too late. Some
  crossed frames 2^24 and 2^32, or ended at the last frame. Both uncovered counts matched a model of
  my own in every frame. Rule 8 held, claims that fitted were met, no slot went empty or was wrongly
  idle, and all 1.09 million packets that arrived were intact, in their class and in order.
- 40,000 mixes of busy terminals and regular small senders, some with guarantees and claims. In 841,
  one busy terminal got under nine tenths of another's total, and over four carriers' worth less.
  All 841 had both kinds of frame, as in the bug above.
- 65,536 terminals with the smallest and largest plans, taking back the smallest and largest Int,
  four million 1-byte packets, and a 10 MB packet in 3-byte slots. None panicked or took a second.

## 2027-01-07, a second review, at 607613b
There's one more bug, where a call meets its own village's ordinary packets. The code hasn't changed
since the review above, so that one's bug is still open too.

### Bug: one small call stops its village's ordinary packets, on a network that's 99% idle
README.md warns that ordinary packets wait while urgent ones take all of a village's slots, "so mark
only small, steady traffic as urgent". But small, steady traffic is enough to hold them. Unlike gap
4 above, this needs no flood.

**Input.** There are 3 carriers of 24 slots of 128 bytes, 8 terminals and a 32-byte plan. Ticks run
as in tests/calls.tests, with ten of delay each way and no loss. Only terminal 0 sends, and it has
an allowance of 2. It queues an urgent packet of 80 bytes at each tick below 20,000. At tick 200, it
also queues one ordinary packet of 100 bytes.

**The right answer.** That packet arrives within a few round trips, while the call goes on. It needs
one slot, it's in every report, and at least 71 of the 72 slots are idle from tick 401 on. Rule 7
says that while there are slots to spare, no terminal waits for ever. The letter of the rule and of
the warning is kept, since the call gets slots, but this host did just what README.md advises.

**What it did.** The packet arrived at tick 20,029, after the call had ended. With a call of 2,000
ticks, it arrived at 2,029. If the call isn't marked urgent, it arrives at tick 230.
- It's 20,029 too with an allowance of 0 or 24, or with a whole carrier guaranteed.
- It waits for the whole call if that's just 1 byte a tick, or 80 bytes in every 2, 4, 5, 10 or 11
  ticks, or if the delay is one tick each way. With 80 bytes in every 19 ticks, it arrives at 230.
- Uploads don't finish either. Of 200 packets of 1,400 bytes that were queued at tick 200, the last
  2 waited for the call to end. Of 200 packets of 100 bytes, the last 19 did.

### For the owner to decide
These follow from rules in README.md or NOTES.md. I tried each, and each could hurt a user.
1. **On a busy network, a call uses up its village's fair share, whatever its allowance.** Take the
   link and the call above, with a 200-byte plan and 120 terminals that all upload packets of 1,400
   bytes from tick 200. In 20,000 ticks the caller delivered none of those, with an allowance of 2
   or 24, and the others 1,061 each. With a guarantee of one slot, it delivered 1,047. README.md
   reads as if an allowance puts a call on top of a fair share.
2. **A guarantee lapses between reports, with no failure.** On 1 carrier of 8 slots of 66 bytes,
   with a 200-byte plan and 64 busy terminals, one is guaranteed a slot in every frame. It reports
   every 16 frames, and reports arrive 20 frames late. With a `max_report_age` of 24, every report
   was accepted, but it got 2,194 slots in 6,400 frames. With 128, it got 7,078. The setting's
   comment asks only for more than the round trip, and leaves out the time between reports.
3. **Canceled guarantees can leave a nearly empty calendar "full".** On that network, guarantee
   terminals 0 to 63 each 8 bytes a frame, in order, and then cancel all but 0, 8, 16 and so on. An
   eighth of the carrier is booked, but 64 bytes a frame for terminal 1 fails with `:carriers_full`.
   A fresh scheduler with the same eight rates accepts 448.

### What else I tried
All of it was from a separate program that added the package with `stet add`, and found nothing.
- 2.7 million changes of rate, interleaved among up to 31 terminals on 6,000 networks. Rule 8 held,
  and lowering was never refused. A fresh scheduler accepted each network's final rates.
- About 40,000 mixes of busy terminals, regular small senders and small guarantees, in which either
  every plan named everyone or none did. On frames of six slots or more, shares were even, except
  where a fair share was most of a carrier and didn't fit beside a guarantee.
- 3,000 lopsided plans, with up to 40,467 grants, long gaps between ids and a few huge grants among
  single slots. All read back the same.
- 3,000 links whose scheduler and terminal were restarted in the middle of packets, with slots of 3
  to 32,000 bytes, repeated packets, and sizes around 128 and 16,384. All 207,865 packets that
  arrived were right and in order, and only those in a restarted terminal's queues were lost.
