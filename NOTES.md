# Notes

## Open questions about the spec
- **Do the carriers differ in speed?** The spec doesn't say. Here they're alike, and every terminal
  can use each of them. Carriers of another speed need a scheduler and terminals of their own.
- **Does a terminal need time to change carrier?** Here it can hop between one slot and the next,
  in the guard time that the modem leaves around every slot.
- **How do reports travel?** Here the host carries them on a signaling channel of its own, since an
  idle terminal has no burst to put one in.
- **How small is a small plan?** The operator chooses, with `Network.max_plan_bytes`.

## Rules that must always hold
1. Two bursts never overlap on a carrier.
2. No terminal is scheduled on two carriers at once.
3. Guaranteed demand is served before anybody's extra demand.
4. Backlog that an outstanding grant already covers is never granted again.
5. A broadcast plan never exceeds its byte budget, and a terminal never acts on a damaged one.
6. A packet arrives exactly as it was sent or not at all, and it arrives if all its slots do.
7. While there are slots to spare, no terminal waits for ever.
