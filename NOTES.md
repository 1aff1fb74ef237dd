# Notes

## Open questions
- **Whom does a read at a zone's level ask?** SPEC.md says "the others". Here that means the other replicas in the zones that the level names, so a local read never waits for a distant zone, and doesn't repair it either.
- **What if the only replica with the newest version drops out in the middle of a read?** The read carries on as if that replica had never answered, provided that the rest can meet the level. Failing instead would let one lost replica fail a quorum read.
- **Which of two different writes with the same version wins?** A deletion, or else the value with the greater hash. Every replica and coordinator picks the same one. Both can be reported as `:written`, and then one is gone without warning. The alternative is to refuse a tie, or to put the writer's id in the version.
- **Should hints survive a crash in the middle of a write?** They don't: a write can succeed, and its coordinator stop, before it has given up on a slow replica. That replica then stays stale until a read repairs it, despite rule 6. The alternative is to list a hint for every replica as a write begins, at the cost of saving each write.
- **Should hints have a limit?** They have none, so a long outage can fill the coordinator's memory. A million small ones take about 145 MB. A limit would have to lose writes or refuse them.
- **Should a read ask a second replica for the record before its timeout?** It doesn't, since SPEC.md says "one full value". So while the first replica is silent, every read of a stored key takes a whole timeout, even at `:one`.
- **Should encoded records have a checksum?** They have none, and leave that to the user's network and storage. A damaged record that looks newer is repaired onto the good copies. Adding one would change the bytes, against rule 8.

## Rules that must always hold
1. I'm only told that a request succeeded if the required number of distinct replicas confirmed it, in each required zone.
2. A replica is only listed as confirming because of its own answer. A stored hint never counts.
3. A read only gives me a value once enough replicas hold it, or a newer one.
4. A quorum read never gives me something older than a quorum write or read that ended before it began.
5. No repair, hint or late write replaces a newer version.
6. A write that a replica missed is kept until that replica has it, or has a newer one, or I drop it.
7. Every request gets exactly one outcome, and only fails if too many replicas are absent.
8. What an earlier release saved or sent is still read as it was meant, and it can read what this one sends.

## Other rules
- A level that needs nobody, or more replicas than the cluster or a zone has, is refused before anything is sent.
- A write that fails still leaves hints for the replicas that missed it.
- A repair that's missed leaves no hint. The next read tries again.
- Once a read has given up on a replica, it sends it nothing more. What it had said still counts, as does a late answer, so the read doesn't fail while another replica may yet send the record that it reported.
- Any reply that shows a replica to be up to date clears its hint for that key, even if the request has ended.
- Deliveries go round a replica's hints, each carrying on from the last. A hint is sent in the round that's under way or the next, however many others are refused or arrive. Their order within a round isn't fixed.
- `:superseded` is a success. It's only reported if a replica showed the newer record before the outcome.
