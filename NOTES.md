# Notes

## Open questions
- **Whom does a read at a zone's level ask?** SPEC.md says "the others". Here that means the other replicas in the zones that the level names, so a local read never waits for a distant zone, and doesn't repair it either.
- **What if the only replica with the newest version drops out in the middle of a read?** The read carries on as if that replica had never answered, provided that the rest can meet the level. Failing instead would let one lost replica fail a quorum read.
- **Which of two different writes with the same version wins?** A deletion, or else the value with the greater hash. Every replica and coordinator picks the same one.

## Rules that must always hold
1. I'm only told that a request succeeded if the required number of distinct replicas confirmed it, in each required zone.
2. A replica is only listed as confirming because of its own answer. A stored hint never counts.
3. A read only gives me a value once enough replicas hold it, or a newer one.
4. A quorum read never gives me something older than a quorum write or read that ended before it began.
5. No repair, hint or late write replaces a newer version.
6. A write that a replica missed is kept until that replica has it, or has a newer one, or I drop it.
7. Every request gets exactly one outcome, and only fails if too many replicas are absent.
