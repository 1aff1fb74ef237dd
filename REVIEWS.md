# Reviews

## 2027-01-07, at d23567b
I found one small bug, which delays a failure. I found no wrong value, lost write or panic.

### Bug: a read that's sure to fail asks spares that can't help, and waits for them
**Input.** The cluster is a1, a2, a3, b1, b2, b3, c1, c2, c3, in zones a, b and c. Replica b1 holds version 2, b2 holds version 3, and the rest hold version 1. Make a lean read at `:each_quorum`.
1. a1, a2, c1 and c2 answer.
2. b1 sends its fingerprint, is asked for its record, and answers `:failed`.
3. b2 does the same.
4. b3 is asked for its fingerprint, and answers `:failed`.

**The right answer** is to fail at step 4, short in zone b, and send nothing more. All of that zone has failed and owes no answer, and no one record could be confirmed by both b1 and b2. NOTES.md says that a lean read doesn't ask spares "if the spares couldn't help", and README.md that the outcome comes "as soon as the level is met or can't be". The exception for a read that doesn't know which need falls short doesn't apply, since it's zone b's in any case.

**What it did.** It gave no outcome, and asked a3 and then c3. If they were silent, it failed two timeouts later. If they answered, with version 1, 2, 3 or 4, it failed all the same, short in zone b.

An ordinary read is late too, by one timeout. Let a1, a2 and a3 hold versions 1, 2 and 3, and a4 be silent. Read at `:all`, have a1 answer, and then have a2 and a3 each send its fingerprint and fail to send its record. The read only fails at its timeout.

It's rare: about 50 of 550,000 drawn lean reads asked such a spare.

### For the owner to decide
Each of these is built on purpose or has a warning, but could hurt a user. I saw each happen.

**Lost or wrong data**
- Two values written with one version, one after the other at `:all`, were both `:written`, and the first was gone.
- Encodings have no checksum. With one bit flipped, version 5 decoded as version 21, and a lean read copied it to a good replica.
- A quorum read gave nothing after a quorum write, once a replica was wiped and kept its name, or was swapped without a move.
- A coordinator that restarted with the same session counted its last run's replies, and a quorum read missed a write at `:all`.

**Stale reads**
- A deleted value can be read for good. The first replica misses a quorum deletion, and the coordinator stops before it makes a hint. Every lean read at `:one` then gives the old value, until a wider read or a write reaches that replica.
- A read can give an older record than one that it has heard of, without saying so. That happens if the only holder drops out, or if a replica shows the newer one after its first answer: a2 answered a repair to version 2 with version 3, and the read gave version 2, listing a2. Neither breaks the quorum rule, but the ticket says that a read "fetches the newest record that it hears of".

**Waiting, failing and load**
- A replica that answers just after the timeout isn't repaired. With a1 at version 2, a2 late with version 1 and a3 down, a lean quorum read failed, though two of three had answered.
- A lean read at `:one` took eight timeouts with only the last of nine replicas up. An ordinary one took one, waiting for the silent first replica.
- Where three replicas agreed, but the first answered after the timeout, a lean quorum read sent four messages. The ticket's "one message to each" makes no exception for that.
- Hints have no limit. A million small ones took about 150 MB.

### What I tried
All of it was from a separate project that imports the package.
- A million drawn requests of every kind, on clusters and moves of up to eight replicas in three zones, at every level. Replies were lost, late, repeated and refused, and writes landed during reads. A separate model checked the refusals, and each read's picks, spares, repairs and outcome.
- 500,000 ordinary reads, writes and handovers, against the release before lean reads. Every step was the same, and I could measure no difference in speed on three replicas.
- A million overlapping writes with a replica down, then half of its hints, then a handover of every key with another replica dead. The joiner got every value, in 7 s in all.
- 1,000 replicas with different values at one version, and 300 replicas in 300 zones. No read took over 0.3 s.
- The least and greatest versions, an empty value, a 200 MB hint, and every cut and one-byte change of an encoded message.
- Both examples in README.md, which print what they say.
