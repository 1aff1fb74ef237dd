# Reviews

## 2027-01-07, at d23567b
I found one small bug, which delays a failure. I found no wrong value, lost write or panic.

### Bug: a read that's sure to fail asks spares that can't help, and waits for them
**Input.** The cluster is a1, a2, a3, b1, b2, b3, c1, c2, c3, in zones a, b and c. Replica b1 holds version 2, b2 holds version 3, and the rest hold version 1. Make a lean read at `:each_quorum`.
1. a1, a2, c1 and c2 answer.
2. b1 sends its fingerprint, is asked for its record, and answers `:failed`.
3. b2 does the same.
4. b3 is asked for its fingerprint, and answers `:failed`.

**The right answer** is to fail at step 4, short in zone b, and send nothing more. All of that zone has failed and owes no answer, and no one record could be confirmed by both b1 and b2. NOTES.md says that a lean read doesn't ask spares "if the spares couldn't help", and README.md that the outcome comes "as soon as the level is met or can't be". The exception for a read that doesn't know which need falls short doesn't apply, since it's zone b's in any case.

**What it did.** It gave no outcome, and asked a3 and then c3. If they were silent, it failed two timeouts later. If they answered, with version 1, 2, 3 or 4, it failed all the same, short in zone b.

An ordinary read is late too, by one timeout. Let a1, a2 and a3 hold versions 1, 2 and 3, and a4 be silent. Read at `:all`, have a1 answer, and then have a2 and a3 each send its fingerprint and fail to send its record. The read only fails at its timeout.

It's rare: about 50 of 550,000 drawn lean reads asked such a spare.

### For the owner to decide
Each of these is built on purpose or has a warning, but could hurt a user. I saw each happen.

**Lost or wrong data**
- Two values written with one version, one after the other at `:all`, were both `:written`, and the first was gone.
- Encodings have no checksum. With one bit flipped, version 5 decoded as version 21, and a lean read copied it to a good replica.
- A quorum read gave nothing after a quorum write, once a replica was wiped and kept its name, or was swapped without a move.
- A coordinator that restarted with the same session counted its last run's replies, and a quorum read missed a write at `:all`.

**Stale reads**
- A deleted value can be read for good. The first replica misses a quorum deletion, and the coordinator stops before it makes a hint. Every lean read at `:one` then gives the old value, until a wider read or a write reaches that replica.
- A read can give an older record than one that it has heard of, without saying so. That happens if the only holder drops out, or if a replica shows the newer one after its first answer: a2 answered a repair to version 2 with version 3, and the read gave version 2, listing a2. Neither breaks the quorum rule, but the ticket says that a read "fetches the newest record that it hears of".

**Waiting, failing and load**
- A replica that answers just after the timeout isn't repaired. With a1 at version 2, a2 late with version 1 and a3 down, a lean quorum read failed, though two of three had answered.
- A lean read at `:one` took eight timeouts with only the last of nine replicas up. An ordinary one took one, waiting for the silent first replica.
- Where three replicas agreed, but the first answered after the timeout, a lean quorum read sent four messages. The ticket's "one message to each" makes no exception for that.
- Hints have no limit. A million small ones took about 150 MB.

### What I tried
All of it was from a separate project that imports the package.
- A million drawn requests of every kind, on clusters and moves of up to eight replicas in three zones, at every level. Replies were lost, late, repeated and refused, and writes landed during reads. A separate model checked the refusals, and each read's picks, spares, repairs and outcome.
- 500,000 ordinary reads, writes and handovers, against the release before lean reads. Every step was the same, and I could measure no difference in speed on three replicas.
- A million overlapping writes with a replica down, then half of its hints, then a handover of every key with another replica dead. The joiner got every value, in 7 s in all.
- 1,000 replicas with different values at one version, and 300 replicas in 300 zones. No read took over 0.3 s.
- The least and greatest versions, an empty value, a 200 MB hint, and every cut and one-byte change of an encoded message.
- Both examples in README.md, which print what they say.

## 2027-01-07, at 3b613e7
A second review, of what the first left out. I found two small bugs, and no wrong value, lost write or panic where README.md's rules are kept.

### Bug: a read that's sure to fail waits for a record that can't help
This is like the bug above, but takes just one replica that dropped out with a newer record, or none. So a fix for two of them wouldn't cover it. The cluster is a1, a2, a3, in one zone.

**Input, with one.** They hold versions 1, 2 and 3. Read at `:all`.
1. a1 sends its record.
2. a2 sends its fingerprint, is asked for its record, and answers `:failed`.
3. a3 sends its fingerprint.

**Input, with none.** Replica a1 holds version 1, and a2 holds version 2. Make a lean read at `:quorum`.
1. a2 sends its fingerprint.
2. The timer fires, so a2 is asked for its record, and a3 for its fingerprint.
3. a1's record arrives, late.
4. a3 answers `:failed`.

**The right answer** is to fail at the last step of each. In the first, a2 can only confirm version 2, which nobody is left to send. In the second, a1 is sent nothing more, so it and a2 can't confirm the same record. README.md says that the outcome comes "as soon as the level is met or can't be". There's only one need, so NOTES.md's exception for not knowing which falls short doesn't apply. Nor does README.md's warning about replicas that "report newer records and then drop out" cover the second.

**What it did.** It gave no outcome, and waited for a3's record in the first, and a2's in the second. It then failed whether that replica sent it, answered `:failed` or stayed silent, which cost a whole timeout. Reads on a move and handovers are late in the same ways.

### Bug: the demo doesn't compile in a project that imports the package
**Input.** Add the package to a new project as README.md says, copy in demo/main.stet, and change its import to `you/quorum`.

**The right answer** is that it runs as it does here. README.md offers it as the longer example, and its first comment invites you to put your own network into it.

**What it did.** `stet check` failed at lines 26 and 31, with "A `you/quorum.Level` can't be interpolated". It only builds inside this folder. An importer can't print a `Need`, `Shortfall`, `Verdict` or `Outcome` either, so logging why a request failed means taking it apart by hand.

### For the owner to decide
I saw each of these happen. None is in the first review's list.

**The procedure for a move**
- It can go on for ever. Take README.md's first cluster, a1, a2, b1, used at `:local_quorum("a")`, and replace a dead b1 with b2. Step 2 says to use `:each_quorum` and retry until it succeeds, but every handover fails, short in the old zone b. That holds for any dead replica in a zone of one or two. A handover at `:local_quorum("a")` worked.
- Abandoning a move can lose other keys' hints. It says to "drop the joiners' hints", without step 3's warning about a replica that's in another of your clusters. A joiner had missed a quorum deletion in such a cluster. After the drop, a lean read at `:one` there gave the deleted value.
- For writes at `:one` and a dead replica, it names no level, and says to expect to lose just a write that only the dead one has. A live replica's write can go too. On a move from a1, a2, a3, a4, a5 to a1, a2, a3, a6, a7, with a4 dead, only a5 had confirmed a write, and its coordinator had stopped before making hints. A quorum handover that a5 didn't answer succeeded with nothing, and a read at `:all` on the new cluster then gave nothing.

**Requests**
- `:superseded` doesn't mean that the write won't be read. With only a1 at version 5, a quorum write of version 2 was superseded. A quorum read without a1 then gave version 2, and the next gave version 5.
- A `:failed` for an earlier message counts against a later one. One copy of a repeated message to a2 was answered, and the other's `:failed` arrived during a2's repair. With a3 down, the quorum read failed, though a2 stored the repair and confirmed it.
- A zone that's named twice in `:per_zone` needs the greater count, and not the sum. `[("a", 1), ("a", 1)]` was written by one replica. Neither README.md nor NOTES.md says so.

### What I tried
All of it was from separate projects that import the package.
- Every order of answers, failures, timeouts and late answers for one write, read, lean read or handover, with writes landing meanwhile. That was 17 million states, over 13 clusters and moves of up to five replicas, eight levels, and two or three versions. I checked who's listed, `:superseded`, shortfalls, hints and repairs, and whether a request with no outcome could still succeed. No success was early or late, and only the failures of reads and handovers were late.
- The whole procedure for a move, 30,000 times in chains of ten, at ten choices of levels that it allows. Three coordinators switched at different times and restarted, with timers, encoded messages and a faulty network. Replicas died, others came back stale, and a quarter of the moves were abandoned. None of 4 million reads was stale. Taking the keys from one replica, or handing over at too weak a level, did give stale reads, as README.md warns.
- 200,000 writes, reads and hints exchanged as bytes with the first release, with odd names, empty and long keys, and extreme versions and sessions. No message passed for a reply or a hint.
- Deliveries among hints that come, go and are refused. None waited for longer than two rounds.
- A million hints with long, similar keys, delivered one at a time, and a million requests left pending. Each took under a second. A 100 MB value cost a request no more than one byte did, and 20 million requests left memory flat.
- The tests in tests/, moved to an importing project, where they pass.
