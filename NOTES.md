# Notes

## Open questions
- **Should the ticket's case 7 fail at a3's fingerprint, or at a3's failure?** It's a read at `:all` of four, where a2 reports version 2 and fails, and then a3 reports version 3 and fails. The case says at a3's failure. But a2 and a3 can't confirm one record once a3 has reported, so the ticket's rule (11 below) says at the fingerprint, as case 4 does. I kept the rule. The read fails one step sooner than the case says, with the same outcome, and still asks a3 for its record.

## Rules that must always hold
They hold on a cluster, on a move, for handovers and for lean reads.

1. I'm only told that a request succeeded if the required number of distinct replicas confirmed it, in each required zone. On a move that's so in both clusters, and a handover also needs every joiner.
2. A replica is only listed as confirming because of its own answer. A stored hint never counts.
3. A read only gives me a value once enough replicas hold it, or a newer one.
4. A quorum read never gives me something older than a quorum write or read that succeeded before it began. That holds if they're on one cluster, or if one is on a move and the other is on that move or either of its clusters. It also holds from the old cluster to the new, if a quorum handover of the key began and succeeded between them.
5. No repair, hint or late write replaces a newer version.
6. From when a write gives up on a replica, it's kept until that replica has it, or has a newer one, or I drop it. Ending or abandoning a move never has me drop the hints of a replica that's still in use.
7. Every request gets exactly one outcome, and only fails if too many replicas are absent. For a handover, one joiner is too many.
8. What an earlier release saved or sent is still read as it was meant, and it can read what this one sends.
9. Where the replicas that a lean read picked agree, and answer in time, it costs one message to each of them, and no more.
10. If I follow README.md's procedure for a move, it ends once the live replicas answer, and loses no successful write that a live replica confirmed.
11. A read fails as soon as one of its needs is out of reach for every record, and never while it could still succeed. It counts on no further answer from a replica that it has given up on.

## Other rules
- A level that needs nobody, or more replicas than the cluster or a zone has, is refused before anything is sent.
- A zone that's named twice in `:per_zone` needs the greater of its counts, and not their sum.
- A write that fails still leaves hints for the replicas that missed it.
- Of two different writes with one version, a deletion wins, or else the value with the greater hash. Both can be reported as `:written`, and then one is gone without warning.
- If a coordinator stops before a write has given up on a replica, there's no hint, even if the write had succeeded. That replica stays stale until a read repairs it. If it's listed first, every lean read at `:one` gives its old value until then, even one that was deleted.
- Hints have no limit. A million small ones take about 145 MB.
- A read at a zone's level only asks the replicas in the zones that the level names. So it never waits for a distant zone, and doesn't repair it either.
- A read doesn't ask a second replica for the record before its timeout. So while the first is silent, every read of a stored key takes a whole timeout, even at `:one`.
- If the only replica with the newest version drops out of a read, the read carries on as if it had never answered, provided that the rest can meet the level.
- A read only has to be as new as each replica's first answer. If one answers a repair to version 2 by showing version 3, the read still gives version 2, lists that replica, and doesn't mention the newer record.
- A stale replica that answers just after its timeout isn't repaired, so a read can fail though enough replicas have answered.
- A `:failed` doesn't say which message it's for. So one for a repeat of an earlier message makes a read give up on a replica that owes it a later answer, and can fail the read.
- A repair that's missed leaves no hint. The next read that asks that replica tries again.
- Once a read has given up on a replica, it sends it nothing more. What it had said still counts, as does a late answer. So it can confirm a record that it reported, if another replica sends that one.
- A read or handover doesn't fail before it knows which need falls short, even if it can no longer succeed. Say that a replica vouched for version 3 and dropped out, and a joiner then reports version 5. If the joiner sends it, the old cluster may be short, and if not, the joiners are. So the handover only fails at that answer or its timeout.
- Any reply that shows a replica to be up to date clears its hint for that key, even if the request has ended.
- Deliveries go round a replica's hints, each carrying on from the last. A hint is sent in the round that's under way or the next, however many others are refused or arrive. Their order within a round isn't fixed.
- `:superseded` is a success. It's only reported if a replica showed the newer record before the outcome. The write may still be read, by a read that misses the newer record.
- Encodings have no checksum, and leave that to the user's network and storage. A damaged record that looks newer is repaired onto the good copies.

### Moves
- A move is refused if a name has different zones in its two clusters. Its order is the old cluster's, and then the joiners as the new one lists them. Opening messages and outcomes follow that order.
- A level is worked out for each cluster separately. It's refused if either would refuse it, with the old cluster's error if both would.
- A replica that's in both clusters counts in both, but is asked once and listed once.
- A write goes to every replica of both, and leaves hints for joiners and leaving replicas too. An ordinary read asks those of both that are in its level's zones.
- A handover is a read that also asks every joiner, whatever its zone. It leaves no hints, and if there are no joiners it's just a read on the move.
- A failure comes as soon as any one need is out of reach. It lists the old cluster's shortfalls, then the new one's, then the joiners', which needs all of them in no particular zone.
- Each shortfall has a `side`, which is none on a cluster and can be left out when you build one. A pattern that names just `need` and `available` has to end in `..`.

### Lean reads
- A lean read can be made on a cluster or a move, at any level, and is refused just when an ordinary read would be. There's no lean handover.
- It goes through the cluster's or move's order, and picks each replica that counts toward a need which those already picked don't meet. On a move, the needs are both clusters'. It asks them in that order, the first for its record and the rest for fingerprints.
- It fetches and repairs like any read, among the replicas that it hears from. The others in its level's zones are *spares*, and may stay stale.
- Once the replicas that it has asked can't meet its level, it picks spares by the same rule, and asks them for fingerprints. While it's waiting for a fingerprint or a record, it doesn't yet replace a replica that reported a newer record and dropped out. It asks none once it has an outcome.
- If a need can only be met by a replica that reported a newer record and dropped out, it asks the remaining spares one at a time, in any of the level's zones, since one of them may have that record.
- It doesn't ask a spare in place of a slow replica before its timeout. It does then, so the read costs more messages than rule 9's, even if that replica would have agreed.
- After a timeout it asks just as many spares as it needs. So each silent replica can cost a timeout of its own: eight in a row at `:one`, if only the last of nine is up.
- A shortfall counts spares as available, since they could still have confirmed.
