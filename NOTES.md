# Notes

## Rules that must always hold
They hold on a cluster, on a move, for handovers and for lean reads.

1. I'm only told that a request succeeded if the required number of distinct replicas confirmed it, in each required zone. On a move that's so in both clusters, and a handover also needs every joiner. A replica is only listed as confirming because of its own answer, so a stored hint never counts.
2. A read only gives me a value once enough replicas hold it, or a newer one.
3. A quorum read never gives me something older than a quorum write or read that succeeded before it began. That holds if they're on one cluster, or if one is on a move and the other is on that move or either of its clusters. It also holds from the old cluster to the new, if a quorum handover of the key began and succeeded between them.
4. Every request gets exactly one outcome. It fails as soon as one of its needs is out of reach, and no sooner, so only if too many replicas are absent. For a handover, one joiner is too many, and for a read, the need has to be out of reach for every record. A request counts on no further answer from a replica that it has given up on.
5. No repair, hint or late write replaces a newer version.
6. From when a write gives up on a replica, it's kept until that replica has it, or has a newer one, or I drop it. That's so even if the write fails. Ending or abandoning a move never has me drop the hints of a replica that's still in use.
7. If I follow README.md's procedure for a move, it ends once the live replicas answer, and loses no successful write that a live replica confirmed.
8. Where the replicas that a lean read picked agree, and answer in time, it costs one message to each of them, and no more.
9. What an earlier release saved or sent is still read as it was meant, and it can read what this one sends.

## Other rules

### Levels and outcomes
- A zone that's named twice in `:per_zone` needs the greater of its counts, and not their sum.
- On a move, a level is refused if either cluster would refuse it, with the old cluster's error if both would.
- Opening messages and outcomes follow the cluster's order. A move's order is the old cluster's, and then the joiners as the new one lists them. A replica that's in both clusters counts in both, but is asked once and listed once.
- A shortfall's `side` is none on a cluster. On a move it's `:old_cluster`, `:new_cluster` or `:joiners`, and a failure lists them in that order. The joiners' need is for all of them, in no particular zone.
- A shortfall's `available` is the most of that need's replicas that could still have confirmed any one record, including a lean read's spares.
- `:superseded` is a success. It's only reported if a replica showed the newer record before the outcome. The write may still be read, by a read that misses the newer record.

### Reads
- A read doesn't ask a second replica for the record until the first has answered, failed or timed out, even at `:one`.
- A read waits for the newest record in its replicas' first answers. If the only replica with it drops out, the read carries on as if that one had never answered, provided that the rest can meet the level.
- A read only has to be as new as each replica's first answer. If one answers a repair to version 2 by showing version 3, the read still gives version 2, lists that replica, and doesn't mention the newer record.
- Once a read has given up on a replica, it sends it nothing more. What it had said still counts, as does a late answer, so it can confirm a record that another replica sends. But if it's stale it isn't repaired, so a read can fail though enough replicas have answered.
- A `:failed` doesn't say which message it's for. So one for a repeat of an earlier message makes a read give up on a replica that owes it a later answer, and can fail the read.
- A read that can no longer succeed still waits until it knows which need falls short. Say that a replica vouched for version 3 and dropped out of a handover, and a joiner then reports version 5. If the joiner sends it, the old cluster may be short, and if not, the joiners are.
- A read that has failed asks no new replica, but still fetches and repairs.

### A lean read's spares
These are the replicas in its level's zones that it hasn't asked or heard from.

- A spare is asked for its fingerprint, and never once the read has an outcome.
- While the read is waiting for a fingerprint or a record, no spare replaces a replica that reported a newer record and dropped out.
- If a need can only be met by such a replica, the read asks the remaining spares one at a time, in any of the level's zones, since one of them may have that record.

### Hints
- A repair that's missed leaves no hint, even in a handover. The next read that asks that replica tries again.
- Any reply that shows a replica to be up to date clears its hint for that key, even if the request has ended.
- Deliveries go round a replica's hints, each carrying on from the last. A hint is sent in the round that's under way or the next, however many others are refused or arrive. Their order within a round isn't fixed.
