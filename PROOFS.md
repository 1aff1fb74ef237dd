# The fine print
README.md says what's proved and what's only tested. This page has the conditions and the exceptions. The claims themselves begin in quorum.stet and proved.stet, and `stet prove --list-claims` lists them.

What's proved holds on a cluster and on a move. Handovers and lean reads count as reads. A replica is *absent* once a request has given up on it, even if it was only slow and answers later.

## Success
- A request only succeeds if the replicas that it lists are distinct, are in its cluster or move, and are as many as its level needs in each zone that it names. On a move that's so in both clusters, and a handover also lists every joiner.
- Each of them is listed because of its own reply to that request and key, so a hint never counts. That reply showed it to hold the record that was written or read, or a newer one.
- A write that succeeds is `:superseded` just if a replica has shown it a newer record, and names the newest that it was shown.
- A read gives the newest record that a replica had sent it in full. Each listed replica also reported holding nothing newer at some point in the read, though a newer write may have reached it since.
- So a read is never older than a write or a read of that key that succeeded before it began, if they share a cluster and their levels overlap in it. They may list the cluster in different orders, and a request on a move has both of its clusters.
- Two levels overlap if between them they need more replicas than the cluster has, or if both set a count for the same zone, and those add up to more than that zone has (overlap.stet). So a `:local_quorum` read can miss a `:quorum` write. These always overlap:
  - `:all` with any level
  - `:quorum` or `:each_quorum` with either of them
  - `:local_quorum` with itself in one zone, or with `:each_quorum`
  - `:at_least` counts that add up to more than the cluster
- In particular, a quorum read is never older than an earlier quorum write or read, if one is on a move and the other is on that move or either of its clusters. Nor is one on the new cluster older than one on the old, if a quorum handover of the key began and succeeded between them.
- Once a handover at `:all` succeeds, every replica of its move holds each write of that key that any one of them had confirmed before it began, or a newer record. That's so whatever the write's level was.

## Failing and finishing
- A level is refused just when it asks for nobody, overall or in a zone that it names, or for more replicas than there are, in either cluster if it's on a move. A refusal changes nothing.
- A move is refused just when a name has different zones in its two clusters. Its order is the old cluster's, and then the joiners as the new one lists them.
- A request only fails if every set of replicas that would meet its level includes an absent one. For a handover, such a set has every joiner in it. A request only gives up on a replica that owed it an answer, and then timed out, failed, didn't store the write, or had lost the record that it had reported.
- No request gets two outcomes, or finishes without one.
- A request only goes on while a replica owes it the answer to a message that it sent. A write finishes by its first timeout, and a read by as many timeouts as it has replicas. A read never sends the same message twice, so replies can't keep restarting its timer unless they keep bringing newer records.
- `write`, `read`, `write_on_move`, `read_on_move`, `lean_read`, `lean_read_on_move`, `hand_over`, `receive`, `time_out` and `deliver_hints` never loop forever or panic, given enough memory. The one exception is the `panic` that `stet add` mentions, which stops a coordinator that has used all 2^63 of its request ids.

## Messages and repairs
- A write sends its own key and record to every replica, once.
- An ordinary read asks just the replicas in its level's zones, and a handover those and the joiners, the first for its record and the rest for fingerprints.
- A lean read begins the same way, but with some of those replicas, which are enough to meet its level. It only turns to another if one that it picked is absent and it has no outcome yet. It then asks for a fingerprint.
- A read's other messages all fetch or repair. It only fetches a record that's newer than any it has. It only repairs a replica that has shown an older record, and sends it the newest that it has.
- Replicas that agree, and answer in time, cost one message each. After its opening messages a read sends nothing, unless two answers differ or a replica that it asked is absent.
- Even after its outcome, a read only finishes once each replica in its level's zones, and each of a handover's joiners, is absent, or has said that it holds the newest record that the read was sent, or a newer one. A lean read may leave out those that it has neither asked nor heard from.
- `Response.to` saves a record just if it's newer than the one held, and no message takes a `MemoryReplica` back to an older one.
- A record gives back the version and value that it was made with. Every message, reply, hint, record and fingerprint decodes to what was encoded.

## Hints
- When a write stops waiting for a replica, either it has confirmed, or there's a hint with that record or a newer one. The coordinator keeps that hint until a reply shows that the replica has caught up, and no longer, unless you drop it.
- The coordinator only makes a hint from a write's own key and record, for a replica that timed out or answered without that record, and lists it in the step. `hints.all()` gives just the hints that are kept.
- A delivery sends a replica's hints as they're kept, each once, up to its limit. Delivering them all to a `MemoryReplica` gives it each hint's record, or a newer one, and leaves it no hints.

## Where the proofs stop
They take it that replies are truthful, that a replica never loses what it has confirmed, that each coordinator has its own session, and that you call `time_out` when a timer fires. They don't cover your network, your storage or the saving of hints. So a quorum read can miss a quorum write if a wiped replica answers to its old name, or you change a cluster without a move. Nor do they cover a move's steps: it's up to you to switch every coordinator, to find every key, and to know which replicas are dead. Two values with one version are told apart by 128 bits of SHA-256.

## Left to the tests
- That the procedure for a move ends and keeps what it promises, on drawn moves with any levels and any deaths.
- That an outcome comes as soon as it can, and that a read fails as soon as one need is out of reach for every record, and never while it could still succeed.
- Which shortfalls and replicas a failure lists, and each shortfall's count, side and place in the list.
- That a read waits to fetch a newer record, where the other replicas could meet its level with an older one.
- Just which replicas a lean read picks, at first and when some drop out, and so that it picks no more than it needs. That's tested against a plain model.
- That `hints.count` is exact, that a small delivery fills its limit, and that every hint gets its turn while others come, go and are refused.
- That no other levels overlap, by trying every split of some small clusters.
- That a fingerprint holds its value's SHA-256, that the greater hash wins a tie, and that the encoded bytes haven't changed. Every build also checks the encoded types against saved/.
- What's printed, and that the demo, the example of a move and README.md's example run in a project that imports the package (test/importer.sh).
