# quorum
The logic between one request and several copies of the data. You name the replicas and their zones, choose how many must answer, and feed in replies and timeouts. It gives back messages to send, and an outcome that lists who confirmed. It compares fingerprints, repairs stale replicas, keeps missed writes as hints, and lets you replace, add and remove replicas while requests go on. It has no network, disk or clock, so it works with any of yours.

Add it with `stet add PATH_TO_THIS_FOLDER you/quorum`.

```stet
import you/quorum { Cluster, Coordinator, MemoryReplica, Record, Replica, Step }

// Stands in for your network and your timer. Here b1 is down, and never replies.
fn run(edit coordinator: Coordinator, edit replicas: Map<Text, MemoryReplica>, take first: Step) {
  var step = first, queue = List<quorum.Message>()
  loop {
    if step.outcome is some(outcome) {
      match outcome.verdict {
        :written | :superseded(_) => Console.print("written to {outcome.confirmed.join(", ")}")
        :read(record) => Console.print("read {record?.value()?.utf8_lossy() else "nothing"}")
        :failed(_) => Console.print("too few replicas")
      }
    }

    if step.is_finished { return }
    queue.extend(step.messages.filter(message => message.to != "b1"))
    step = if queue.pop() is some(message) {
      coordinator.receive(replicas[message.to].handle(message))
    } else {
      coordinator.time_out(step.request)
    }
  }
}

fn main() {
  cluster = Cluster([
    Replica { name: "a1", zone: "a" },
    Replica { name: "a2", zone: "a" },
    Replica { name: "b1", zone: "b" },
  ])

  var replicas = Map.of(cluster.replicas(), replica => (replica.name, MemoryReplica()))
  var coordinator = Coordinator(session: Random.below(Int.max_value()))

  write = coordinator.write(cluster, "color", Record(version: 1, value: "green"), :quorum)
  run(edit coordinator, edit replicas, write)  // written to a1, a2

  read = coordinator.read(cluster, "color", :quorum)
  run(edit coordinator, edit replicas, read)  // read green

  // b1 is back.
  for message in coordinator.deliver_hints("b1", limit: 100) {
    _ = coordinator.receive(replicas["b1"].handle(message))
  }

  Console.print("{coordinator.hints.count("b1")} hints left")  // 0 hints left
}
```
demo/main.stet is a longer one, with two zones and a read repair.

## Running requests
`write`, `read`, `receive` and `time_out` each return a `Step` for one request, and any number of requests can overlap.

| In a step | What you do |
|-|-|
| `messages` | Send them, and if there are any, start the request's timer again. When it fires, call `time_out`. If you know that a replica is down, pass `message.reply(:failed)` to `receive` instead of waiting. |
| `outcome` | Answer your client. It comes once, as soon as the level is met or can't be. A read also waits for the newest record in its replicas' first answers, unless those that hold it drop out. |
| `hints` | Save them, if hints should survive a restart, and restore them with `coordinator.hints.add`. `hints.all()` gives those that are still needed. An older hint can be listed after a newer one, so only overwrite a saved one if `record.replaces` says so. |
| `is_finished` | Stop the timer. Until then keep going, even after the outcome, since that's when slow replicas get their repairs and hints. |

| Level | Who has to confirm |
|-|-|
| `:one`, `:at_least(n)`, `:all` | That many replicas, anywhere |
| `:quorum` | More than half of all the replicas |
| `:local_one(zone)`, `:local_quorum(zone)` | One, or more than half, in that zone |
| `:each_quorum` | More than half in every zone |
| `:per_zone([("a", 2), ("b", 1)])` | That many in each of those zones |

- **A write** goes to every replica. Keys and values are bytes. You choose the version, such as a timestamp, and the greatest wins. To delete, write `Record.deletion(version)`. A write that fails isn't undone, and may still be read later.
- **A read** asks the replicas in its level's zones: the first for its record, and the rest for fingerprints. So list the nearest first, unless it's down: a first replica that's silent costs the read a timeout. Each request takes its own cluster, so different keys can live on different replicas. A lean read asks fewer (see below).
- **A read fails** as soon as some need can't be met by replicas that could all still confirm one and the same record, counting on no further answer from one that it has given up on. A shortfall's `available` is the most of that need's replicas that could still have confirmed any one record. It may wait while it can't yet tell which need falls short. Once it has failed it asks no new replica, but still fetches and repairs. That goes for lean reads, reads on a move and handovers too.
- **A coordinator needs a new session each time it starts,** such as a random number. With its last one it would count the last run's replies, and a read could miss a write.
- **Hints** are kept in memory, one for each replica and key, and have no limit. Watch `hints.count(name)`, and call `hints.drop(name)` if a replica is gone for good from all of your clusters. A write makes its hints when it gives up on a replica, so before you stop a coordinator, call `time_out` on each of `unfinished()` and save theirs.
- **A replica with its own storage** calls `Response.to(message.ask, held)`, stores `save` durably if there is one, and then sends `message.reply(answer)`. It has to keep deletions, and to do those steps for one key at a time.
- **You can print or log** a `Level`, `Need`, `Shortfall`, `Verdict` or `Outcome`. For example, `"{outcome}"` gives `read a value at version 7, confirmed by a1, a3`, or `failed (needed 2 replicas in zone b, but had 1), confirmed by a1, a2`. A value's bytes are never shown.
- `Message`, `Reply`, `Hint`, `Record` and `Fingerprint` work with `bytes.encode` and `bytes.try_decode`. Their bytes stay the same from one release to the next: saved/ records their types, and tests/layout.tests has samples. They have no checksum, so add your own. A damaged record can pass for a newer one, and reads would then copy it to the other replicas.

## Lean reads
`lean_read` and `lean_read_on_move` take the same arguments as `read` and `read_on_move`, and are run the same way, but only ask as many replicas as the level needs. On nine replicas that agree, that's one message at `:one` and five at `:quorum`, in place of nine.

- **It picks replicas in the cluster's or move's order,** taking each that counts toward a need which those already taken don't meet. The first is asked for its record, and the rest for fingerprints. To spread the load, list the replicas in different orders for different keys or coordinators.
- **It fetches and repairs among the replicas that it hears from.** It doesn't ask the others just to check on them, so **one of those may stay stale,** however often you read, until a hint, a write or another read reaches it.
- **If picked replicas fail or time out,** it asks as many of the others as it then needs, in the same order. So like any read, it only fails if too many are absent. Keep to the usual rule of starting the timer again whenever a step has messages.
- **A lean quorum read is as safe as an ordinary one.** It's never older than a quorum write or read that succeeded before it began.

| Choose | When |
|-|-|
| A lean read | The key is busy, the replicas are usually up, and you want more replicas to give you more read capacity. |
| An ordinary read | Waiting matters more than load. It goes on with the quickest replicas' fingerprints, while a lean read waits for those that it picked, and each silent one can cost it a timeout. |
| An ordinary read | You rely on reads to repair every replica in the level's zones. If a key gets only lean reads, deliver its hints, and make an ordinary read now and then. |

There's no lean handover.

## Replacing, adding and removing replicas
Don't just change a cluster's list, or a quorum read can miss a quorum write. Go through a `Move(old, new)`, whose clusters may share all, some or none of their replicas. One that's only in the new cluster is a *joiner*. A move is refused if a name has different zones in the two.

- **`write_on_move` and `read_on_move`** work like `write` and `read`, with the replicas of both clusters: the old one's in order, and then the joiners. The level has to be met in each cluster, and is refused if either would refuse it. A replica that's in both counts in both.
- **`hand_over`** carries one key to the new cluster. It's a read on the move that also asks every joiner, whatever its zone, and only succeeds once they have all confirmed too. It needs no more of the old replicas than its level does, so see step 2 for which move and level to give it. It leaves no hints, may overlap other requests, and may be repeated.
- **A shortfall's `side`** is `:old_cluster`, `:new_cluster` or `:joiners`, and a failure lists them in that order. On a cluster it's none. A pattern that names just `need` and `available` now has to end in `..`.

Replicas get no new kind of message, so they can run an earlier release.

If you follow these steps, a move ends once its live replicas answer, and loses no successful write that a live replica confirmed, whatever levels you use. A replica is *dead* only if it will never answer to its name again, so make sure of that first. One that's just slow or down for a while is *live*, and the move waits for it.

1. **Switch every coordinator to the move,** and let the requests on the old cluster finish. Those are the ones that `unfinished()` listed as you switched. Keep the dead replicas in this move's old cluster, but list them last, or answer for them with `:failed`, so that reads don't wait for their records. A request whose level needs one of them goes on failing until step 3.
2. **Hand over every key at `:all`, among just the live replicas.**
   - **Get the keys from the storage of every live replica** of both clusters, once step 1 is done everywhere. Include the deleted ones, and leave out any that belong to your other clusters. A `MemoryReplica` has `keys()`.
   - **Make a second move, with the dead replicas taken out of both clusters,** and call `hand_over(live_move, key, :all)`. Use that move for nothing else, since its quorums are too small. A lower level can miss a write that one live replica holds.
   - **Retry each failure until it succeeds.** If another replica dies, take that one out too. If that leaves either cluster with no live replica, there's nothing to hand over, so switch every coordinator to the other one, and go on to step 4.
3. **Switch every coordinator to the new cluster,** and let the requests on the move finish. If any replica has died since step 1 began, then do step 2 once more, since it may have been its cluster's only holder of a write that was made on the move.
4. **Retire each replica that left, unless it's in another of your clusters or moves.** Turn it off, call `hints.drop(name)` on every coordinator, and delete its saved hints. If it's still in use, keep its hints and go on delivering them, since `drop` forgets those for all keys. The ones from this move do it no harm. Finish this step before you begin another move.

**What can be lost** is a write that only dead replicas confirmed, even if it's a deletion, in which case the older value comes back. That can happen once the dead ones are enough to meet the write's level: any one of them for `:one`, or a majority of the zone for `:local_quorum`. Delivering the live replicas' hints before step 2 may save it. A write that failed may be kept or lost.

**You can abandon a move until the first coordinator switches to the new cluster.** Do step 3, but switch back to the old cluster, and then do step 4 for the joiners. So a joiner that's in another of your clusters or moves keeps all of its hints. If you try again later, hand over every key again. Once a request has been made on the new cluster, the old one may lack a write, and the only way back is another move.

**A replica that was wiped, or taken for dead, has to come back as a joiner, under a new name.** It must never answer to its old one, or it would count toward levels without the writes that it had confirmed or that were handed over. If a joiner is wiped, abandon the move and begin another with its new name.

This replaces c, which is dead, with d. To try it, use `stet run replace/main.stet`.

```stet
import you/quorum { Cluster, Coordinator, MemoryReplica, Move, Outcome, Record, Replica, Step }

// Stands in for your network. The replica named `down` can't be reached.
type Network { replicas: Map<Text, MemoryReplica>, down: Text }

fn Network.run(edit self, edit coordinator: Coordinator, take first: Step) -> Outcome {
  var queue = first.messages, outcome: Outcome? = none
  while queue.pop() is some(message) {
    is_down = message.to == @down
    reply = if is_down { message.reply(:failed) } else { @replicas[message.to].handle(message) }
    step = coordinator.receive(reply)
    queue.extend(step.messages)
    outcome = outcome else step.outcome
  }

  outcome else panic("a request has an outcome once all of its messages are answered")
}

fn survivors(replicas: [Replica], dead: [Text]) -> List<Replica> {
  replicas.filter(replica => not dead.has(replica.name))
}

fn keys_to_hand_over(move: Move, dead: [Text], storage: Map<Text, MemoryReplica>) -> Set<List<u8>> {
  Set.of(survivors(move.replicas(), dead).flat_map(replica => storage[replica.name].keys()))
}

// This needs every live replica, since any might be alone in holding a write, and no dead one.
fn begin_handover(edit coordinator: Coordinator, move: Move, dead: [Text], key: [u8]) -> Step {
  live_old = Cluster(survivors(move.old_cluster.replicas(), dead))
  live_new = Cluster(survivors(move.new_cluster.replicas(), dead))
  coordinator.hand_over(Move(live_old, live_new), key, :all)
}

// A replica's hints are for all of its clusters, so `in_use` has to list every one that you use.
fn retire(edit coordinator: Coordinator, move: Move, in_use: [Cluster]) {
  serving = in_use.flat_map(cluster => cluster.replicas().map(replica => replica.name))
  for replica in move.replicas() {
    if not serving.has(replica.name) { coordinator.hints.drop(replica.name) }
  }
}

fn cluster_of(names: Str) -> Cluster {
  Cluster(names.words().map(name => Replica { name, zone: "east" }))
}

fn main() {
  var coordinator = Coordinator(session: Random.below(Int.max_value()))
  var network = Network { replicas: Map(), down: "b" }
  for name in "a b c d".words() { network.replicas[name] = MemoryReplica() }

  // b misses a write. Then it's back, but c dies.
  before = cluster_of("a b c")
  write = coordinator.write(before, "color", Record(version: 2, value: "blue"), :quorum)
  _ = network.run(edit coordinator, write)
  network.down = "c"
  dead: List<Text> = ["c"]

  // 1. From here on, requests are made on the move.
  after = cluster_of("a b d")
  move = Move(before, after)
  during = coordinator.write_on_move(move, "shape", Record(version: 1, value: "round"), :quorum)
  _ = network.run(edit coordinator, during)

  // 2. Hand over the keys of every live replica. A real program would pause before a retry.
  var keys = keys_to_hand_over(move, dead, network.replicas)
  while not keys.is_empty() {
    for key in keys.keys() {
      handover = begin_handover(edit coordinator, move, dead, key)
      if network.run(edit coordinator, handover).is_success() { keys.swap_remove(key) }
    }
  }

  // 3. From here on, requests are made on the new cluster. Nobody has died since step 1.
  // 4. c is in no other cluster, so it's retired.
  retire(edit coordinator, move, in_use: [after])

  // The write is safe, even without a, the last of the two that had confirmed it.
  network.down = "a"
  read = coordinator.read(after, "color", :quorum)
  outcome = network.run(edit coordinator, read)
  if outcome.verdict is :read(record) and record?.value() is some(value) {
    Console.print("{value.utf8_lossy()}, from {outcome.confirmed.join(", ")}")  // blue, from b, d
  }
}
```

## What's proved
All of this holds on a cluster and on a move. Handovers and lean reads count as reads. A replica is *absent* once a request has given up on it, even if it was only slow and answers later.

**Success**
- A request only succeeds if the replicas that it lists are distinct, are in its cluster or move, and are as many as its level needs in each zone that it names. On a move that's so in both clusters, and a handover also lists every joiner.
- Each of them is listed because of its own reply to that request and key, so a hint never counts. That reply showed it to hold the record that was written or read, or a newer one.
- A write that succeeds is `:superseded` just if a replica has shown it a newer record, and names the newest that it was shown.
- A read gives the newest record that a replica had sent it in full. Each listed replica also reported holding nothing newer at some point in the read, though a newer write may have reached it since.
- So a read is never older than a write or a read of that key that succeeded before it began, if they share a cluster and their levels overlap in it. They may list the cluster in different orders, and a request on a move has both of its clusters.
- Two levels overlap if between them they need more replicas than the cluster has, or if both set a count for the same zone, and those add up to more than that zone has (overlap.stet). So a `:local_quorum` read can miss a `:quorum` write. These always overlap:
  - `:all` with any level
  - `:quorum` or `:each_quorum` with either of them
  - `:local_quorum` with itself in one zone, or with `:each_quorum`
  - `:at_least` counts that add up to more than the cluster
- In particular, a quorum read is never older than an earlier quorum write or read, if one is on a move and the other is on that move or either of its clusters. Nor is one on the new cluster older than one on the old, if a quorum handover of the key began and succeeded between them.
- Once a handover at `:all` succeeds, every replica of its move holds each write of that key that any one of them had confirmed before it began, or a newer record. That's so whatever the write's level was.

**Failing and finishing**
- A level is refused just when it asks for nobody, overall or in a zone that it names, or for more replicas than there are, in either cluster if it's on a move. A refusal changes nothing.
- A move is refused just when a name has different zones in its two clusters. Its order is the old cluster's, and then the joiners as the new one lists them.
- A request only fails if every set of replicas that would meet its level includes an absent one. For a handover, such a set has every joiner in it. A request only gives up on a replica that owed it an answer, and then timed out, failed, didn't store the write, or had lost the record that it had reported.
- No request gets two outcomes, or finishes without one.
- A request only goes on while a replica owes it the answer to a message that it sent. A write finishes by its first timeout, and a read by as many timeouts as it has replicas. A read never sends the same message twice, so replies can't keep restarting its timer unless they keep bringing newer records.
- `write`, `read`, `write_on_move`, `read_on_move`, `lean_read`, `lean_read_on_move`, `hand_over`, `receive`, `time_out` and `deliver_hints` never loop forever or panic, given enough memory. The one exception is the `panic` that `stet add` mentions, which stops a coordinator that has used all 2^63 of its request ids.

**Messages and repairs**
- A write sends its own key and record to every replica, once.
- An ordinary read asks just the replicas in its level's zones, and a handover those and the joiners, the first for its record and the rest for fingerprints.
- A lean read begins the same way, but with some of those replicas, which are enough to meet its level. It only turns to another if one that it picked is absent and it has no outcome yet. It then asks for a fingerprint.
- A read's other messages all fetch or repair. It only fetches a record that's newer than any it has. It only repairs a replica that has shown an older record, and sends it the newest that it has.
- Replicas that agree, and answer in time, cost one message each. After its opening messages a read sends nothing, unless two answers differ or a replica that it asked is absent.
- Even after its outcome, a read only finishes once each replica in its level's zones, and each of a handover's joiners, is absent, or has said that it holds the newest record that the read was sent, or a newer one. A lean read may leave out those that it has neither asked nor heard from.
- `Response.to` saves a record just if it's newer than the one held, and no message takes a `MemoryReplica` back to an older one.
- A record gives back the version and value that it was made with. Every message, reply, hint, record and fingerprint decodes to what was encoded.

**Hints**
- When a write stops waiting for a replica, either it has confirmed, or there's a hint with that record or a newer one. The coordinator keeps that hint until a reply shows that the replica has caught up, and no longer, unless you drop it.
- The coordinator only makes a hint from a write's own key and record, for a replica that timed out or answered without that record, and lists it in the step. `hints.all()` gives just the hints that are kept.
- A delivery sends a replica's hints as they're kept, each once, up to its limit. Delivering them all to a `MemoryReplica` gives it each hint's record, or a newer one, and leaves it no hints.

**Where the proofs stop.** They take it that replies are truthful, that a replica never loses what it has confirmed, that each coordinator has its own session, and that you call `time_out` when a timer fires. They don't cover your network, your storage or the saving of hints. So a quorum read can miss a quorum write if a wiped replica answers to its old name, or you change a cluster without a move. Nor do they cover a move's steps: it's up to you to switch every coordinator, to find every key, and to know which replicas are dead. Two values with one version are told apart by 128 bits of SHA-256.

## What's only tested
- That the procedure for a move ends and keeps what it promises, on drawn moves with any levels and any deaths.
- That an outcome comes as soon as it can, and that a read fails as soon as one need is out of reach for every record, and never while it could still succeed.
- Which shortfalls and replicas a failure lists, and each shortfall's count, side and place in the list.
- That a read waits to fetch a newer record, where the other replicas could meet its level with an older one.
- Just which replicas a lean read picks, at first and when some drop out, and so that it picks no more than it needs. That's tested against a plain model.
- That `hints.count` is exact, that a small delivery fills its limit, and that every hint gets its turn while others come, go and are refused.
- That no other levels overlap, by trying every split of some small clusters.
- That a fingerprint holds its value's SHA-256, that the greater hash wins a tie, and that the encoded bytes haven't changed. Every build also checks the encoded types against saved/.
- What's printed, and that the demo and this page's examples run in a project that imports the package (test/importer.sh).

tests/failures_are_on_time.tests checks each step of a read against the ways that it could still end. tests/network.tests checks every outcome against what the replicas really hold, while three coordinators overlap and restart on a network that loses, repeats and reorders messages. It also overlaps requests on a move with those on both of its clusters, and lean reads with all of them.
