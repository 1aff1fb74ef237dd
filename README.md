# quorum
This package is for people who build storage that keeps several copies of its data. It decides which replicas to ask, when enough of them have answered, and which value is the newest. It also repairs stale replicas, keeps the writes that a replica missed as *hints* to deliver later, and lets you replace replicas while requests go on.

It has no network, disk or clock, so it works with any of yours. You send the messages that it gives you, and feed in the replies and timeouts.

Before you trust it with real data, read [How data can be lost](#how-data-can-be-lost). To change a cluster, follow [the procedure for a move](#replacing-adding-and-removing-replicas).

## Writing and reading a key
Add the package with `stet add PATH_TO_THIS_FOLDER you/quorum`. This program writes a key and reads it back while one of its three replicas is down.

```stet
import you/quorum { Cluster, Coordinator, MemoryReplica, Record, Replica, Step }

// Stands in for your network and your timer. Here b1 is down, and never replies.
fn run(edit coordinator: Coordinator, edit replicas: Map<Text, MemoryReplica>, take first: Step) {
  var step = first, queue = List<quorum.Message>()
  loop {
    if step.outcome is some(outcome) {
      match outcome.verdict {
        :written | :superseded(_) => Console.print("written to {outcome.confirmed.join(", ")}")
        :read(record) => Console.print("read {record?.value()?.utf8_lossy() else "nothing"}")
        :failed(_) => Console.print("too few replicas")
      }
    }

    if step.is_finished { return }
    queue.extend(step.messages.filter(message => message.to != "b1"))
    step = if queue.pop() is some(message) {
      coordinator.receive(replicas[message.to].handle(message))
    } else {
      coordinator.time_out(step.request)
    }
  }
}

fn main() {
  cluster = Cluster([
    Replica { name: "a1", zone: "a" },
    Replica { name: "a2", zone: "a" },
    Replica { name: "b1", zone: "b" },
  ])

  var replicas = Map.of(cluster.replicas(), replica => (replica.name, MemoryReplica()))
  var coordinator = Coordinator(session: Random.below(Int.max_value()))

  write = coordinator.write(cluster, "color", Record(version: 1, value: "green"), :quorum)
  run(edit coordinator, edit replicas, write)  // written to a1, a2

  read = coordinator.read(cluster, "color", :quorum)
  run(edit coordinator, edit replicas, read)  // read green

  // b1 is back.
  for message in coordinator.deliver_hints("b1", limit: 100) {
    _ = coordinator.receive(replicas["b1"].handle(message))
  }

  Console.print("{coordinator.hints.count("b1")} hints left")  // 0 hints left
}
```

Keys and values are bytes. You choose each write's version, such as a timestamp, and the greatest wins. To delete a key, write `Record.deletion(version)`.

A write goes to every replica. A read asks the replicas in its level's zones, the first for its record and the rest for short fingerprints, and repairs those that are stale. So list the nearest replica first, unless it's down, since a silent first replica costs the read a timeout. Each request takes its own cluster, so different keys can live on different replicas.

### What to do with a step
`write`, `read`, `receive` and `time_out` each return a `Step` for one request. Any number of requests can overlap.

| In a step | What you do |
|-|-|
| `messages` | Send them, and if there are any, start the request's timer again. When it fires, call `time_out`. If you know that a replica is down, pass `message.reply(:failed)` to `receive` instead of waiting. |
| `outcome` | Answer your client. It comes once, and lists the replicas that confirmed. A failure says which needs fell short. You can print or log it, and it never shows a value's bytes. |
| `hints` | Save them if they should survive a restart, and restore them with `coordinator.hints.add`. `hints.all()` gives those that are still needed. |
| `is_finished` | Stop the timer. Until then keep going, even after the outcome, since that's when slow replicas get their repairs and hints. |

Hints have no limit, and a million small ones take about 145 MB, so watch `hints.count(name)`.

### How many replicas have to confirm
A request is refused if its level asks for nobody, or for more replicas than there are.

| Level | Who has to confirm |
|-|-|
| `:one`, `:at_least(n)`, `:all` | That many replicas, anywhere |
| `:quorum` | More than half of all the replicas |
| `:local_one(zone)`, `:local_quorum(zone)` | One, or more than half, in that zone |
| `:each_quorum` | More than half in every zone |
| `:per_zone([("a", 2), ("b", 1)])` | That many in each of those zones |

### Using your own network and storage
Encode messages, replies, hints, records and fingerprints with `bytes.encode`, and read them with `bytes.try_decode`. Their bytes stay the same from one release to the next. A replica with its own storage calls `Response.to(message.ask, held)`, stores the response's `save` if there is one, and then sends `message.reply(answer)`. [demo/main.stet](demo/main.stet) is a longer example to start from.

## What's proved
The compiler proves these for every cluster and move, however the replies are lost, repeated or reordered. The proofs assume that replicas tell the truth and keep what they confirm, that each coordinator has its own session, and that you call `time_out`.

- A request only succeeds once enough different replicas, in each zone that its level names, have said that they hold the record or a newer one. A hint never counts.
- A quorum read is never older than a quorum write or read that succeeded on that cluster before it began. The same goes between a move and either of its clusters.
- A successful handover at `:all` leaves every replica of its move with each earlier write that one of them confirmed, or a newer one.
- No repair, hint or late write replaces a newer version, on a replica that does as `Response.to` says.
- Every request gets exactly one outcome, and only fails if it had to give up on too many replicas.
- When a write gives up on a replica, a hint is kept until that replica has caught up, or you drop it.
- Replicas that agree, and answer in time, cost a read one message each.
- Messages, replies, hints, records and fingerprints all decode to what was encoded.
- Running a request never loops forever or panics, unless a coordinator runs out of memory or uses all 2^63 of its request ids.

## What's only tested
- The whole procedure for a move is tested on random moves, with any levels and any deaths.
- Plain models check that an outcome comes as soon as it can, what a failure lists, and which replicas a lean read picks.
- Other tests check that a read waits to fetch a newer record, that every hint gets its turn, that the encoded bytes haven't changed, and what's printed.

[PROOFS.md](PROOFS.md) has the fine print for both lists.

## How data can be lost
- **Two different writes with one version can both be reported as written,** and then one is gone without warning. A deletion wins, or else the value with the greater hash.
- **A write is lost if every replica that confirmed it dies** before another has it. If it was a deletion, the older value comes back. One death can do that at `:one`, or a majority of the zone at `:local_quorum`. Delivering the live replicas' hints may save it, so in a move do that before step 2.
- **A write that fails may be kept or lost.** It isn't undone, and may still be read later.
- **A read can miss a write if their levels don't overlap,** as a `:local_quorum` read can miss a `:quorum` write. [PROOFS.md](PROOFS.md#success) lists the pairs that are safe.
- **Changing a cluster's list without a move** can make even a quorum read miss a quorum write.
- **A replica that was wiped, or taken for dead, must never answer to its old name,** or it would count toward levels without the writes that it should have. Bring it back through a move, under a new name.
- **A coordinator needs a new session each time it starts,** such as a random number. With its last one it would count the last run's replies, and a read could miss a write.
- **Your own storage has to save a record durably before it answers.** It also has to keep deletions, and let nothing else write a key between reading `held` and saving.
- **Encodings have no checksum, so add your own.** A damaged record can pass for a newer one, and reads would then copy it to the other replicas.
- **Hints are only in memory, and a write only makes one when it gives up on a replica.** So before you stop a coordinator, call `time_out` on each of `unfinished()`, and save their hints. Otherwise that replica stays stale until a read repairs it. If it's listed first, every lean read at `:one` gives its old value until then, even a deleted one.
- **An older hint can be listed after a newer one.** Save one for each replica and key, and only overwrite it if `record.replaces` says so.
- **`hints.drop(name)` forgets a replica's hints for every key.** Only call it once that replica has left all of your clusters for good.

## Replacing, adding and removing replicas
To change a cluster, go through a `Move(old, new)`. Its clusters may share all, some or none of their replicas, but a name has to keep its zone. A replica that's only in the new cluster is a *joiner*.

`write_on_move` and `read_on_move` work like `write` and `read` on the replicas of both clusters, and have to meet their level in each. `hand_over` carries one key to the new cluster. It's a read on the move that also needs every joiner to confirm, whatever its zone. It may overlap other requests, and may be repeated.

If you follow these steps, a move ends once its live replicas answer, and loses no successful write that a live replica confirmed, whatever levels you use. A replica is *dead* only if it will never answer to its name again, so make sure of that first. One that's just slow or down for a while is *live*, and the move waits for it.

1. **Switch every coordinator to the move,** and let the requests on the old cluster finish. Those are the ones that `unfinished()` listed as you switched. Keep the dead replicas in this move's old cluster, but list them last, or answer for them with `:failed`, so that reads don't wait for their records. A request whose level needs one of them goes on failing until step 3.
2. **Hand over every key at `:all`, among just the live replicas.**
   - **Get the keys from the storage of every live replica** of both clusters, once step 1 is done everywhere. Include the deleted ones, and leave out any that belong to your other clusters. A `MemoryReplica` has `keys()`.
   - **Make a second move, with the dead replicas taken out of both clusters,** and call `hand_over(live_move, key, :all)`. Use that move for nothing else, since its quorums are too small. A lower level can miss a write that one live replica holds.
   - **Retry each failure until it succeeds.** If another replica dies, take that one out too. If that leaves either cluster with no live replica, there's nothing to hand over, so switch every coordinator to the other one, and go on to step 4.
3. **Switch every coordinator to the new cluster,** and let the requests on the move finish. If any replica has died since step 1 began, then do step 2 once more, since it may have been its cluster's only holder of a write that was made on the move.
4. **Retire each replica that left, unless it's in another of your clusters or moves.** Turn it off, call `hints.drop(name)` on every coordinator, and delete its saved hints. If it's still in use, keep its hints and go on delivering them, since `drop` forgets those for all keys. The ones from this move do it no harm. Finish this step before you begin another move.

**You can abandon a move until the first coordinator switches to the new cluster.** Do step 3, but switch back to the old cluster, and then do step 4 for the joiners. So a joiner that's in another of your clusters or moves keeps all of its hints. If you try again later, hand over every key again. Once a request has been made on the new cluster, the old one may lack a write, and the only way back is another move. If a joiner is wiped, abandon the move and begin another with its new name.

[replace/main.stet](replace/main.stet) follows these steps to replace a dead replica. To try it, use `stet run replace/main.stet`.

## Lean reads
`lean_read` and `lean_read_on_move` are run like `read` and `read_on_move`, and are as safe, but only ask as many replicas as the level needs. On nine replicas that agree, a quorum read then costs five messages in place of nine.

A lean read goes through the replicas in order, and picks each one that counts toward a need which isn't yet met. So to spread the load, list them in different orders for different keys. If some fail or time out, it asks as many more as it needs, by the same rule.

Use one when a key is busy and its replicas are usually up, since each silent replica can cost it a timeout. **A replica that it doesn't ask may stay stale,** however often you read, so deliver your hints, and make an ordinary read now and then.

[NOTES.md](NOTES.md) has the finer rules for every kind of request.
