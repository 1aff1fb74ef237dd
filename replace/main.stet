// Follows README.md's procedure for a move, to replace c, which is dead, with d.
import quorum { Cluster, Coordinator, MemoryReplica, Move, Outcome, Record, Replica, Step }

// Stands in for your network. The replica named `down` can't be reached.
type Network { replicas: Map<Text, MemoryReplica>, down: Text }

fn Network.run(edit self, edit coordinator: Coordinator, take first: Step) -> Outcome {
  var queue = first.messages, outcome: Outcome? = none
  while queue.pop() is some(message) {
    is_down = message.to == @down
    reply = if is_down { message.reply(:failed) } else { @replicas[message.to].handle(message) }
    step = coordinator.receive(reply)
    queue.extend(step.messages)
    outcome = outcome else step.outcome
  }

  outcome else panic("a request has an outcome once all of its messages are answered")
}

fn survivors(replicas: [Replica], dead: [Text]) -> List<Replica> {
  replicas.filter(replica => not dead.has(replica.name))
}

fn keys_to_hand_over(move: Move, dead: [Text], storage: Map<Text, MemoryReplica>) -> Set<List<u8>> {
  Set.of(survivors(move.replicas(), dead).flat_map(replica => storage[replica.name].keys()))
}

// This needs every live replica, since any might be alone in holding a write, and no dead one.
fn begin_handover(edit coordinator: Coordinator, move: Move, dead: [Text], key: [u8]) -> Step {
  live_old = Cluster(survivors(move.old_cluster.replicas(), dead))
  live_new = Cluster(survivors(move.new_cluster.replicas(), dead))
  coordinator.hand_over(Move(live_old, live_new), key, :all)
}

// A replica's hints are for all of its clusters, so `in_use` has to list every one that you use.
fn retire(edit coordinator: Coordinator, move: Move, in_use: [Cluster]) {
  serving = in_use.flat_map(cluster => cluster.replicas().map(replica => replica.name))
  for replica in move.replicas() {
    if not serving.has(replica.name) { coordinator.hints.drop(replica.name) }
  }
}

fn cluster_of(names: Str) -> Cluster {
  Cluster(names.words().map(name => Replica { name, zone: "east" }))
}

fn main() {
  var coordinator = Coordinator(session: Random.below(Int.max_value()))
  var network = Network { replicas: Map(), down: "b" }
  for name in "a b c d".words() { network.replicas[name] = MemoryReplica() }

  // b misses a write. Then it's back, but c dies.
  before = cluster_of("a b c")
  write = coordinator.write(before, "color", Record(version: 2, value: "blue"), :quorum)
  _ = network.run(edit coordinator, write)
  network.down = "c"
  dead: List<Text> = ["c"]

  // 1. From here on, requests are made on the move.
  after = cluster_of("a b d")
  move = Move(before, after)
  during = coordinator.write_on_move(move, "shape", Record(version: 1, value: "round"), :quorum)
  _ = network.run(edit coordinator, during)

  // 2. Hand over the keys of every live replica. A real program would pause before a retry.
  var keys = keys_to_hand_over(move, dead, network.replicas)
  while not keys.is_empty() {
    for key in keys.keys() {
      handover = begin_handover(edit coordinator, move, dead, key)
      if network.run(edit coordinator, handover).is_success() { keys.swap_remove(key) }
    }
  }

  // 3. From here on, requests are made on the new cluster. Nobody has died since step 1.
  // 4. c is in no other cluster, so it's retired.
  retire(edit coordinator, move, in_use: [after])

  // The write is safe, even without a, the last of the two that had confirmed it.
  network.down = "a"
  read = coordinator.read(after, "color", :quorum)
  outcome = network.run(edit coordinator, read)
  if outcome.verdict is :read(record) and record?.value() is some(value) {
    Console.print("{value.utf8_lossy()}, from {outcome.confirmed.join(", ")}")  // blue, from b, d
  }
}
