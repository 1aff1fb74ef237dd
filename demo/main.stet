// Five replicas in two zones, in one process. Some go down and come back, while a coordinator
// writes and reads through them. To use real ones, replace the call of `handle` with your own
// network, and call `time_out` from a timer.
import quorum {
  Cluster, Coordinator, Level, MemoryReplica, Message, Outcome, Record, Replica, Step,
}

const key = "greeting"

type Store {
  cluster: Cluster,
  coordinator: Coordinator,
  replicas: Map<Text, MemoryReplica>,
  down: List<Text> = [],
}

fn Store.new(replicas: [Replica]) -> Store {
  Store {
    cluster: Cluster(replicas),
    coordinator: Coordinator(session: Random.below(Int.max_value())),
    replicas: Map.of(replicas, replica => (replica.name, MemoryReplica())),
  }
}

fn Store.write(edit self, version: Int, value: Str, level: Level) {
  Console.print("write \"{value}\" at {level}")
  @run(@coordinator.write(@cluster, key, Record(version, value), level))
}

fn Store.read(edit self, level: Level) {
  Console.print("read at {level}")
  @run(@coordinator.read(@cluster, key, level))
}

fn Store.deliver_hints(edit self, name: Str) {
  messages = @coordinator.deliver_hints(name, limit: 100)
  Console.print("deliver {messages.size.with_noun("hint", "hints")} to {name}")
  for message in messages { _ = @send(message) }
}

// Follows a request to its end, which may be after its outcome.
fn Store.run(edit self, take first: Step) {
  var step = first, queue = Deque<Message>()
  loop {
    if step.outcome is some(outcome) { Console.print("  {describe(outcome)}") }
    for hint in step.hints { Console.print("  kept a hint for {hint.to}") }
    if step.is_finished { return }

    for message in step.messages { queue.push_back(message) }
    step = if queue.pop_front() is some(message) {
      @send(message) else Step { request: step.request }
    } else {
      @coordinator.time_out(step.request)
    }
  }
}

// Returns none if the replica is down, and so never replies.
fn Store.send(edit self, message: Message) -> Step? {
  if @down.has(message.to) { return none }
  @coordinator.receive(@replicas[message.to].handle(message))
}

fn Store.set_down(edit self, take names: List<Text>) {
  Console.print(if names.is_empty() { "\nall are up" } else { "\ndown: {names.join(", ")}" })
  @down = names
}

fn Store.show(self) {
  held = @replicas.map((name, replica) => "{name} v{replica.get(key)?.version() else 0}")
  Console.print("  now {held.join(", ")}")
}

fn describe(outcome: Outcome) -> Text {
  verdict = match outcome.verdict {
    :written => "written"
    :superseded(newer) => "superseded by version {newer.version}"
    :read(record) => if record?.value() is some(value) {
      "\"{value.utf8_lossy()}\""
    } else {
      "no value"
    }
    :failed(shortfalls) => {
      places = shortfalls.map(short => {
        "{short.available} of the {short.need.count} needed in {short.need.zone else "all"}"
      })

      return "failed, with only {places.join(" and ")}"
    }
  }

  "{verdict}, confirmed by {outcome.confirmed.join(", ")}"
}

fn main() {
  var store = Store([
    Replica { name: "e1", zone: "east" },
    Replica { name: "e2", zone: "east" },
    Replica { name: "e3", zone: "east" },
    Replica { name: "w1", zone: "west" },
    Replica { name: "w2", zone: "west" },
  ])

  store.write(1, "hello", :each_quorum)

  store.set_down(["e1", "w2"])
  store.write(2, "bonjour", :quorum)
  store.read(:each_quorum)
  store.show()

  store.set_down([])
  store.read(:local_quorum("east"))
  store.show()
  store.deliver_hints("w2")
  store.show()
}
