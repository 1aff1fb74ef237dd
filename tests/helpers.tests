// What the tests share: short ways to write clusters, records and outcomes, and a bench to run
// requests on.
import quorum {
  Ask, Cluster, Coordinator, Level, MemoryReplica, Message, Move, Need, Outcome, Record, Replica,
  Reply, RequestId, Shortfall, Side, Step,
}

// Makes a cluster from names such as "a1 a2 b1", whose first letters are their zones.
pub fn cluster_of(names: Str) -> Cluster {
  Cluster(names.words().map(name => Replica { name, zone: name.first_bytes(1) }))
}

pub fn move_of(from: Str, to: Str) -> Move { Move(cluster_of(from), cluster_of(to)) }

pub fn version(number: Int) -> Record { Record(number, "value {number}") }

pub fn asks(step: Step) -> List<(Text, Ask)> {
  step.messages.map(message => (message.to, message.ask))
}

pub fn written(confirmed: List<Text>) -> Outcome { Outcome { verdict: :written, confirmed } }

pub fn found(record: Record?, confirmed: List<Text>) -> Outcome {
  Outcome { verdict: :read(record), confirmed }
}

pub fn failed(shortfalls: [Shortfall], confirmed: List<Text>) -> Outcome {
  Outcome { verdict: :failed(shortfalls), confirmed }
}

// `short(1, of: 2)` has 1 of the 2 replicas that were needed.
pub fn short(available: Int, of: Int, zone: Text? = none, side: Side? = none) -> Shortfall {
  Shortfall { need: Need { zone, count: of }, available, side }
}

// A coordinator, its replicas, and the messages between them, which a test delivers one at a time.
pub data Bench {
  cluster: Cluster,
  coordinator: Coordinator,
  replicas: Map<Text, MemoryReplica>,
  in_flight: List<Message>,
}

pub fn Bench.new(names: Str) -> Bench {
  cluster = cluster_of(names)
  replicas = Map.of(cluster.replicas(), replica => (replica.name, MemoryReplica()))
  Bench { cluster, coordinator: Coordinator(1), replicas, in_flight: [] }
}

// Replicas a1, a2 and so on, which hold these versions, where 0 stands for nothing.
pub fn holding(versions: [Int]) -> Bench {
  var bench = Bench(List.filled_by(versions.size, at => "a{at + 1}").join(" "))
  for at, number in versions {
    if number > 0 { bench.plant("a{at + 1}", version(number)) }
  }

  bench
}

// Puts a record straight into the named replicas, under the key "k".
pub fn Bench.plant(edit self, names: Str, record: Record) {
  request = RequestId { session: 0, number: 0 }
  for name in names.words() {
    _ = @replicas[name].handle(Message { request, to: name, key: ['k'], ask: :store(record) })
  }
}

pub fn Bench.held_by(self, name: Str) -> Record? { @replicas[name].get("k") }

pub fn Bench.write(edit self, record: Record, level: Level) -> Step {
  @send(@coordinator.write(@cluster, "k", record, level))
}

pub fn Bench.write_on_move(edit self, move: Move, record: Record, level: Level) -> Step {
  @send(@coordinator.write_on_move(move, "k", record, level))
}

pub fn Bench.read(edit self, level: Level) -> Step {
  @send(@coordinator.read(@cluster, "k", level))
}

pub fn Bench.read_on_move(edit self, move: Move, level: Level) -> Step {
  @send(@coordinator.read_on_move(move, "k", level))
}

pub fn Bench.lean_read(edit self, level: Level) -> Step {
  @send(@coordinator.lean_read(@cluster, "k", level))
}

pub fn Bench.lean_read_on_move(edit self, move: Move, level: Level) -> Step {
  @send(@coordinator.lean_read_on_move(move, "k", level))
}

pub fn Bench.hand_over(edit self, move: Move, level: Level) -> Step {
  @send(@coordinator.hand_over(move, "k", level))
}

pub fn Bench.send_hints(edit self, name: Str) {
  @in_flight.extend(@coordinator.deliver_hints(name, 100))
}

// Has a replica handle the oldest message for it, and returns the reply without passing it on.
pub fn Bench.reply_of(edit self, name: Str) -> Reply {
  message = @lose(name)
  @replicas[name].handle(message)
}

pub fn Bench.deliver(edit self, name: Str) -> Step { @receive(@reply_of(name)) }

// Delivers a message to each of these replicas in turn, and checks that there's no outcome yet.
pub fn Bench.stays_open(edit self, names: Str) {
  for name in names.words() { expect @deliver(name).outcome is none }
}

pub fn Bench.refuse(edit self, name: Str) -> Step { @receive(@lose(name).reply(:failed)) }

pub fn Bench.lose(edit self, name: Str) -> Message {
  at = @in_flight.find_where(message => message.to == name) else panic("no message for {name}")
  @in_flight.remove(at)
}

pub fn Bench.receive(edit self, reply: Reply) -> Step { @send(@coordinator.receive(reply)) }

pub fn Bench.time_out(edit self, request: RequestId) -> Step {
  @send(@coordinator.time_out(request))
}

fn Bench.send(edit self, take step: Step) -> Step {
  @in_flight.extend(step.messages)
  step
}
