import quorum {
  Cluster, Coordinator, Level, MemoryReplica, Message, Move, Record, Replica, Reply, RequestId,
  Step,
}

// Makes a cluster from names such as "a1 a2 b1", whose first letters are their zones.
pub fn cluster_of(names: Str) -> Cluster {
  Cluster(names.words().map(name => Replica { name, zone: name.first_bytes(1) }))
}

pub fn move_of(from: Str, to: Str) -> Move { Move(cluster_of(from), cluster_of(to)) }

// A coordinator, its replicas, and the messages between them, which a test delivers one at a time.
pub data Bench {
  cluster: Cluster,
  coordinator: Coordinator,
  replicas: Map<Text, MemoryReplica>,
  in_flight: List<Message>,
}

pub fn Bench.new(names: Str) -> Bench {
  cluster = cluster_of(names)
  replicas = Map.of(cluster.replicas(), replica => (replica.name, MemoryReplica()))
  Bench { cluster, coordinator: Coordinator(1), replicas, in_flight: [] }
}

// Puts a record straight into the named replicas, under the key "k".
pub fn Bench.plant(edit self, names: Str, record: Record) {
  request = RequestId { session: 0, number: 0 }
  for name in names.words() {
    _ = @replicas[name].handle(Message { request, to: name, key: ['k'], ask: :store(record) })
  }
}

pub fn Bench.held_by(self, name: Str) -> Record? { @replicas[name].get("k") }

pub fn Bench.write(edit self, record: Record, level: Level) -> Step {
  @send(@coordinator.write(@cluster, "k", record, level))
}

pub fn Bench.write_on_move(edit self, move: Move, record: Record, level: Level) -> Step {
  @send(@coordinator.write_on_move(move, "k", record, level))
}

pub fn Bench.read(edit self, level: Level) -> Step {
  @send(@coordinator.read(@cluster, "k", level))
}

pub fn Bench.read_on_move(edit self, move: Move, level: Level) -> Step {
  @send(@coordinator.read_on_move(move, "k", level))
}

pub fn Bench.lean_read(edit self, level: Level) -> Step {
  @send(@coordinator.lean_read(@cluster, "k", level))
}

pub fn Bench.lean_read_on_move(edit self, move: Move, level: Level) -> Step {
  @send(@coordinator.lean_read_on_move(move, "k", level))
}

pub fn Bench.hand_over(edit self, move: Move, level: Level) -> Step {
  @send(@coordinator.hand_over(move, "k", level))
}

pub fn Bench.send_hints(edit self, name: Str) {
  @in_flight.extend(@coordinator.deliver_hints(name, 100))
}

// Has a replica handle the oldest message for it, and returns the reply without passing it on.
pub fn Bench.reply_of(edit self, name: Str) -> Reply {
  message = @lose(name)
  @replicas[name].handle(message)
}

pub fn Bench.deliver(edit self, name: Str) -> Step { @receive(@reply_of(name)) }

pub fn Bench.refuse(edit self, name: Str) -> Step { @receive(@lose(name).reply(:failed)) }

pub fn Bench.lose(edit self, name: Str) -> Message {
  at = @in_flight.find_where(message => message.to == name) else panic("no message for {name}")
  @in_flight.remove(at)
}

pub fn Bench.receive(edit self, reply: Reply) -> Step { @send(@coordinator.receive(reply)) }

pub fn Bench.time_out(edit self, request: RequestId) -> Step {
  @send(@coordinator.time_out(request))
}

fn Bench.send(edit self, take step: Step) -> Step {
  @in_flight.extend(step.messages)
  step
}
