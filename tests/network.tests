// Three coordinators share seven replicas over a network that loses, repeats and reorders messages.
// Every outcome is checked against what the replicas really hold, by a model of the levels that
// shares no code with the package. In a world with a move, requests on the move and on both of its
// clusters all overlap. Any world can have lean reads among its ordinary ones.
import quorum {
  Coordinator, Hint, Level, MemoryReplica, Message, Outcome, Record, Reply, RequestId, Step,
}
import random
import ./model { Kind, Plan }

const names: List<Text> = ["a1", "b1", "a2", "c1", "b2", "a3", "b3"]

const levels: List<Level> = [
  :one,
  :at_least(3),
  :quorum,
  :all,
  :local_one("b"),
  :local_quorum("a"),
  :each_quorum,
  :per_zone([("a", 1), ("b", 3)]),
]

fn rank(record: Record?) -> (Int, Bool, u64, u64) {
  print = record?.fingerprint else return (-1, false, 0, 0)
  (print.version, print.is_deletion, print.hash_high, print.hash_low)
}

fn newer_of(a: Record?, b: Record?) -> Record? {
  if rank(a) >= rank(b) { a } else { b }
}

// A request as its client sees it.
data Call {
  owner: Int,
  key: u8,
  level: Level,
  plan: Plan,
  writes: Record?,
  // What each replica held when it began, and the newest result at :quorum or :all by then.
  held_at_start: Map<Text, Record?>,
  agreed_at_start: Record?,
  // The number of the latest message to each replica that hasn't been answered.
  unanswered: Map<Text, Int> = Map(),
  given_up: Set<Text> = Set(),
  has_outcome: Bool = false,
}

// A lean read keeps to the replicas that it picked, until one lets it down.
fn Call.may_ask(self, name: Text) -> Bool {
  not @plan.is_lean
    or not @given_up.is_empty()
    or @plan.pick(@level, [], @plan.everyone()).has(name)
}

type Packet = message(Message) | reply(Reply)

data Flight { owner: Int, number: Int, packet: Packet }

type World {
  rng: random.Rng,
  before: List<Text> = names,
  after: List<Text> = names,
  kinds: List<Kind> = [:on_old],
  has_lean_reads: Bool = false,
  coordinators: List<Coordinator>,
  saved_hints: List<List<Hint>> = [[], [], []],
  replicas: Map<Text, MemoryReplica>,
  flights: List<Flight> = [],
  calls: Map<RequestId, Call> = Map(),
  counter: Int = 10,
  attempted: List<(u8, Record)> = [],
  finished_writes: List<Call> = [],
  // For each key, the newest result at :quorum or :all that each cluster has to remember.
  agreed_in_old: [Record?; 2] = [none, none],
  agreed_in_new: [Record?; 2] = [none, none],
  successes: Int = 0,
  failures: Int = 0,
}

fn World.new(seed: Int) -> World {
  World {
    rng: random.new(seed),
    coordinators: List.filled_by(3, session => Coordinator(session)),
    replicas: Map.of(names, name => (name, MemoryReplica())),
  }
}

fn World.with_move(seed: Int) -> World {
  var world = World(seed)
  move = Plan.draw(edit world.rng, names)
  world.before = move.before
  world.after = move.after
  world.kinds = copy Kind.all
  world
}

fn World.held(self, name: Str, key: u8) -> Record? { @replicas[name].get([key]) }

fn World.fresh_number(edit self) -> Int {
  @counter += 1
  @counter
}

fn World.begin_call(edit self) {
  owner = @rng.below(3)
  key = u8(@rng.below(2))
  var plan = Plan { before: @before, after: @after, kind: @kinds[@rng.below(@kinds.size)] }
  @rng.shuffle(edit plan.before)
  @rng.shuffle(edit plan.after)
  accepted = levels.filter(level => plan.accepts(level))
  level = if @rng.chance(0.5) { Level.quorum } else { accepted[@rng.below(accepted.size)] }

  // Versions mostly rise, but often tie or come out of order.
  version = @attempted.size + @rng.below(4)
  writes: Record? = match @rng.below(8) {
    _ if plan.kind is :handover => none
    0 => Record.deletion(version)
    1..=3 => Record(version, "{@fresh_number()}")
    else => none
  }

  if writes is some(record) { @attempted.push((key, record)) }
  plan.is_lean =
    @has_lean_reads and writes is none and plan.kind is not :handover and @rng.chance(0.7)
  step = plan.begin(edit @coordinators[owner], [key], writes, level)

  agreed_at_start = match plan.kind {
    :on_old => @agreed_in_old[key]
    :on_new => @agreed_in_new[key]
    :on_move | :handover => newer_of(@agreed_in_old[key], @agreed_in_new[key])
  }

  held_at_start = Map.of(names, name => (name, @held(name, key)))
  call = Call { owner, key, level, plan, writes, held_at_start, agreed_at_start }
  expect @calls.put(step.request, call) is none
  @follow(owner, step)
}

fn World.follow(edit self, owner: Int, step: Step) {
  @saved_hints[owner].extend(step.hints)
  if not @calls.has(step.request) {
    expect step == Step { request: step.request, is_finished: true }
    return
  }

  for message in step.messages {
    expect @calls[step.request].may_ask(message.to)
    number = @fresh_number()
    @calls[step.request].unanswered[message.to] = number
    @flights.push(Flight { owner, number, packet: :message(message) })
  }

  if step.outcome is some(outcome) {
    @check(@calls[step.request], outcome)
    @calls[step.request].has_outcome = true
  }

  if step.is_finished and @calls.swap_remove(step.request) is some(call) {
    expect call.has_outcome
    if call.writes is not none { @finished_writes.push(call) }
  }
}

fn World.check(edit self, call: Call, outcome: Outcome) {
  expect not call.has_outcome
  result = match outcome.verdict {
    :failed(shortfalls) => {
      expect not shortfalls.is_empty()
      expect not call.plan.is_met(call.level, names.filter(name => not call.given_up.has(name)))
      @failures += 1
      return
    }
    :written | :superseded(_) => call.writes
    :read(record) => {
      expect call.writes is none
      if record is some(found) { expect @attempted.has((call.key, found)) }
      for name in outcome.confirmed { expect rank(record) >= rank(call.held_at_start[name]) }
      if call.level is :quorum | :all { expect rank(record) >= rank(call.agreed_at_start) }
      record
    }
  }

  expect Set.of(outcome.confirmed).size == outcome.confirmed.size
  expect call.plan.is_met(call.level, outcome.confirmed)
  for name in outcome.confirmed { expect rank(@held(name, call.key)) >= rank(result) }
  if call.level is :quorum | :all {
    key = call.key
    if call.plan.kind is not :on_new { @agreed_in_old[key] = newer_of(@agreed_in_old[key], result) }
    if call.plan.kind is not :on_old { @agreed_in_new[key] = newer_of(@agreed_in_new[key], result) }
  }

  @successes += 1
}

fn World.move_packet(edit self, fault_rate: F64) {
  if @flights.is_empty() { return }
  flight = @flights.swap_remove(@rng.below(@flights.size))
  if @rng.chance(fault_rate) { return }
  if @rng.chance(fault_rate) { @flights.push(flight) }
  match flight.packet {
    :message(message) => {
      before = @held(message.to, message.key[0])
      var reply = message.reply(:failed)
      if not @rng.chance(fault_rate) { reply = @replicas[message.to].handle(message) }
      expect rank(@held(message.to, message.key[0])) >= rank(before)
      @flights.push(Flight { ..flight, packet: :reply(reply) })
    }
    :reply(reply) => {
      if edit @calls.get(reply.request) is some(call) {
        if reply.answer is :failed { call.given_up.add(reply.from) }
        if call.unanswered.get(reply.from) == flight.number {
          call.unanswered.swap_remove(reply.from)
        }
      }

      step = @coordinators[flight.owner].receive(reply)
      @follow(flight.owner, step)
    }
  }
}

fn World.time_out_one(edit self) {
  request = @rng.choice(@calls.keys()) else return
  edit call = @calls[request]
  call.given_up.extend(call.unanswered.keys())
  owner = call.owner
  step = @coordinators[owner].time_out(request)
  @follow(owner, step)
}

fn World.send_hints(edit self, owner: Int, name: Str) {
  for message in @coordinators[owner].deliver_hints(name, 2) {
    @flights.push(Flight { owner, number: 0, packet: :message(message) })
  }
}

// The coordinator forgets its requests, though their replies still arrive, and reloads its hints.
fn World.restart(edit self, owner: Int) {
  @coordinators[owner] = Coordinator(@fresh_number())
  for hint in @saved_hints[owner] { @coordinators[owner].hints.add(hint) }
  @calls.retain((_, call) => call.owner != owner)
}

fn World.run(edit self, events: Int, fault_rate: F64) {
  for _ in 0..events {
    owner = @rng.below(3)
    name = names[@rng.below(names.size)]
    match @rng.below(100) {
      0..=3 => @begin_call()
      4..=5 => @send_hints(owner, name)
      6..=15 if @rng.chance(fault_rate) => @time_out_one()
      16 if @rng.chance(fault_rate) => @restart(owner)
      else => @move_packet(fault_rate)
    }
  }
}

// Once the faults stop, every request ends, and every finished write reaches every replica.
fn World.heal(edit self) {
  while not @flights.is_empty() or not @calls.is_empty() {
    if @flights.is_empty() { @time_out_one() } else { @move_packet(0.0) }
  }

  for owner in 0..3 {
    for name in names { @send_hints(owner, name) }
  }

  while not @flights.is_empty() { @move_packet(0.0) }
  for coordinator in @coordinators {
    expect coordinator.unfinished().is_empty() and coordinator.hints.all().is_empty()
  }

  for call in @finished_writes {
    for name in call.plan.everyone() { expect rank(@held(name, call.key)) >= rank(call.writes) }
  }
}

type Percent = Int where 0 <= it <= 40

test "every rule holds while coordinators overlap on a faulty network" (
  seed: Int,
  faults: Percent,
) {
  var world = World(seed)
  world.run(600, F64(faults) / 100.0)
  world.heal()
}

test "every rule holds on a move, and between it and its clusters" (seed: Int, faults: Percent) {
  var world = World.with_move(seed)
  world.run(600, F64(faults) / 100.0)
  world.heal()
}

test "every rule holds with lean reads among the other requests" (
  seed: Int,
  faults: Percent,
  is_moving: Bool,
) {
  var world = if is_moving { World.with_move(seed) } else { World(seed) }
  world.has_lean_reads = true
  world.run(600, F64(faults) / 100.0)
  world.heal()
}

test "a long run has plenty of both successes and failures" {
  var world = each(World(1), World.with_move(1))
  world.has_lean_reads = each(false, true)
  world.run(30_000, 0.15)
  world.heal()
  expect world.successes > 300 and world.failures > 100
}

test "without faults, no request fails" {
  var world = each(World(2), World.with_move(2))
  world.has_lean_reads = each(false, true)
  world.run(10_000, 0.0)
  world.heal()
  expect world.successes > 300 and world.failures == 0
}
