import random
import system { FakeLog, FakeStdout }
import ../tests/helpers { Bench, move_of, version }
import ../tests/model { Plan }

test "a write outlives both of the replicas that confirmed it" {
  var stdout = FakeStdout.new()
  code = with Console = edit stdout, Log = FakeLog.new() { main() }
  expect code == 0 and stdout.out.utf8_lossy() == "blue, from b, d\n"
}

// Runs a request to its end, which takes a timeout if it asks a replica that's silent.
fn Bench.run(edit self, take step: Step, silent: [Text]) -> Outcome {
  @in_flight = step.messages
  var outcome: Outcome? = none
  while not step.is_finished {
    next = @in_flight.first_where(message => not silent.has(message.to))?.to
    step = if next is some(name) { @deliver(name) } else { @time_out(step.request) }
    outcome = outcome else step.outcome
  }

  outcome else panic("a request finished with no outcome")
}

// One try at step 2. Returns whether every key was handed over.
fn Bench.hand_over_keys(edit self, move: Move, dead: [Text], slow: [Text] = []) -> Bool {
  for key in keys_to_hand_over(move, dead, @replicas) {
    handover = begin_handover(edit @coordinator, move, dead, key)
    if not @run(handover, dead + slow).is_success() { return false }
  }

  true
}

test "a handover waits for the only live replica that holds a write" {
  move = move_of("a1 a2 a3 a4 a5", each("a1 a2 a3 a6 a7", "a1 a2 a3"))
  var bench = Bench("a1 a2 a3 a4 a5 a6 a7")
  bench.plant("a5", version(1))
  expect not bench.hand_over_keys(move, dead: ["a4"], slow: ["a5"])
  expect bench.hand_over_keys(move, dead: ["a4"])

  bench.cluster = move.new_cluster
  expect bench.run(bench.read(:all), silent: ["a4", "a5"]).verdict == :read(version(1))
}

test "a zone's only replica is replaced without a word from it" {
  var bench = Bench("a1 a2 b1 b2")
  bench.plant("a1 a2", version(1))
  expect bench.hand_over_keys(move_of("a1 a2 b1", "a1 a2 b2"), dead: ["b1"])
  expect bench.held_by("b2") == version(1)
}

test "a zone that has lost its majority still hands over what its live replica holds" {
  move = move_of("a1 a2 a3 b1 b2", "a1 a2 a3 b2 b3")
  var bench = Bench("a1 a2 a3 b1 b2 b3")
  bench.plant("b1 b2", version(2))
  expect not bench.hand_over_keys(move, dead: ["b1"], slow: ["b2"])
  expect bench.hand_over_keys(move, dead: ["b1"])
  expect bench.held_by("b3") == version(2)
}

test "abandoning a move keeps the deletion that a joiner missed in another cluster" {
  var bench = Bench("a4 a5 a6")
  bench.plant("a4 a5 a6", version(1))
  expect bench.run(bench.write(Record.deletion(2), :quorum), silent: ["a4"]).is_success()

  move = move_of("a1 a2 a3", "a1 a2 a4")
  retire(edit bench.coordinator, move, in_use: [move.old_cluster, bench.cluster])
  expect bench.coordinator.hints.get("a4", "k") == Record.deletion(2)

  bench.in_flight.clear()
  bench.send_hints("a4")
  _ = bench.deliver("a4")
  expect bench.run(bench.lean_read(:one), silent: []).verdict == :read(Record.deletion(2))
}

test "however a move ends, a replica keeps its hints just if some cluster still has it" {
  var bench = Bench("a1 a2 a3 a4")
  _ = bench.time_out(bench.write(version(1), :one).request)

  kept = each("a1 a2", "a2 a3")
  other = ["a1", "a2", "a3"].filter(_ => each(false, true)).join(" ") + " a4"
  move = Move(cluster_of("a1 a2"), cluster_of("a2 a3"))
  retire(edit bench.coordinator, move, in_use: [cluster_of(kept), cluster_of(other)])
  expect Set.of(bench.coordinator.hints.replicas())
    == Set.of("{kept} {other}".words().map(name => copy name))
}

const names: List<Text> = ["a1", "a2", "a3", "a4", "b1", "b2", "b3", "c1"]

const levels: List<quorum.Level> = [
  :one,
  :at_least(2),
  :quorum,
  :all,
  :local_one("a"),
  :local_quorum("b"),
  :each_quorum,
]

// A drawn move, during which a key is written at any level, and any replica may be slow or die. No
// hint is ever delivered.
type Trial {
  rng: random.Rng,
  plan: Plan,
  bench: Bench,
  dead: List<Text> = [],
  version: Int = 0,
  // The version of each successful write, and the replicas that confirmed it.
  written: List<(Int, List<Text>)> = [],
}

fn Trial.new(seed: Int) -> Trial {
  var rng = random.new(seed)
  move = Plan.draw(edit rng, names)
  Trial { rng, plan: Plan { ..move, kind: :on_old }, bench: Bench(names.join(" ")) }
}

fn Trial.draw(edit self, chance: F64) -> List<Text> { names.filter(_ => @rng.chance(chance)) }

fn Trial.live(self, among: [Text]) -> List<Text> { among.filter(name => not @dead.has(name)) }

fn Trial.let_time_pass(edit self) {
  level = levels[@rng.below(levels.size)]
  if @plan.accepts(level) and @rng.chance(0.7) {
    @version += 1
    write = @plan.begin(edit @bench.coordinator, "k", version(@version), level)
    slow = @draw(0.4)
    outcome = @bench.run(write, @dead + slow)
    if outcome.is_success() { @written.push((@version, outcome.confirmed)) }
  }

  stricken = @draw(0.1)
  @dead.extend(@live(stricken))
}

// Step 2, which has to succeed once no live replica is slow.
fn Trial.hand_over_keys(edit self) {
  if @live(@plan.before).is_empty() or @live(@plan.after).is_empty() { return }
  move = move_of(@plan.before.join(" "), @plan.after.join(" "))
  slow = @draw(0.3)
  expect @bench.hand_over_keys(move, @dead, slow) or @bench.hand_over_keys(move, @dead)
}

test "any move ends, and keeps each successful write that a live replica confirmed" (seed: Int) {
  for round in 0..20 {
    var trial = Trial(seed +% round)
    trial.let_time_pass()
    trial.plan.kind = :on_move
    dead_at_start = trial.dead.size
    trial.let_time_pass()
    is_abandoned = trial.rng.chance(0.3)
    if not is_abandoned { trial.hand_over_keys() }
    trial.let_time_pass()
    if trial.dead.size > dead_at_start { trial.hand_over_keys() }

    // It ends on the other cluster if this one has no live replica.
    (before, after) = (trial.live(trial.plan.before), trial.live(trial.plan.after))
    kept = if after.is_empty() or (is_abandoned and not before.is_empty()) { before } else { after }
    for (number, confirmed) in trial.written {
      if trial.live(confirmed).is_empty() { continue }
      expect kept.any(name => (trial.bench.held_by(name)?.version() else 0) >= number)
    }
  }
}
