import system { FakeLog, FakeStdout }
import ../tests/helpers { Bench, move_of }

const readme: [u8] = embed "../README.md"
const source: [u8] = embed "main.stet"

test "a write outlives both of the replicas that confirmed it" {
  var stdout = FakeStdout.new()
  code = with Console = edit stdout, Log = FakeLog.new() { main() }
  expect code == 0 and stdout.out.utf8_lossy() == "blue, from b, d\n"
}

test "README.md shows this program" {
  expect source.cut_bytes("import quorum").1 is some(program) and readme.contains(program)
}

fn version(number: Int) -> Record { Record(number, "value {number}") }

// Runs a request to its end, which takes a timeout if it asks a replica that's silent.
fn Bench.run(edit self, take step: Step, silent: [Text]) -> Outcome {
  @in_flight = step.messages
  var outcome: Outcome? = none
  while not step.is_finished {
    next = @in_flight.first_where(message => not silent.has(message.to))?.to
    step = if next is some(name) { @deliver(name) } else { @time_out(step.request) }
    outcome = outcome else step.outcome
  }

  outcome else panic("a request finished with no outcome")
}

// One try at step 2. Returns whether every key was handed over.
fn Bench.hand_over_keys(edit self, move: Move, dead: [Text], slow: [Text] = []) -> Bool {
  for key in keys_to_hand_over(move, dead, @replicas) {
    handover = begin_handover(edit @coordinator, move, dead, key)
    if not @run(handover, dead + slow).is_success() { return false }
  }

  true
}

test "a handover waits for the only live replica that holds a write" {
  move = move_of("a1 a2 a3 a4 a5", each("a1 a2 a3 a6 a7", "a1 a2 a3"))
  var bench = Bench("a1 a2 a3 a4 a5 a6 a7")
  bench.plant("a5", version(1))
  expect not bench.hand_over_keys(move, dead: ["a4"], slow: ["a5"])
  expect bench.hand_over_keys(move, dead: ["a4"])

  bench.cluster = move.new_cluster
  expect bench.run(bench.read(:all), silent: ["a4", "a5"]).verdict == :read(version(1))
}

test "a zone's only replica is replaced without a word from it" {
  var bench = Bench("a1 a2 b1 b2")
  bench.plant("a1 a2", version(1))
  expect bench.hand_over_keys(move_of("a1 a2 b1", "a1 a2 b2"), dead: ["b1"])
  expect bench.held_by("b2") == version(1)
}

test "a zone that has lost its majority still hands over what its live replica holds" {
  move = move_of("a1 a2 a3 b1 b2", "a1 a2 a3 b2 b3")
  var bench = Bench("a1 a2 a3 b1 b2 b3")
  bench.plant("b1 b2", version(2))
  expect not bench.hand_over_keys(move, dead: ["b1"], slow: ["b2"])
  expect bench.hand_over_keys(move, dead: ["b1"])
  expect bench.held_by("b3") == version(2)
}
