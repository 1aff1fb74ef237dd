// Lean reads. Unless a test says otherwise, the cluster is a1, a2, a3.
import quorum { Ask, Level, Need, Outcome, Record, Step }
import random
import ./helpers { Bench, asks, failed, found, holding, move_of, short, version }
import ./model { Kind, Plan }

const nine = "a1 a2 a3 a4 a5 a6 a7 a8 a9"

// Asks the first of these replicas for its record, and the rest for fingerprints.
fn opening(names: Str) -> List<(Text, Ask)> {
  var wanted = List<(Text, Ask)>()
  for name in names.words() {
    wanted.push((name, if wanted.is_empty() { :send_record } else { :send_fingerprint }))
  }

  wanted
}

// Delivers a message to each of these replicas in turn, and checks that the read does nothing.
fn Bench.stays_quiet(edit self, names: Str) {
  for name in names.words() {
    step = @deliver(name)
    expect step == Step { request: step.request }
  }
}

// Delivers a message, and checks that it ends the read with this outcome, and nothing more is sent.
fn Bench.ends_at(edit self, name: Str, outcome: Outcome) {
  step = @deliver(name)
  expect step == Step { request: step.request, outcome, is_finished: true }
  expect @in_flight.is_empty()
}

test "picked replicas that agree cost one message each, and no timeout" {
  (names, first, second) = each(("a1 a2 a3", "a1", "a2"), ("a3 a1 a2", "a3", "a1"))
  var bench = Bench(names)
  bench.plant(names, version(2))
  expect asks(bench.lean_read(:quorum)) == [(first, :send_record), (second, :send_fingerprint)]
  (sooner, later) = each((first, second), (second, first))
  bench.stays_quiet(sooner)
  bench.ends_at(later, found(version(2), [first, second]))
  expect asks(bench.read(:quorum)) == opening(names)
}

test "level one takes a single message, even for a key that was never written" {
  var bench = Bench(nine)
  expect asks(bench.lean_read(:one)) == [("a1", :send_record)]
  bench.ends_at("a1", found(none, ["a1"]))
}

test "a lean read asks the first replicas, as many as its level needs" {
  var bench = Bench(nine)
  expect asks(bench.lean_read(:at_least(4))) == opening("a1 a2 a3 a4")
  expect asks(bench.lean_read(:quorum)) == opening("a1 a2 a3 a4 a5")
  expect asks(bench.lean_read(:all)) == opening(nine)
}

test "a lean read fetches and repairs among those that it picked, and leaves the rest stale" {
  var bench = holding([1, 2, 1])
  _ = bench.lean_read(:quorum)
  bench.stays_quiet("a1")
  expect asks(bench.deliver("a2")) == [("a2", :send_record)]
  fetched = bench.deliver("a2")
  expect asks(fetched) == [("a1", :store(version(2)))] and fetched.outcome is none
  bench.ends_at("a1", found(version(2), ["a1", "a2"]))
  expect bench.held_by("a3") == version(1)
}

test "a lean read doesn't see a version that only an unpicked replica holds" {
  var bench = holding([1, 1, 2])
  _ = bench.lean_read(:quorum)
  bench.stays_quiet("a1")
  bench.ends_at("a2", found(version(1), ["a1", "a2"]))
}

test "a lean read gives a newer deletion, and repairs with it" {
  var bench = holding([2, 0, 0])
  bench.plant("a2", Record.deletion(3))
  _ = bench.lean_read(:quorum)
  for name in ["a1", "a2", "a2"] { expect bench.deliver(name).outcome is none }
  bench.ends_at("a1", found(Record.deletion(3), ["a1", "a2"]))
  expect bench.held_by("a1") == Record.deletion(3)
}

test "a replica is only picked if its zone's need isn't met yet" {
  var bench = Bench("a1 b1 a2 a3 b2 b3")
  expect asks(bench.lean_read(:each_quorum)) == opening("a1 b1 a2 b2")
  expect asks(bench.lean_read(:quorum)) == opening("a1 b1 a2 a3")
  expect asks(bench.lean_read(:per_zone([("a", 1), ("b", 3)]))) == opening("a1 b1 b2 b3")
  expect asks(bench.lean_read(:local_quorum("b"))) == opening("b1 b2")
}

test "a lean read is refused like an ordinary one, and starts nothing" {
  var bench = Bench("a1 b1 a2 a3 b2 b3")
  level = Level.local_quorum("c")
  refusal = quorum.LevelError.too_few_replicas(Need { zone: "c", count: 1 })
  expect bench.lean_read(level) fails error and error == refusal
  expect bench.lean_read_on_move(move_of("a1 c1", "a1 b1"), level) fails error and error == refusal
  expect bench.lean_read(:at_least(0)) fails :needs_nobody
  expect bench.coordinator.unfinished().is_empty()
}

test "on a move, a lean read picks for both clusters, in the move's order" {
  var bench = Bench(nine)
  (before, after, level, picked) = each(
    ("a1 a2 a3", "a1 a2 a4", Level.quorum, "a1 a2"),
    ("a3 a1 a2", "a1 a2 a4", Level.quorum, "a3 a1 a2"),
    ("a1 a2 a3", "a4 a5 a6", Level.one, "a1 a4"),
    ("a1 a2 a3", "a4 a5 a6", Level.quorum, "a1 a2 a4 a5"),
  )

  expect asks(bench.lean_read_on_move(move_of(before, after), level)) == opening(picked)
}

test "a lean read on a move waits for the repair of the joiners that it picked" {
  var bench = holding([2, 2, 0, 0, 0, 0])
  _ = bench.lean_read_on_move(move_of("a1 a2 a3", "a4 a5 a6"), :quorum)
  bench.stays_quiet("a1 a2")
  for name in ["a4", "a5"] {
    expect asks(bench.deliver(name)) == [(name, :store(version(2)))]
  }

  bench.stays_quiet("a4")
  bench.ends_at("a5", found(version(2), ["a1", "a2", "a4", "a5"]))
}

test "a spare stands in for a picked replica that fails or is silent" {
  var bench = holding([2, 2, 2, 2, 2])
  request = bench.lean_read(:quorum).request
  bench.stays_quiet("a1 a3")
  step = if each(true, false) { bench.refuse("a2") } else { bench.time_out(request) }
  expect asks(step) == [("a4", :send_fingerprint)] and step.outcome is none
  bench.in_flight = step.messages
  bench.ends_at("a4", found(version(2), ["a1", "a3", "a4"]))
}

test "if the first replica drops out, the record is fetched while a spare is asked" {
  var bench = holding([2, 2, 1])
  _ = bench.lean_read(:quorum)
  bench.stays_quiet("a2")
  expect asks(bench.refuse("a1")) == [("a2", :send_record), ("a3", :send_fingerprint)]
  bench.stays_quiet("a2")
  expect asks(bench.deliver("a3")) == [("a3", :store(version(2)))]
  bench.ends_at("a3", found(version(2), ["a2", "a3"]))
}

test "a spare stands in for a replica that misses its repair" {
  var bench = holding([2, 1, 2])
  _ = bench.lean_read(:quorum)
  for name in ["a1", "a2"] { _ = bench.deliver(name) }
  expect asks(bench.refuse("a2")) == [("a3", :send_fingerprint)]
  bench.ends_at("a3", found(version(2), ["a1", "a3"]))
}

test "a spare stands in for the only holder of a newer version" {
  var bench = holding([1, 2, 1])
  _ = bench.lean_read(:quorum)
  for name in ["a1", "a2"] { _ = bench.deliver(name) }
  expect asks(bench.refuse("a2")) == [("a3", :send_fingerprint)]
  bench.ends_at("a3", found(version(1), ["a1", "a3"]))
}

test "no spare is needed for a replica that vouched for the record before it dropped out" {
  var bench = holding([1, 2, 2, 2, 2])
  _ = bench.lean_read(:quorum)
  for name in ["a2", "a3", "a1"] { _ = bench.deliver(name) }
  expect asks(bench.refuse("a2")) == [("a3", :send_record)]
  expect asks(bench.deliver("a3")) == [("a1", :store(version(2)))]
  bench.ends_at("a1", found(version(2), ["a1", "a2", "a3"]))
}

test "a spare comes from the zone or the cluster that's short, if one is" {
  var bench = Bench("a1 b1 a2 a3 b2 b3 a4 a5 a6")
  _ = bench.lean_read(:per_zone([("a", 1), ("b", 1)]))
  expect asks(bench.refuse("b1")) == [("b2", :send_fingerprint)]

  bench.in_flight.clear()
  _ = bench.lean_read_on_move(move_of("a1 a2 a3", "a4 a5 a6"), :quorum)
  expect asks(bench.refuse("a4")) == [("a6", :send_fingerprint)]

  bench.in_flight.clear()
  _ = bench.lean_read_on_move(move_of("a3 a1 a2", "a1 a2 a4"), :quorum)
  expect bench.refuse("a3").messages.is_empty()
}

test "a lean read only fails once it has run out of spares" {
  var bench = Bench(nine)
  request = bench.lean_read(:one).request
  for number in 2..=9 {
    step = bench.time_out(request)
    expect asks(step) == [("a{number}", :send_fingerprint)] and step.outcome is none
  }

  last = bench.time_out(request)
  expect last.outcome?.verdict == :failed([short(0, of: 1)]) and last.is_finished
}

test "spares that couldn't help aren't asked, but count as available" {
  var bench = holding([1, 1, 1])
  step = bench.time_out(bench.lean_read(:quorum).request)
  expect step.outcome == failed([short(1, of: 2)], [])
  expect step.messages.is_empty() and step.is_finished
}

test "a lean read doesn't wait for a record that it couldn't repair a late replica with" {
  var bench = holding([1, 2, 0])
  request = bench.lean_read(:quorum).request
  bench.stays_quiet("a2")
  expect asks(bench.time_out(request)) == [("a2", :send_record), ("a3", :send_fingerprint)]
  bench.stays_quiet("a1")
  expect bench.refuse("a3").outcome == failed([short(1, of: 2)], ["a1"])
}

test "no other zone's spares are asked once a zone's lost replicas can't agree" {
  var bench = Bench("a1 a2 a3 b1 b2 b3 c1 c2 c3")
  bench.plant("a1 a2 a3 b3 c1 c2 c3", version(1))
  bench.plant("b1", version(2))
  bench.plant("b2", version(3))
  request = bench.lean_read(:each_quorum).request
  bench.stays_quiet("a1 a2 c1 c2")
  expect asks(bench.deliver("b1")) == [("b1", :send_record)]
  expect bench.refuse("b1") == Step { request }
  expect asks(bench.deliver("b2")) == [("b2", :send_record)]
  expect asks(bench.refuse("b2")) == [("b3", :send_fingerprint)]

  outcome = failed([short(1, of: 2, zone: "b")], ["a1", "a2", "c1", "c2"])
  expect bench.refuse("b3") == Step { request, outcome, is_finished: true }
}

test "a late answer still counts, and no spare is asked after the outcome" {
  var bench = holding([2, 2, 1, 1])
  request = bench.lean_read(:at_least(2)).request
  bench.stays_quiet("a1")
  expect asks(bench.time_out(request)) == [("a3", :send_fingerprint)]
  expect bench.deliver("a2").outcome == found(version(2), ["a1", "a2"])
  expect asks(bench.deliver("a3")) == [("a3", :store(version(2)))]
  expect bench.refuse("a3") == Step { request, is_finished: true }
}

test "a stale replica that answers late isn't repaired, so the read can fail without it" {
  var bench = holding([2, 1, 0])
  request = bench.lean_read(:quorum).request
  bench.stays_quiet("a1")
  expect asks(bench.time_out(request)) == [("a3", :send_fingerprint)]
  bench.stays_quiet("a2")

  outcome = failed([short(1, of: 2)], ["a1"])
  expect bench.time_out(request) == Step { request, outcome, is_finished: true }
  expect bench.coordinator.hints.all().is_empty()
}

test "another zone's spares are searched for the record that a lost replica vouched for" {
  var bench = Bench("a1 b1 a2 a3 a4")
  bench.plant("a1 a2", version(1))
  bench.plant("b1 a3", version(2))
  _ = bench.lean_read(:per_zone([("a", 1), ("b", 1)]))
  for name in ["a1", "b1"] { _ = bench.deliver(name) }
  expect asks(bench.refuse("b1")) == [("a2", :send_fingerprint)]
  expect asks(bench.deliver("a2")) == [("a3", :send_fingerprint)]
  expect asks(bench.deliver("a3")) == [("a3", :send_record)]
  expect bench.deliver("a3").outcome == found(version(2), ["b1", "a3"])
  bench.stays_quiet("a1")
  expect bench.deliver("a2").is_finished and bench.in_flight.is_empty()
}

test "on a move, a lean read fails once it has searched every spare for a lost record" {
  var bench = Bench("a1 b1 a2 a3")
  bench.plant("a1 a2 a3", version(1))
  bench.plant("b1", version(2))
  move = move_of("a1 b1 a2", "a1 b1 a3")
  start = bench.lean_read_on_move(move, :per_zone([("a", 1), ("b", 1)]))
  expect asks(start) == opening("a1 b1")
  bench.stays_quiet("a1")
  expect asks(bench.deliver("b1")) == [("b1", :send_record)]
  expect asks(bench.refuse("b1")) == [("a2", :send_fingerprint)]
  expect asks(bench.deliver("a2")) == [("a3", :send_fingerprint)]

  shortfalls = [
    short(0, of: 1, zone: "b", side: :old_cluster),
    short(0, of: 1, zone: "b", side: :new_cluster),
  ]

  bench.ends_at("a3", failed(shortfalls, ["a1", "a2", "a3"]))
}

test "agreeing replicas cost one message each, however their replies are repeated or reordered" (
  seed: Int,
) {
  var rng = random.new(seed)
  names: List<Text> = ["a1", "a2", "a3", "a4", "b1", "b2", "b3"]
  move = Plan.draw_with(edit rng, names, in_old: ["a1"], in_new: ["a2"])
  plan = Plan { ..move, kind: if rng.chance(0.5) { Kind.on_old } else { :on_move }, is_lean: true }

  for level in [Level.one, :quorum, :all, :local_quorum("a"), :each_quorum] {
    // The spares hold something else, which the read never learns.
    picked = plan.pick(level, [], plan.everyone())
    held: Record? = if rng.chance(0.8) { version(2) } else { none }
    var bench = Bench(names.join(" "))
    for name in names {
      if not picked.has(name) {
        bench.plant(name, version(1 + 2 * rng.below(2)))
      } else if held is some(record) {
        bench.plant(name, record)
      }
    }

    start = plan.begin(edit bench.coordinator, "k", none, level)
    expect asks(start) == opening(picked.join(" "))
    var replies = start.messages.map(message => bench.replicas[message.to].handle(message))
    replies.extend(replies.filter(_ => rng.chance(0.3)))
    rng.shuffle(edit replies)
    steps = replies.map(reply => bench.receive(reply))
    expect steps.filter_map(step => step.outcome?.verdict) == [:read(held)]
    expect bench.in_flight.is_empty() and bench.coordinator.unfinished().is_empty()
  }
}
