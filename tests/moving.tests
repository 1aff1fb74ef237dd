// Writes, reads and handovers on a move. Unless a test says otherwise, it replaces a3 with a4.
import quorum { Level, Need, Record, Step }
import ./helpers { Bench, asks, failed, found, holding, move_of, short, version, written }

fn replacing() -> quorum.Move { move_of("a1 a2 a3", "a1 a2 a4") }

fn adding_a_zone() -> quorum.Move { move_of("a1 a2 a3", "a1 a2 a3 b1 b2 b3") }

fn recipients(step: Step) -> Text { step.messages.map(message => message.to).join(" ") }

fn hinted(step: Step) -> Text { step.hints.map(hint => hint.to).join(" ") }

test "a write goes to each replica once, and needs a quorum of both clusters" {
  var bench = Bench("a1 a2 a3 a4")
  start = bench.write_on_move(replacing(), version(1), :quorum)
  expect recipients(start) == "a1 a2 a3 a4"
  bench.stays_open("a1 a3")
  expect bench.deliver("a4").outcome == written(["a1", "a3", "a4"])
  expect hinted(bench.time_out(start.request)) == "a2"
}

test "replicas in both clusters count in both, and a joiner and a leaver both get hints" {
  var bench = Bench("a1 a2 a3 a4")
  request = bench.write_on_move(replacing(), version(2), :quorum).request
  bench.stays_open("a1")
  expect bench.deliver("a2").outcome == written(["a1", "a2"])
  expect hinted(bench.time_out(request)) == "a3 a4"
}

test "all of the new cluster can't make up for the old one" {
  var bench = Bench("a1 a2 a3 a4 a5 a6")
  request = bench.write_on_move(move_of("a1 a2 a3", "a4 a5 a6"), version(1), :quorum).request
  bench.stays_open("a1 a4 a5 a6")
  step = bench.time_out(request)
  expect step.outcome?.verdict == :failed([short(1, of: 2, side: :old_cluster)])
  expect hinted(step) == "a2 a3"
}

test "the old cluster's shortfalls are listed before the new one's" {
  var bench = Bench("a1 a2 a3 a4 a5 a6")
  request = bench.write_on_move(move_of("a1 a2 a3", "a4 a5 a6"), version(1), :quorum).request
  bench.stays_open("a1 a4")
  expect bench.time_out(request).outcome?.verdict
    == :failed([short(1, of: 2, side: :old_cluster), short(1, of: 2, side: :new_cluster)])
}

test "a write fails as soon as one cluster can't meet its level" {
  var bench = Bench("a1 a2 a3 b1 b2 b3")
  _ = bench.write_on_move(adding_a_zone(), version(1), :each_quorum)
  expect bench.refuse("b3").outcome is none
  step = bench.refuse("b1")
  expect step.outcome?.verdict == :failed([short(1, of: 2, zone: "b", side: :new_cluster)])
  expect not step.is_finished
}

test "level one needs one replica of each cluster" {
  var bench = Bench("a1 a2 a3 a4 a5 a6")
  _ = bench.write_on_move(move_of("a1 a2 a3", "a4 a5 a6"), version(1), :one)
  bench.stays_open("a4")
  expect bench.deliver("a1").outcome == written(["a1", "a4"])
}

test "a quorum in each zone includes a zone that's only in the new cluster" {
  var bench = Bench("a1 a2 a3 b1 b2 b3")
  _ = bench.write_on_move(adding_a_zone(), version(1), :each_quorum)
  (first, last) = each(("a1 a2 b1", "b2"), ("b1 b2 a2", "a1"))
  bench.stays_open(first)
  expect bench.deliver(last).outcome == written(["a1", "a2", "b1", "b2"])
}

test "a zone that's named twice needs the greater count, in each cluster" {
  var bench = Bench("a1 a2 a3 a4")
  request = bench.write_on_move(replacing(), version(1), :per_zone([("a", 1), ("a", 2)])).request
  bench.stays_open("a1 a3")
  expect bench.deliver("a4").outcome == written(["a1", "a3", "a4"])
  expect hinted(bench.time_out(request)) == "a2"
}

test "a quorum of a shrinking cluster isn't always a quorum of what's left" {
  var bench = Bench("a1 a2 a3 a4 a5")
  _ = bench.write_on_move(move_of("a1 a2 a3 a4 a5", "a1 a2 a3"), version(1), :quorum)
  bench.stays_open("a3 a4 a5")
  expect bench.deliver("a1").outcome == written(["a1", "a3", "a4", "a5"])
}

test "a level that either cluster would refuse starts nothing" {
  var bench = Bench("a1")
  (move, level, need) = each(
    (adding_a_zone(), Level.local_quorum("b"), Need { zone: "b", count: 1 }),
    (move_of("a1 a2 a3 a4 a5", "a1 a2 a3"), Level.at_least(4), Need { zone: none, count: 4 }),
    // If both would, the error is the old cluster's.
    (move_of("a1", "b1"), Level.per_zone([("a", 1), ("b", 1)]), Need { zone: "b", count: 1 }),
  )

  refusal = quorum.LevelError.too_few_replicas(need)
  expect bench.write_on_move(move, version(1), level) fails error and error == refusal
  expect bench.read_on_move(move, level) fails error and error == refusal
  expect bench.hand_over(move, level) fails error and error == refusal
  expect bench.coordinator.unfinished().is_empty()
}

test "a stale replica and an empty joiner can't answer a read between them" {
  var bench = Bench("a1 a2 a3 a4")
  bench.plant("a1 a3", version(2))
  bench.plant("a2", version(1))
  expect asks(bench.read_on_move(move_of("a2 a1 a3", "a1 a2 a4"), :quorum)) == [
    ("a2", :send_record),
    ("a1", :send_fingerprint),
    ("a3", :send_fingerprint),
    ("a4", :send_fingerprint),
  ]

  bench.stays_open("a2 a4 a4")
  expect bench.held_by("a4") == version(1)
  bench.stays_open("a1 a1")
  expect bench.deliver("a2").outcome == found(version(2), ["a2", "a1"])
}

test "a read needs no joiner if the others are a quorum of both clusters" {
  var bench = Bench("a1 a2 a3 a4")
  bench.plant("a1 a2", version(2))
  _ = bench.read_on_move(replacing(), :quorum)
  bench.stays_open("a1")
  expect bench.deliver("a2").outcome == found(version(2), ["a1", "a2"])
}

test "a read waits for a joiner's repair if the new cluster needs it" {
  var bench = Bench("a1 a2 a3 a4")
  bench.plant("a1 a3", version(2))
  _ = bench.read_on_move(replacing(), :quorum)
  bench.stays_open("a1 a3 a4")
  expect bench.deliver("a4").outcome == found(version(2), ["a1", "a3", "a4"])
}

test "a read that falls short in both clusters fails at once, but still fetches and repairs" {
  var bench = holding([1, 2, 1, 3])
  _ = bench.read_on_move(replacing(), :all)
  bench.stays_open("a1")
  expect asks(bench.deliver("a2")) == [("a2", :send_record)]
  expect bench.refuse("a2").outcome is none
  bench.stays_open("a3")

  step = bench.deliver("a4")
  shortfalls = [short(2, of: 3, side: :old_cluster), short(2, of: 3, side: :new_cluster)]
  expect step.outcome == failed(shortfalls, ["a1", "a3"])
  expect asks(step) == [("a4", :send_record)]
  expect asks(bench.deliver("a4")) == [("a1", :store(version(3))), ("a3", :store(version(3)))]
}

test "a local read asks the replicas of both clusters in its zone, and no others" {
  var bench = Bench("a1 a2 a3 b1 b2 b3")
  expect recipients(bench.read_on_move(adding_a_zone(), :local_quorum("a"))) == "a1 a2 a3"
  expect asks(bench.read_on_move(move_of("a1 b1", "b2 a2"), :local_one("b")))
    == [("b1", :send_record), ("b2", :send_fingerprint)]
}

test "a handover replaces a dead replica, and the new cluster then has the newest version" {
  var bench = Bench("a1 a2 a3 a4")
  bench.plant("a1", version(2))
  bench.plant("a2", version(1))
  _ = bench.hand_over(replacing(), :quorum)
  bench.stays_open("a1")
  for name in ["a2", "a4"] {
    expect asks(bench.deliver(name)) == [(name, :store(version(2)))]
  }

  bench.stays_open("a2")
  expect bench.deliver("a4").outcome == found(version(2), ["a1", "a2", "a4"])

  bench.cluster = replacing().new_cluster
  request = bench.read(:quorum).request
  bench.stays_open("a2 a4")
  expect asks(bench.time_out(request)) == [("a2", :send_record)]
  expect bench.deliver("a2").outcome == found(version(2), ["a2", "a4"])
}

test "a handover fails without a joiner, leaves no hint, and can be repeated" {
  var bench = Bench("a1 a2 a3 a4")
  bench.plant("a1 a2", version(2))
  request = bench.hand_over(replacing(), :quorum).request
  bench.stays_open("a1 a2")
  step = bench.time_out(request)
  expect step.outcome?.verdict == :failed([short(0, of: 1, side: :joiners)]) and step.is_finished
  expect step.hints.is_empty() and bench.coordinator.hints.all().is_empty()

  bench.in_flight.clear()
  _ = bench.hand_over(replacing(), :quorum)
  bench.stays_open("a1 a2 a4")
  expect bench.deliver("a4").outcome == found(version(2), ["a1", "a2", "a4"])
}

test "a handover fails as soon as a joiner refuses its question or its repair" {
  var bench = Bench("a1 a2 a3 b1 b2 b3")
  bench.plant("a1", version(1))
  _ = bench.hand_over(adding_a_zone(), :local_quorum("a"))
  bench.stays_open(each("", "a1 b2"))
  expect bench.refuse("b2").outcome?.verdict == :failed([short(2, of: 3, side: :joiners)])
}

test "the joiners' shortfall is listed last" {
  var bench = Bench("a1 a2 a3 a4")
  expect bench.time_out(bench.hand_over(replacing(), :quorum).request).outcome?.verdict == :failed([
    short(0, of: 2, side: :old_cluster),
    short(0, of: 2, side: :new_cluster),
    short(0, of: 1, side: :joiners),
  ])
}

test "a local handover asks every joiner, and needs them all as well as its level" {
  var bench = Bench("a1 a2 a3 b1 b2 b3")
  expect recipients(bench.hand_over(adding_a_zone(), :local_quorum("a"))) == "a1 a2 a3 b1 b2 b3"
  (first, last) = each(("a1 a2 b1 b2", "b3"), ("b1 b2 b3 a1", "a2"))
  bench.stays_open(first)
  expect bench.deliver(last).outcome == found(none, ["a1", "a2", "b1", "b2", "b3"])
}

test "a local handover leaves out the other zones' old replicas" {
  var bench = Bench("a1 b1 b2")
  expect recipients(bench.hand_over(move_of("b1 a1", "a1 b1 b2"), :local_one("a"))) == "a1 b2"
}

test "a deletion is handed over like any record" {
  var bench = Bench("a1 a2 a3 a4")
  bench.plant("a1 a2 a3", Record.deletion(3))
  _ = bench.hand_over(replacing(), :quorum)
  bench.stays_open("a1 a2 a3 a4")
  expect bench.deliver("a4").outcome == found(Record.deletion(3), ["a1", "a2", "a3", "a4"])
  expect bench.held_by("a4") == Record.deletion(3)
}

test "a joiner's newer record wins, and it's sent nothing to store" {
  var bench = Bench("a1 a2 a3 a4")
  bench.plant("a1 a2 a3", Record.deletion(3))
  bench.plant("a4", version(5))
  _ = bench.hand_over(replacing(), :quorum)
  bench.stays_open("a1 a2 a3")
  expect asks(bench.deliver("a4")) == [("a4", :send_record)]
  expect recipients(bench.deliver("a4")) == "a1 a2 a3"
  bench.stays_open("a1")
  expect bench.deliver("a2").outcome == found(version(5), ["a1", "a2", "a4"])
  expect bench.deliver("a3").is_finished and bench.in_flight.is_empty()
}

test "a key that was never written is handed over with nothing to store" {
  var bench = Bench("a1 a2 a3 a4")
  _ = bench.hand_over(replacing(), :quorum)
  bench.stays_open("a1 a2")
  expect bench.deliver("a4").outcome == found(none, ["a1", "a2", "a4"])
  expect bench.deliver("a3").is_finished and bench.in_flight.is_empty()
}

test "with no joiners, a handover still brings the record to a quorum of what's left" {
  var bench = Bench("a1 a2 a3 a4 a5")
  bench.plant("a3 a4 a5", version(1))
  _ = bench.hand_over(move_of("a5 a4 a3 a2 a1", "a1 a2 a3"), :quorum)
  bench.stays_open("a5 a4 a3 a1")
  expect bench.deliver("a1").outcome == found(version(1), ["a5", "a4", "a3", "a1"])
}

// It can't succeed once a4 has answered, but no one need is out of reach until a4 answers again.
test "a handover waits for a newer record if that decides which side falls short" {
  var bench = Bench("a1 a2 a3 a4")
  bench.plant("a1 a2 a3", version(3))
  bench.plant("a4", version(5))
  _ = bench.hand_over(move_of("a3 a1 a2", "a1 a2 a4"), :quorum)
  bench.stays_open("a1 a2")
  for name in ["a3", "a1"] { expect bench.refuse(name).outcome is none }
  bench.stays_open("a2 a4")
  if each(true, false) {
    expect bench.deliver("a4").outcome?.verdict == :failed([short(1, of: 2, side: :old_cluster)])
  } else {
    expect bench.refuse("a4").outcome?.verdict == :failed([short(0, of: 1, side: :joiners)])
  }
}
