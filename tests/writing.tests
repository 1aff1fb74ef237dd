import quorum { Record, Step }
import ./helpers { Bench, failed, found, holding, short, version, written }

test "a write goes to every replica, and succeeds as soon as the level is met" {
  var bench = Bench("a1 a2 b1")
  start = bench.write(Record(1, "x"), :quorum)
  expect start.messages.map(message => message.to) == ["a1", "a2", "b1"]
  expect bench.deliver("b1").outcome is none

  second = bench.deliver("a1")
  expect second.outcome == written(["a1", "b1"]) and not second.is_finished
  expect bench.coordinator.unfinished() == [start.request]

  last = bench.deliver("a2")
  expect last.outcome is none and last.is_finished
  expect bench.coordinator.unfinished().is_empty()
  expect bench.held_by("a2") == Record(1, "x")
}

test "a repeated confirmation counts once" {
  var bench = Bench("a1 a2 a3")
  _ = bench.write(Record(1, "x"), :quorum)
  reply = bench.reply_of("a1")
  for _ in 0..3 { expect bench.receive(reply).outcome is none }
}

test "a reply from a stranger, or about another key, request or session, counts for nothing" {
  var bench = Bench("a1")
  _ = bench.write(Record(1, "x"), :one)
  reply = bench.reply_of("a1")
  var stray = copy reply
  match each(0..4) {
    0 => stray.from = "a9"
    1 => stray.key = ['j']
    2 => stray.request.number += 1
    else => stray.request.session += 1
  }

  expect bench.receive(stray).outcome is none
  expect bench.receive(reply).outcome == written(["a1"])
}

test "a replica that answers with an older record hasn't confirmed" {
  var bench = Bench("a1")
  _ = bench.write(Record(2, "x"), :one)
  step = bench.receive(bench.lose("a1").reply(:fingerprint(Record(1, "x").fingerprint)))
  expect step.outcome?.is_success() == false
}

test "each zone needs its own quorum" {
  var bench = Bench("a1 a2 a3 b1 b2 b3")
  _ = bench.write(Record(1, "x"), :each_quorum)
  for name in ["a1", "a2", "a3", "b1"] { expect bench.deliver(name).outcome is none }
  expect bench.deliver("b3").outcome == written(["a1", "a2", "a3", "b1", "b3"])
}

test "a write fails as soon as it can't succeed, and says where it fell short" {
  var bench = Bench("a1 a2 a3 b1")
  _ = bench.write(Record(1, "x"), :local_quorum("a"))
  expect bench.deliver("a1").outcome is none
  expect bench.refuse("a2").outcome is none

  step = bench.refuse("a3")
  expect step.outcome == failed([short(1, of: 2, zone: "a")], ["a1"])
  expect not step.is_finished
}

test "a timeout ends a write, and a late confirmation doesn't give it a second outcome" {
  var bench = Bench("a1 a2 a3")
  request = bench.write(Record(1, "x"), :quorum).request
  _ = bench.deliver("a1")
  step = bench.time_out(request)
  expect step.outcome?.is_success() == false and step.is_finished
  expect bench.deliver("a2").outcome is none and bench.time_out(request).outcome is none
}

test "a write that loses to a newer version says so" {
  var bench = Bench("a1 a2 a3")
  newer = Record(9, "new")
  bench.plant("a2", newer)
  _ = bench.write(Record(1, "x"), :quorum)
  _ = bench.deliver("a2")
  expect bench.deliver("a1").outcome?.verdict == :superseded(newer.fingerprint)
  expect bench.held_by("a2") == newer
}

test "a write that loses to several versions names the newest, whenever it was reported" {
  var bench = Bench("a1 a2 a3")
  for at, version in each([9, 5, 3], [5, 9, 3], [3, 5, 9]) {
    bench.plant("a{at + 1}", Record(version, "new"))
  }

  _ = bench.write(Record(1, "x"), :all)
  for name in ["a1", "a2"] { _ = bench.deliver(name) }
  expect bench.deliver("a3").outcome?.verdict == :superseded(Record(9, "new").fingerprint)
}

test "a superseded write can still be read, by a read that misses the newer record" {
  var bench = holding([5, 0, 0])
  _ = bench.write(version(2), :quorum)
  bench.stays_open("a1")
  outcome = bench.deliver("a2").outcome
  expect outcome?.verdict == :superseded(version(5).fingerprint)
  expect outcome?.confirmed == ["a1", "a2"]
  expect bench.deliver("a3").is_finished

  _ = bench.read(:quorum)
  expect bench.refuse("a1").outcome is none
  bench.stays_open("a2 a3")
  expect bench.deliver("a2").outcome == found(version(2), ["a2", "a3"])
}

test "a newer version that's only shown after the outcome just finishes the write" {
  var bench = holding([5, 0, 0])
  request = bench.write(version(2), :quorum).request
  bench.stays_open("a2")
  expect bench.deliver("a3").outcome == written(["a2", "a3"])
  expect bench.deliver("a1") == Step { request, is_finished: true }
}

test "a level that can't be met starts nothing" {
  var bench = Bench("a1 a2")
  expect bench.write(Record(1, "x"), :at_least(3)) fails :too_few_replicas(_)
  expect bench.coordinator.unfinished().is_empty()
}
