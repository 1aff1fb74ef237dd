import quorum { Record, Step }
import ./helpers { Bench, asks, failed, found, holding, short, version }

test "replicas that agree cost one record, and a fingerprint from each of the others" {
  var bench = holding([1, 1, 1])
  expect asks(bench.read(:quorum))
    == [("a1", :send_record), ("a2", :send_fingerprint), ("a3", :send_fingerprint)]
  expect bench.deliver("a3").outcome is none
  expect bench.deliver("a1").outcome == found(version(1), ["a1", "a3"])
  expect bench.deliver("a2").is_finished and bench.in_flight.is_empty()
}

test "a key that was never written needs no record" {
  var bench = holding([0, 0, 0])
  _ = bench.read(:quorum)
  _ = bench.deliver("a2")
  expect bench.deliver("a3").outcome == found(none, ["a2", "a3"])
}

test "a newer record is fetched, and only returned once a quorum holds it" {
  var bench = holding([1, 2, 1])
  _ = bench.read(:quorum)
  _ = bench.deliver("a1")
  mismatch = bench.deliver("a2")
  expect asks(mismatch) == [("a2", :send_record)] and mismatch.outcome is none

  fetched = bench.deliver("a2")
  expect asks(fetched) == [("a1", :store(version(2)))] and fetched.outcome is none
  expect bench.deliver("a1").outcome == found(version(2), ["a1", "a2"])
}

test "only the newest of several mismatches is fetched" {
  var bench = holding([1, 2, 3])
  _ = bench.read(:all)
  for name in ["a2", "a3"] { expect bench.deliver(name).messages.is_empty() }
  expect asks(bench.deliver("a1")) == [("a3", :send_record)]
  expect asks(bench.deliver("a3")) == [("a1", :store(version(3))), ("a2", :store(version(3)))]
}

test "a read fails if its repair isn't confirmed" {
  var bench = holding([2, 1, 1])
  request = bench.read(:quorum).request
  for name in ["a1", "a2", "a3"] { expect bench.deliver(name).outcome is none }
  step = bench.time_out(request)
  expect step.outcome == failed([short(1, of: 2)], ["a1"])
  expect step.is_finished
}

test "a repeated fingerprint isn't taken for a confirmed repair" {
  var bench = holding([2, 1, 1])
  _ = bench.read(:quorum)
  _ = bench.deliver("a1")
  stale = bench.reply_of("a2")
  expect asks(bench.receive(stale)) == [("a2", :store(version(2)))]
  again = bench.receive(stale)
  expect again.outcome is none and again.messages.is_empty()
}

test "a failure of a repeated message counts against a repair, and can fail the read" {
  var bench = holding([2, 1, 0])
  start = bench.read(:quorum)
  expect bench.refuse("a3").outcome is none
  bench.stays_open("a1")
  expect asks(bench.deliver("a2")) == [("a2", :store(version(2)))]

  step = bench.receive(start.messages[1].reply(:failed))
  expect step.outcome == failed([short(1, of: 2)], ["a1"]) and step.is_finished
  expect bench.deliver("a2").outcome is none
}

test "a stale replica that answers after the outcome is still repaired" {
  var bench = holding([2, 2, each(0, 1)])
  _ = bench.read(:quorum)
  _ = bench.deliver("a1")
  expect bench.deliver("a2").outcome == found(version(2), ["a1", "a2"])
  expect not bench.deliver("a3").is_finished
  last = bench.deliver("a3")
  expect last.is_finished and last.outcome is none and bench.held_by("a3") == version(2)
}

test "a write that overtakes a repair is left alone, and doesn't hold up the read" {
  var bench = holding([2, 1, 1])
  _ = bench.read(:quorum)
  for name in ["a1", "a2"] { _ = bench.deliver(name) }
  bench.plant("a2", version(3))
  expect bench.deliver("a2").outcome == found(version(2), ["a1", "a2"])
  expect bench.held_by("a2") == version(3)
}

test "a deletion is repaired like a value, and the old value doesn't come back" {
  var bench = holding([1, 1, 1])
  bench.plant("a2", Record.deletion(2))
  _ = bench.read(:quorum)
  for name in ["a1", "a2", "a2"] { _ = bench.deliver(name) }
  expect bench.deliver("a1").outcome == found(Record.deletion(2), ["a1", "a2"])
}

test "different values with one version are repaired to the same one" {
  var bench = Bench("a1 a2")
  (first, second) = each(("a1", "a2"), ("a2", "a1"))
  bench.plant(first, Record(1, "abc"))
  bench.plant(second, Record(1, ""))
  _ = bench.read(:all)
  while bench.in_flight.first()?.to is some(name) { _ = bench.deliver(name) }

  // The SHA-256 of "" begins with e3, and that of "abc" with ba.
  expect bench.held_by("a1") == Record(1, "") and bench.held_by("a2") == Record(1, "")
}

test "if the first replica fails or is silent, another is asked for the record" {
  var bench = holding([1, 1, 1])
  request = bench.read(:quorum).request
  for name in ["a2", "a3"] { _ = bench.deliver(name) }
  step = if each(true, false) { bench.refuse("a1") } else { bench.time_out(request) }
  expect asks(step) == [("a2", :send_record)] and step.outcome is none
  expect bench.deliver("a2").outcome == found(version(1), ["a2", "a3"])
}

test "if the only holder of a newer version drops out, the other two are still a quorum" {
  var bench = holding([1, 2, 1])
  request = bench.read(:quorum).request
  for name in ["a1", "a2", "a3"] { expect bench.deliver(name).outcome is none }
  expect bench.time_out(request).outcome == found(version(1), ["a1", "a3"])
}

test "a holder of a newer version that drops out doesn't vouch for an older one" {
  var bench = holding([1, 2, 2])
  request = bench.read(:quorum).request
  for name in ["a1", "a2"] { _ = bench.deliver(name) }
  expect bench.time_out(request).outcome?.is_success() == false
}

test "a read doesn't fail while a replica that dropped out can still vouch for the record" {
  var bench = holding([1, 1, 1])
  request = bench.read(:quorum).request
  for name in ["a2", "a3"] { _ = bench.deliver(name) }
  expect asks(bench.refuse("a1")) == [("a2", :send_record)]
  step = if each(true, false) { bench.refuse("a2") } else { bench.time_out(request) }
  expect asks(step) == [("a3", :send_record)] and step.outcome is none
  expect bench.deliver("a3").outcome == found(version(1), ["a2", "a3"])
}

// Reads at :all. The read gets a1's record and a2's fingerprint, but a2 fails to send its record.
fn Bench.read_until_a2_fails(edit self) {
  _ = @read(:all)
  for name in ["a1", "a2"] { expect @deliver(name).outcome is none }
  expect @refuse("a2").outcome is none
}

test "a read fails without waiting for a record that can't help, but still fetches and repairs" {
  var bench = holding([1, 2, 3])
  bench.read_until_a2_fails()
  step = bench.deliver("a3")
  expect step.outcome == failed([short(2, of: 3)], ["a1"])
  expect asks(step) == [("a3", :send_record)]
  expect asks(bench.deliver("a3")) == [("a1", :store(version(3)))]
  expect bench.deliver("a1") == Step { request: step.request, is_finished: true }
}

test "a read waits for the record that a lost replica vouched for" {
  var bench = holding([1, 2, 2])
  bench.read_until_a2_fails()
  expect asks(bench.deliver("a3")) == [("a3", :send_record)]
  expect asks(bench.deliver("a3")) == [("a1", :store(version(2)))]
  expect bench.deliver("a1").outcome == found(version(2), ["a1", "a2", "a3"])
}

test "a replica is only expected to send a record that it hadn't moved past when it was asked" {
  var bench = holding([1, 2, 2])
  repeat = bench.read(:all).messages[2]
  for name in ["a1", "a2", "a3"] { _ = bench.deliver(name) }
  moved_on = repeat.reply(:fingerprint(version(3).fingerprint))
  if each(true, false) {
    expect bench.receive(moved_on).outcome is none
    expect bench.refuse("a2").outcome == failed([short(2, of: 3)], ["a1"])
  } else {
    expect bench.refuse("a2").outcome is none
    overtaken = bench.reply_of("a3")
    for reply in [moved_on, overtaken] { expect bench.receive(reply).outcome is none }
    expect bench.deliver("a1").outcome == found(version(2), ["a1", "a2", "a3"])
  }
}

// a3's fingerprint already shows that it and a2 can't confirm one record.
test "a read doesn't wait for a silent replica once two others can't agree" {
  var bench = holding([1, 2, 3, 0])
  bench.read_until_a2_fails()
  step = bench.deliver("a3")
  expect step.outcome == failed([short(3, of: 4)], ["a1"])
  expect asks(step) == [("a3", :send_record)]
  expect bench.refuse("a3") == Step { request: step.request }
}

test "a replica that has lost the record that it reported isn't asked again" {
  var bench = holding([1, 2, 1])
  _ = bench.read(:quorum)
  for name in ["a1", "a2", "a3"] { _ = bench.deliver(name) }
  step = bench.receive(bench.lose("a2").reply(:record(none)))
  expect step.outcome == found(version(1), ["a1", "a3"]) and step.is_finished
}

test "a local read stays in its zone" {
  var bench = Bench("a1 b1 b2 c1")
  expect asks(bench.read(:local_quorum("b"))) == [("b1", :send_record), ("b2", :send_fingerprint)]
  _ = bench.deliver("b1")
  step = bench.deliver("b2")
  expect step.outcome == found(none, ["b1", "b2"]) and step.is_finished
}

test "a read of each zone waits for the repair in each zone" {
  var bench = Bench("a1 a2 a3 b1")
  bench.plant("a1 a2 a3", version(1))
  _ = bench.read(:each_quorum)
  for name in ["a1", "a2", "a3", "b1"] { expect bench.deliver(name).outcome is none }
  expect bench.deliver("b1").outcome == found(version(1), ["a1", "a2", "a3", "b1"])
}

test "a failure names only the zone that caused it, even if no record had arrived" {
  var bench = Bench("a1 a2 a3 b1 b2")
  bench.plant("a1 a2 a3 b1 b2", version(1))
  request = bench.read(:each_quorum).request
  for name in ["a2", "a3", "b1"] { _ = bench.deliver(name) }
  expect bench.time_out(request).outcome?.verdict == :failed([short(1, of: 2, zone: "b")])
}

test "a hint is neither returned by a read nor counted by it" {
  var bench = holding([0, 0, 0])
  _ = bench.time_out(bench.write(version(1), :one).request)
  bench.in_flight.clear()
  _ = bench.read(:quorum)
  expect bench.deliver("a1").outcome is none
  expect bench.deliver("a2").outcome == found(none, ["a1", "a2"])
}
