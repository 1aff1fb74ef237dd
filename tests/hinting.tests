import quorum { Coordinator, Hint, MemoryReplica, Message, Record }
import random
import ./helpers { Bench, asks, found, version, written }

fn Bench.hint_for(self, name: Str) -> Record? { @coordinator.hints.get(name, "k") }

fn hint_of(key: [u8]) -> Hint { Hint { to: "a1", key: copy key, record: Record(1, "x") } }

fn Bench.miss(edit self, record: Record) {
  _ = @write(record, :one)
  _ = @refuse("a1")
}

test "a replica that fails or is silent gets a hint, even after the write has succeeded" {
  var bench = Bench("a1 a2 b1")
  record = Record(1, "x")
  request = bench.write(record, :one).request
  expect bench.deliver("a1").outcome?.verdict == :written
  expect bench.refuse("a2").hints == [Hint { to: "a2", key: ['k'], record }]
  expect bench.time_out(request).hints == [Hint { to: "b1", key: ['k'], record }]
  expect bench.coordinator.hints.replicas() == ["a2", "b1"]
}

test "hints don't count toward the level" {
  var bench = Bench("a1 a2 a3")
  request = bench.write(Record(1, "x"), :quorum).request
  _ = bench.deliver("a1")
  outcome = bench.time_out(request).outcome
  expect outcome?.is_success() == false and outcome?.confirmed == ["a1"]
  expect bench.coordinator.hints.all().size == 2
}

test "a hint stays until its replica confirms it" {
  var bench = Bench("a1")
  bench.miss(Record(1, "x"))
  for _ in 0..3 { bench.send_hints("a1") }
  _ = bench.lose("a1")
  _ = bench.refuse("a1")
  expect bench.hint_for("a1") == Record(1, "x")

  _ = bench.deliver("a1")
  expect bench.held_by("a1") == Record(1, "x")
  expect bench.coordinator.hints.replicas().is_empty()
}

test "a confirmation that comes after the timeout clears the hint" {
  var bench = Bench("a1")
  _ = bench.time_out(bench.write(Record(1, "x"), :one).request)
  _ = bench.deliver("a1")
  expect bench.hint_for("a1") is none
}

test "a confirmed repair clears the hint, and even a negative version is newer than nothing" {
  var bench = Bench("a1 a2 a3")
  record = version(-4)
  _ = bench.write(record, :quorum)
  bench.stays_open("a1")
  expect bench.deliver("a2").outcome == written(["a1", "a2"])
  expect bench.refuse("a3").hints == [Hint { to: "a3", key: ['k'], record }]

  _ = bench.read(:quorum)
  bench.stays_open("a1")
  expect bench.deliver("a2").outcome == found(record, ["a1", "a2"])
  expect asks(bench.deliver("a3")) == [("a3", :store(record))]
  expect bench.hint_for("a3") == record

  _ = bench.deliver("a3")
  expect bench.hint_for("a3") is none and bench.coordinator.deliver_hints("a3", 100).is_empty()
}

test "a failure that comes after a confirmation leaves no hint" {
  var bench = Bench("a1 a2")
  start = bench.write(Record(1, "x"), :all)
  _ = bench.deliver("a1")
  _ = bench.receive(start.messages[0].reply(:failed))
  expect bench.deliver("a2").outcome?.verdict == :written and bench.hint_for("a1") is none
}

test "only the newest missed write of a key is kept" {
  var bench = Bench("a1")
  for record in [Record(1, "x"), Record.deletion(3), Record(2, "y")] { bench.miss(record) }
  expect bench.coordinator.hints.all().map(hint => hint.record) == [Record.deletion(3)]
}

test "confirming an older hint doesn't clear the one that replaced it" {
  var bench = Bench("a1")
  bench.miss(Record(1, "x"))
  bench.send_hints("a1")
  confirmation = bench.reply_of("a1")
  bench.miss(Record(2, "y"))
  _ = bench.receive(confirmation)
  expect bench.hint_for("a1") == Record(2, "y")
}

test "a hint for a replica that has moved on changes nothing, and is cleared" {
  var bench = Bench("a1")
  bench.miss(Record(1, "x"))
  bench.plant("a1", Record(2, "y"))
  bench.send_hints("a1")
  _ = bench.deliver("a1")
  expect bench.held_by("a1") == Record(2, "y") and bench.hint_for("a1") is none
}

test "dropping one replica's hints leaves the others" {
  var bench = Bench("a1 a2")
  _ = bench.time_out(bench.write(Record(1, "x"), :one).request)
  bench.coordinator.hints.drop("a1")
  expect bench.coordinator.hints.count("a1") == 0 and bench.coordinator.hints.count("a2") == 1
  expect bench.coordinator.deliver_hints("a1", 10).is_empty()
}

test "a hint is delivered even if new ones, which are refused, come as fast as the deliveries" {
  var coordinator = Coordinator(1), replica = MemoryReplica()
  for key in ["first", "refused", "last"] { coordinator.hints.add(hint_of(key)) }

  for round in 0..100 {
    for message in coordinator.deliver_hints("a1", limit: 1) {
      is_refused = message.key.starts_with("refused")
      _ = coordinator.receive(
        if is_refused { message.reply(:failed) } else { replica.handle(message) }
      )
    }

    coordinator.hints.add(hint_of("refused {round}"))
  }

  expect replica.get("first") is not none and replica.get("last") is not none
}

type BatchSize = Int where 1 <= it <= 5

test "hints that are always refused don't hold up the rest" (
  refused: [Bool; 12],
  limit: BatchSize,
) {
  var coordinator = Coordinator(1), replica = MemoryReplica()
  for key in 0..12 {
    coordinator.hints.add(Hint { to: "a1", key: [u8(key)], record: Record(1, "x") })
  }

  for _ in 0..12 * 12 {
    batch = coordinator.deliver_hints("a1", limit)
    expect Set.of(batch.map(message => message.key)).size == batch.size
    expect batch.size == min(limit, coordinator.hints.count("a1"))
    for message in batch {
      reply = if refused[message.key[0]] { message.reply(:failed) } else { replica.handle(message) }
      _ = coordinator.receive(reply)
    }
  }

  for key in 0..12 {
    expect (coordinator.hints.get("a1", [u8(key)]) is not none) == refused[key]
    expect (replica.get([u8(key)]) is none) == refused[key]
  }
}

// How long a hint has waited since it was added or last sent. It may have to wait out one round of
// the hints that there were then, and one more of those that there were by the end of that.
data Wait { first_round: Int, second_round: Int = 0, passed_over: Int = 0 }

fn Wait.pass_over(edit self, count: Int) {
  if @passed_over <= @first_round { @second_round = max(@second_round, count) }
  @passed_over += 1
  expect @passed_over < @first_round + @second_round
}

type Arrivals = Int where 0 <= it <= 8

test "every hint gets its turn, however the others come, go or are refused" (
  seed: Int,
  limit: BatchSize,
  arrivals: Arrivals,
) {
  var rng = random.new(seed), coordinator = Coordinator(1), replica = MemoryReplica()
  var waits = Map<List<u8>, Wait>(), in_flight = List<Message>()
  refusal_rate = rng.float()
  for _ in 0..40 {
    for _ in 0..rng.below(arrivals + 1) {
      hint = hint_of([u8(rng.below(256))])
      coordinator.hints.add(hint)
      _ = waits.get_or_insert(hint.key, Wait { first_round: coordinator.hints.count("a1") })
    }

    for message in coordinator.deliver_hints("a1", limit) {
      count = coordinator.hints.count("a1")
      waits[message.key] = Wait { first_round: count }
      for key in waits.keys() {
        if key != message.key { waits[key].pass_over(count) }
      }

      in_flight.push(message)
    }

    // Replies come late and in any order, so hints are cleared from all over the backlog.
    while not in_flight.is_empty() and rng.chance(0.8) {
      message = in_flight.swap_remove(rng.below(in_flight.size))
      if rng.chance(refusal_rate) {
        _ = coordinator.receive(message.reply(:failed))
      } else {
        _ = coordinator.receive(replica.handle(message))
        waits.swap_remove(message.key)
      }
    }
  }
}
