import ./tests/helpers { cluster_of }

const names = "a1 a2 a3 b1 b2 c1"

fn ballot(level: Level) -> Ballot { Ballot(:cluster(cluster_of(names)), level) }

test "every level is met by just the votes that it describes" {
  votes: List<Bool> = List.filled_by(6, _ => each(false, true))
  a = votes[..3].count(vote => vote)
  b = votes[3..5].count(vote => vote)
  c = Int(votes[5])
  expect ballot(:one).is_met(votes) == (a + b + c >= 1)
  expect ballot(:at_least(3)).is_met(votes) == (a + b + c >= 3)
  expect ballot(:quorum).is_met(votes) == (a + b + c >= 4)
  expect ballot(:all).is_met(votes) == (a + b + c == 6)
  expect ballot(:local_one("b")).is_met(votes) == (b >= 1)
  expect ballot(:local_quorum("a")).is_met(votes) == (a >= 2)
  expect ballot(:each_quorum).is_met(votes) == (a >= 2 and b == 2 and c == 1)
  expect ballot(:per_zone([("a", 1), ("b", 2)])).is_met(votes) == (a >= 1 and b == 2)
}

test "a full zone doesn't make up for a short one" {
  votes = [true, true, true, false, true, false]
  expect ballot(:each_quorum).voters(votes) == ["a1", "a2", "a3", "b2"]
  expect ballot(:each_quorum).shortfalls(votes) == [
    Shortfall { need: Need { zone: "b", count: 2 }, available: 1 },
    Shortfall { need: Need { zone: "c", count: 1 }, available: 0 },
  ]
}
