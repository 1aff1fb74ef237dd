import ./tests/helpers { cluster_of, move_of, short }

const names = "a1 a2 a3 b1 b2 c1"

fn ballot(level: Level) -> Ballot { Ballot(:cluster(cluster_of(names)), level) }

test "every level is met by just the votes that it describes" {
  votes: List<Bool> = List.filled_by(6, _ => each(false, true))
  a = votes[..3].count(vote => vote)
  b = votes[3..5].count(vote => vote)
  c = Int(votes[5])
  expect ballot(:one).is_met(votes) == (a + b + c >= 1)
  expect ballot(:at_least(3)).is_met(votes) == (a + b + c >= 3)
  expect ballot(:quorum).is_met(votes) == (a + b + c >= 4)
  expect ballot(:all).is_met(votes) == (a + b + c == 6)
  expect ballot(:local_one("b")).is_met(votes) == (b >= 1)
  expect ballot(:local_quorum("a")).is_met(votes) == (a >= 2)
  expect ballot(:each_quorum).is_met(votes) == (a >= 2 and b == 2 and c == 1)
  expect ballot(:per_zone([("a", 1), ("b", 2)])).is_met(votes) == (a >= 1 and b == 2)
}

test "a full zone doesn't make up for a short one" {
  votes: List<Bool> = [true, true, true, false, true, false]
  expect ballot(:each_quorum).voters(votes) == ["a1", "a2", "a3", "b2"]
  expect ballot(:each_quorum).shortfalls([votes])
    == [short(1, of: 2, zone: "b"), short(0, of: 1, zone: "c")]
}

fn Ballot.votes_of(self, voters: Str) -> List<Bool> {
  @replicas().map(replica => voters.words().has(replica.name))
}

fn Ballot.topped_up(self, voters: Str, candidates: Str) -> Text {
  @voters(@top_up(@votes_of(voters), @votes_of(candidates))).join(" ")
}

test "votes are topped up with the first candidates that count toward an unmet need" {
  expect ballot(:quorum).topped_up("", names) == "a1 a2 a3 b1"
  expect ballot(:each_quorum).topped_up("", names) == "a1 a2 b1 b2 c1"
  expect ballot(:quorum).topped_up("a1 c1", "a3 b1 b2") == "a1 a3 b1 c1"
  expect ballot(:local_one("b")).topped_up("a1", "a2 b2 c1") == "a1 b2"
  expect ballot(:per_zone([("a", 1), ("a", 2)])).topped_up("", names) == "a1 a2"
}

test "topping up adds nothing to enough votes, and only what helps to too few" {
  expect ballot(:one).topped_up("b1 c1", names) == "b1 c1"
  expect ballot(:local_quorum("b")).topped_up("", "a1 b2 c1") == "b2"
}

test "on a move, votes are topped up for both clusters" {
  replacing = Ballot(:move(move_of("a3 a1 a2", "a4 a2 a1")), :quorum)
  expect replacing.topped_up("", "a1 a2 a3 a4") == "a3 a1 a2"
  expect replacing.topped_up("a3 a1", "a4") == "a3 a1 a4"
}
