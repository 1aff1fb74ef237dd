import ./tests/helpers { move_of }

fn names_of(replicas: [Replica]) -> Text { replicas.map(replica => replica.name).join(" ") }

test "a move's order is the old cluster's, and then the joiners as the new one lists them" {
  move = move_of("a2 b1 a1", "c1 a1 a3 a2")
  expect names_of(move.replicas()) == "a2 b1 a1 c1 a3"
  expect names_of(move.joiners()) == "c1 a3"
}

test "the clusters may share all of their replicas, or none" {
  expect names_of(move_of("a1 a2", "a2 a1").replicas()) == "a1 a2"
  expect move_of("a1 a2", each("a2 a1", "a2")).joiners().is_empty()
  expect names_of(move_of("a1 a2", "b1 a3").joiners()) == "b1 a3"
}

test "a replica that's in both clusters is on both sides" {
  move = move_of("a1 a2", "a3 a2")
  expect List.filled_by(3, at => move.is_on(:old_cluster, at)) == [true, true, false]
  expect List.filled_by(3, at => move.is_on(:new_cluster, at)) == [false, true, true]
  expect List.filled_by(3, at => move.is_on(:joiners, at)) == [false, false, true]
}

test "a move is refused if a name has different zones in the two" {
  shared = Replica { name: "b", zone: "x" }
  before = Cluster([shared, Replica { name: "a", zone: "x" }])
  after = Cluster([Replica { name: "a", zone: "y" }, shared])
  expect Move(before, after) fails :changed_zone("a")
  expect "{MoveError.changed_zone("a")}" == "replica a has different zones in the two clusters"
}
