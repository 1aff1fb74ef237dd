import ./tests/helpers { cluster_of }

fn needs_of(level: Level) -> List<(Text, Int)> {
  needs = level.needs(cluster_of("a1 b1 a2 a3 b2 c1"))
  needs.map(need => (need.zone else "anywhere", need.count))
}

expect needs_of(:one) == [("anywhere", 1)]
expect needs_of(:at_least(2)) == [("anywhere", 2)]
expect needs_of(:quorum) == [("anywhere", 4)]
expect needs_of(:all) == [("anywhere", 6)]
expect needs_of(:local_one("b")) == [("b", 1)]
expect needs_of(:local_quorum("a")) == [("a", 2)]
expect needs_of(:each_quorum) == [("a", 2), ("b", 2), ("c", 1)]
expect needs_of(:per_zone([("a", 3), ("c", 1)])) == [("a", 3), ("c", 1)]

test "a level that nobody has to confirm is refused" {
  level: Level = each(:at_least(0), :at_least(-1), :per_zone([]), :per_zone([("a", 1), ("b", 0)]))
  expect needs_of(level) fails LevelError.needs_nobody
}

test "a level that the cluster could never meet is refused" {
  expect needs_of(:at_least(7)) fails :too_few_replicas(Need { zone: none, count: 7 })
  expect needs_of(:per_zone([("b", 3)])) fails :too_few_replicas(Need { zone: "b", count: 3 })
  expect needs_of(each(:local_one("z"), :local_quorum("z"))) fails :too_few_replicas(Need {
    zone: "z",
    count: 1,
  })
}

expect "{LevelError.too_few_replicas(Need { zone: "b", count: 3 })}"
  == "the level needs 3 replicas, but zone b has fewer"

expect "{LevelError.too_few_replicas(Need { zone: none, count: 1 })}"
  == "the level needs 1 replica, but the cluster has fewer"
