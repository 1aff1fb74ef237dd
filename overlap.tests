import ./ballots { Ballot }
import ./tests/helpers { cluster_of }

// Tries every way of splitting the replicas between the two levels.
fn can_miss_each_other(a: Level, b: Level, cluster: Cluster) -> Bool {
  require cluster.replicas().size <= 8  // There are 2^size splits.
  tested claim if succeeds { result == not levels_overlap(a, b, cluster.replicas()) }

  (first, second) = (Ballot(:cluster(cluster), a), Ballot(:cluster(cluster), b))
  size = cluster.replicas().size
  for split in 0..1 << size {
    votes = List.filled_by(size, at => ((split >> at) & 1) == 1)
    if first.is_met(votes) and second.is_met(votes.map(vote => not vote)) { return true }
  }

  false
}

// Every level that a cluster of up to three zones accepts, and one that names a zone twice.
fn levels_for(cluster: Cluster) -> List<Level> {
  var levels: List<Level> = [:one, :quorum, :all, :each_quorum, :per_zone([("a", 2), ("a", 1)])]
  for count in 1..=cluster.replicas().size { levels.push(:at_least(count)) }
  for zone in ["a", "b", "c"] { levels.extend([:local_one(zone), :local_quorum(zone)]) }
  for a in 0..=3 {
    for b in 0..=2 {
      for c in 0..=1 {
        counts: List<(Text, Int)> = [("a", a), ("b", b), ("c", c)]
        levels.push(:per_zone(counts.filter(wanted => wanted.1 > 0)))
      }
    }
  }

  levels.filter(level => is_accepted(level, cluster))
}

fn is_accepted(level: Level, cluster: Cluster) -> Bool {
  _ = level.needs(cluster) catch _ { return false }
  true
}

test "levels_overlap leaves out no pair that overlaps, in a small cluster" {
  cluster = cluster_of(each("a1", "a1 a2", "a1 b1 a2", "a1 b1 a2 b2", "a1 a2 a3 b1 b2 c1"))
  levels = levels_for(cluster)
  for a in levels {
    for b in levels {
      // Each call also checks the claim above.
      expect can_miss_each_other(a, b, cluster) == can_miss_each_other(b, a, cluster)
    }
  }
}

test "a quorum can miss a zone's quorum, unless the zone is most of the cluster" {
  expect can_miss_each_other(:quorum, :local_quorum("a"), cluster_of("a1 a2 a3 b1 b2"))
  expect not can_miss_each_other(:quorum, :local_quorum("a"), cluster_of("a1 a2 a3 b1"))
}
