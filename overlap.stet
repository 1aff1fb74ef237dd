// When two levels can't be met without sharing a replica. This file is only here for its proofs.
import ./clusters { Cluster, Replica }
import ./levels { Level, named_in, size_of }

// Whether the two levels need more replicas between them than the cluster has, or than a zone has.
pub spec fn levels_overlap(a: Level, b: Level, replicas: [Replica]) -> Bool {
  fewest(a, replicas) + fewest(b, replicas) > replicas.size or any replica in replicas {
    fewest_in(replica.zone, a, replicas) + fewest_in(replica.zone, b, replicas)
      > size_of(replica.zone, replicas)
  }
}

// The size of the smallest set of replicas that meets the level.
spec fn fewest(level: Level, replicas: [Replica]) -> Int {
  match level {
    :one => 1
    :at_least(count) => count
    :quorum => replicas.size / 2 + 1
    :all => replicas.size
    :local_one(zone) | :local_quorum(zone) => fewest_in(zone, level, replicas)
    :each_quorum | :per_zone(_) => zones_of(replicas).sum(zone => fewest_in(zone, level, replicas))
  }
}

// How many replicas the level asks of this zone in particular.
spec fn fewest_in(zone: Text, level: Level, replicas: [Replica]) -> Int {
  majority = size_of(zone, replicas) / 2 + 1
  match level {
    :one | :at_least(_) | :quorum | :all => 0
    :local_one(local) => Int(local == zone)
    :local_quorum(local) => if local == zone { majority } else { 0 }
    :each_quorum => majority
    :per_zone(counts) => most_wanted(zone, counts)
  }
}

// A zone may be listed more than once.
spec fn most_wanted(zone: Text, counts: [(Text, Int)]) -> Int {
  claim result >= 0 and every wanted in counts { wanted.0 != zone or wanted.1 <= result }
  claim result == 0 or any wanted in counts { wanted.0 == zone and wanted.1 == result }

  last = counts.last() else return 0
  max(most_wanted(zone, counts[..counts.size - 1]), if last.0 == zone { last.1 } else { 0 })
}

spec fn zones_of(replicas: [Replica]) -> [Text] {
  claim every replica in replicas { result.has(replica.zone) }
  claim every zone in result {
    any replica in replicas { replica.zone == zone }
  }

  claim result.all_distinct(zone => zone)

  last = replicas.last() else return []
  zones = zones_of(replicas[..replicas.size - 1])
  if zones.has(last.zone) { zones } else { zones + [last.zone] }
}

// Any two sets of replicas that meet overlapping levels have one in common.
pub proof fn voters_overlap(
  a: Level,
  a_names: [Text],
  b: Level,
  b_names: [Text],
  cluster: Cluster,
) {
  require a.is_met_by(a_names, cluster) and b.is_met_by(b_names, cluster)
  require levels_overlap(a, b, cluster.replicas())
  claim any name in a_names { b_names.has(name) }

  replicas = cluster.replicas()
  needs_its_fewest(a, a_names, cluster)
  needs_its_fewest(b, b_names, cluster)

  // Either they're too many for the cluster, or they're too many for a zone.
  counts_overlap(
    replicas,
    replica => a_names.has(replica.name),
    replica => b_names.has(replica.name),
  )
  prove every replica in replicas {
    if named_in(replica.zone, a_names, replicas) + named_in(replica.zone, b_names, replicas)
        > size_of(replica.zone, replicas) {
      any name in a_names { b_names.has(name) }
    }
  }
}

// The pairs that PROOFS.md names, which overlap in any cluster that accepts them.
pub proof fn usual_levels_overlap(a: Level, b: Level, cluster: Cluster) {
  require a.suits(cluster) and b.suits(cluster)
  require match (a, b) {
    (:all, _) => true
    (:quorum | :each_quorum, :quorum | :each_quorum) => true
    (:each_quorum, :local_quorum(_)) => true
    (:local_quorum(first), :local_quorum(second)) => first == second
    (:at_least(first), :at_least(second)) => first + second > cluster.replicas().size
    else => false
  }

  claim levels_overlap(a, b, cluster.replicas()) and levels_overlap(b, a, cluster.replicas())

  replicas = cluster.replicas()
  zones = zones_of(replicas)
  zones_add_up(zones, replicas, replica => true)
  prove 2 * fewest(:each_quorum, replicas) > replicas.size by { majorities_add_up(zones, replicas) }
  needs_somebody(b, cluster)
}

proof fn needs_somebody(level: Level, cluster: Cluster) {
  require level.suits(cluster)
  claim fewest(level, cluster.replicas()) >= 1

  replicas = cluster.replicas()
  zone = if level is :per_zone(counts) { counts[0].0 } else { replicas[0].zone }
  prove any replica in replicas { replica.zone == zone }
}

proof fn majorities_add_up(zones: [Text], replicas: [Replica]) {
  claim 2 * zones.sum(zone => fewest_in(zone, :each_quorum, replicas))
    >= zones.sum(zone => size_of(zone, replicas)) + zones.size
}

// The order in which a cluster lists its replicas doesn't change what meets a level.
pub proof fn order_is_ignored(level: Level, names: [Text], a: Cluster, b: Cluster) {
  require is_permutation(a.replicas(), b.replicas()) and level.is_met_by(names, a)
  claim level.is_met_by(names, b)
}

proof fn needs_its_fewest(level: Level, names: [Text], cluster: Cluster) {
  require level.is_met_by(names, cluster)

  spec replicas = cluster.replicas()
  claim every replica in replicas {
    named_in(replica.zone, names, replicas) >= fewest_in(replica.zone, level, replicas)
  }

  claim replicas.count(replica => names.has(replica.name)) >= fewest(level, replicas)

  zones = zones_of(replicas)
  prove every replica in replicas {
    named_in(replica.zone, names, replicas) >= fewest_in(replica.zone, level, replicas)
  }

  zones_add_up(zones, replicas, replica => names.has(replica.name))
  sum_le(zones, zone => fewest_in(zone, level, replicas), zone => named_in(zone, names, replicas))
}

proof fn zones_add_up(zones: [Text], replicas: [Replica], is_counted: fn(Replica) -> Bool) {
  require zones.all_distinct(zone => zone)

  claim zones.sum(zone => replicas.count(replica => replica.zone == zone and is_counted(replica)))
    == replicas.count(replica => zones.has(replica.zone) and is_counted(replica))

  if zones.size > 0 { zones_add_up(zones[..zones.size - 1], replicas, is_counted) }
}
