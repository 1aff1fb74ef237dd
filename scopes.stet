// What a request is made on, and what its level means there.
import ./clusters { Cluster, Replica }
import ./levels { Level, accepted_level_is_fair }
import ./moves { Move, Side }

// A handover is a read on a move that needs every joiner too.
pub type Scope = cluster(Cluster) | move(Move) | handover(Move)

// All of its replicas, once each, in the order that messages and outcomes follow.
pub fn Scope.everyone(self) -> Cluster {
  match self {
    :cluster(cluster) => cluster
    :move(move) | :handover(move) => move.everyone
  }
}

pub fn Scope.replicas(self) -> [Replica] {
  match self {
    :cluster(cluster) => cluster.replicas()
    :move(move) | :handover(move) => move.replicas()
  }
}

// Whether the replica at this position is among that side's `members`.
pub fn Scope.is_on(self, side: Side?, at: Int) -> Bool {
  require 0 <= at < @replicas().size
  claim result == @members(side).has(@replicas()[at])

  match self {
    :move(move) | :handover(move) if side is some(named) => move.is_on(named, at)
    else => true
  }
}

// The replicas on one side of a move, or all of a cluster's, which has no sides.
pub spec fn Scope.members(self, side: Side?) -> [Replica] {
  match self {
    :move(move) | :handover(move) if side is some(named) => move.members(named)
    else => @replicas()
  }
}

// The clusters in which a request has to meet its level.
pub spec fn Scope.clusters(self) -> [Cluster] {
  match self {
    :cluster(cluster) => [cluster]
    :move(move) | :handover(move) => [move.old_cluster, move.new_cluster]
  }
}

pub spec fn Scope.accepts(self, level: Level) -> Bool {
  match self {
    :cluster(cluster) => level.suits(cluster)
    :move(move) | :handover(move) => level.suits(move.old_cluster) and level.suits(move.new_cluster)
  }
}

// Whether a request at this level may succeed once these replicas have confirmed it.
pub spec fn Scope.is_met_by(self, level: Level, names: [Text]) -> Bool {
  match self {
    :cluster(cluster) => level.is_met_by(names, cluster)
    :move(move) => is_met_in_both(level, names, move)
    :handover(move) => is_met_in_both(level, names, move)
      and every joiner in move.joiners() { names.has(joiner.name) }
  }
}

// Whether this replica's vote counts toward a request at this level.
pub spec fn Scope.reaches(self, level: Level, replica: Replica) -> Bool {
  level.reaches(replica.zone) or (self is :handover(move) and move.joiners().has(replica))
}

spec fn is_met_in_both(level: Level, names: [Text], move: Move) -> Bool {
  level.is_met_by(names, move.old_cluster) and level.is_met_by(names, move.new_cluster)
}

// A level that's accepted is met once all of the replicas have confirmed, and not before one has.
pub proof fn everyone_is_enough(scope: Scope, level: Level) {
  spec names = scope.replicas().map(replica => replica.name)

  require scope.accepts(level)

  claim scope.is_met_by(level, names) and not scope.is_met_by(level, [])

  prove every replica in scope.replicas() { names.has(replica.name) }
  prove every cluster in scope.clusters() {
    level.is_met_by(names, cluster) and not level.is_met_by([], cluster)
  } by {
    accepted_level_is_fair(level, cluster, names)
    accepted_level_is_fair(level, cluster, [])
  }
}
