// Counts confirmations against a level. A request has a vote for each of its replicas, in their
// order, so no replica can be counted twice.
import ./clusters { Cluster, Replica }
import ./levels { Level, LevelError, Need }
import ./moves { Move, Side }
import ./scopes { Scope }

// A need that can't be met, and how many of its replicas had confirmed or still could have. On a
// move, `side` says whose need it is.
pub data Shortfall { need: Need, available: Int, side: Side? = none }

// A need, and on a move the side whose replicas count toward it.
data Quota { need: Need, side: Side? }

pub type Ballot {
  pub readonly scope: Scope,
  pub readonly cluster: Cluster,
  pub readonly level: ProofOnly<Level>,
  quotas: List<Quota>,
}
  claim @cluster == @scope.everyone()
  claim every names: List<Text> {
    @is_met_by(names) == every quota in @quotas { quota.is_met_by(names, @scope) }
  }
  claim any replica in @cluster.replicas() { @reaches(replica) }
  claim every replica in @cluster.replicas() {
    @reaches(replica) == any quota in @quotas { quota.covers(replica, @scope) }
  }

pub fn Ballot.new(take scope: Scope, level: Level) -> Ballot fails LevelError {
  claim succeeds == (old scope).accepts(level)
  claim if succeeds { result.scope == old scope and result.level == level }

  quotas = match scope {
    :cluster(cluster) => quotas_in(cluster, none, level)
    :move(move) => quotas_in_both(move, level)
    :handover(move) => quotas_in_both(move, level) + quotas_of_joiners(move)
  }

  Ballot { cluster: scope.everyone(), scope, level: proof_only(level), quotas }
}

fn quotas_in(cluster: Cluster, side: Side?, level: Level) -> List<Quota> {
  level.needs(cluster).map(need => Quota { need, side })
}

fn quotas_in_both(move: Move, level: Level) -> List<Quota> {
  quotas_in(move.old_cluster, :old_cluster, level)
    + quotas_in(move.new_cluster, :new_cluster, level)
}

fn quotas_of_joiners(move: Move) -> List<Quota> {
  count = move.joiners().size
  if count == 0 { [] } else { [Quota { need: Need { zone: none, count }, side: :joiners }] }
}

pub fn Ballot.replicas(self) -> [Replica] { @cluster.replicas() }

// Whether the vote of the replica at this position could help to meet the level.
pub fn Ballot.involves(self, at: Int) -> Bool {
  require 0 <= at < @replicas().size
  claim result == @reaches(@replicas()[at])

  @quotas.any(quota => @counts_toward(quota, at))
}

pub fn Ballot.is_met(self, votes: [Bool]) -> Bool {
  require votes.size == @replicas().size
  claim result == @is_met_by(@voters(votes))
  claim if not result { @needs_more_than(votes) }

  @quotas.all(quota => @count(quota, votes) >= quota.need.count)
}

pub fn Ballot.shortfalls(self, votes: [Bool]) -> List<Shortfall> {
  require votes.size == @replicas().size

  @quotas
    .map(quota => Shortfall { need: quota.need, available: @count(quota, votes), side: quota.side })
    .filter(shortfall => shortfall.available < shortfall.need.count)
}

// The names of the replicas whose votes are true.
pub fn Ballot.voters(self, votes: [Bool]) -> List<Text> {
  require votes.size == @replicas().size
  claim every at, replica in @replicas() { result.has(replica.name) == votes[at] }
  claim every name in result {
    any replica in @replicas() { replica.name == name }
  }

  claim every j in 0..result.size {
    every i in 0..j { result[i] != result[j] }
  }

  var names = List<Text>()
  for at, replica in @replicas() {
    if votes[at] { names.push(replica.name) }
  }

  names
}

fn Ballot.count(self, quota: Quota, votes: [Bool]) -> Int {
  require votes.size == @replicas().size
  spec names = @voters(votes)
  claim result == quota.count_among(names, @scope)

  var count = 0
  for at, vote in votes {
    if vote and @counts_toward(quota, at) { count += 1 }
  }

  count
}

fn Ballot.counts_toward(self, quota: Quota, at: Int) -> Bool {
  require 0 <= at < @replicas().size
  claim result == quota.covers(@replicas()[at], @scope)

  quota.need.covers(@replicas()[at]) and @scope.is_on(quota.side, at)
}

spec fn Quota.covers(self, replica: Replica, scope: Scope) -> Bool {
  @need.covers(replica) and scope.members(@side).has(replica)
}

spec fn Quota.count_among(self, names: [Text], scope: Scope) -> Int {
  scope.members(@side).count(replica => @need.covers(replica) and names.has(replica.name))
}

spec fn Quota.is_met_by(self, names: [Text], scope: Scope) -> Bool {
  @count_among(names, scope) >= @need.count
}

pub spec fn Ballot.is_met_by(self, names: [Text]) -> Bool {
  opaque
  @scope.is_met_by(@level, names)
}

pub spec fn Ballot.reaches(self, replica: Replica) -> Bool {
  opaque
  @scope.reaches(@level, replica)
}

// Whether each set of replicas that would meet the level includes one whose vote counts, and is
// false.
pub spec fn Ballot.needs_more_than(self, votes: [Bool]) -> Bool {
  every names: List<Text> {
    if @is_met_by(names) {
      any at, replica in @replicas() {
        names.has(replica.name) and @reaches(replica) and votes.get(at) == false
      }
    }
  }
}
