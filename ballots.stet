// Counts confirmations against a level. A request has a vote for each of its replicas, in their
// order, so no replica can be counted twice.
import ./clusters { Cluster, Replica }
import ./levels { Level, LevelError, Need }
import ./moves { Move, Side }
import ./scopes { Scope }

// A need that can't be met, and how many of its replicas had confirmed or still could have. On a
// move, `side` says whose need it is.
pub data Shortfall { need: Need, available: Int, side: Side? = none }

// What a level needs of one side of a move, and whether each vote counts toward that.
data Quota { need: Need, side: Side, counted: List<Bool> }

pub type Ballot {
  pub readonly cluster: Cluster,
  pub readonly scope: ProofOnly<Scope>,
  pub readonly level: ProofOnly<Level>,
  // A cluster has needs and a move has quotas, so that a cluster doesn't pay for telling sides
  // apart.
  needs: List<Need>,
  quotas: List<Quota>,
}
  claim @cluster == @scope.everyone()
  claim every quota in @quotas { quota.counted.size == @cluster.replicas().size }
  claim every names: List<Text> {
    @is_met_by(names)
      == ((every need in @needs { need.is_met_by(names, @cluster) })
        and every quota in @quotas { quota.is_met_by(names, @cluster) })
  }
  claim any replica in @cluster.replicas() { @reaches(replica) }
  claim every at, replica in @cluster.replicas() {
    @reaches(replica)
      == ((any need in @needs { need.covers(replica) })
        or any quota in @quotas { quota.counted[at] })
  }

pub fn Ballot.new(scope: Scope, level: Level) -> Ballot fails LevelError {
  claim succeeds == scope.accepts(level)
  claim if succeeds { result.scope == scope and result.level == level }

  var needs = List<Need>(), quotas = List<Quota>()
  match scope {
    :cluster(cluster) => needs = level.needs(cluster)
    :move(move) => quotas = quotas_in_both(move, level)
    :handover(move) => quotas = quotas_in_both(move, level) + quotas_of_joiners(move)
  }

  Ballot {
    cluster: scope.everyone(),
    scope: proof_only(scope),
    level: proof_only(level),
    needs,
    quotas,
  }
}

fn quotas_in_both(move: Move, level: Level) -> List<Quota> {
  level.needs(move.old_cluster).map(need => Quota(move, :old_cluster, need))
    + level.needs(move.new_cluster).map(need => Quota(move, :new_cluster, need))
}

fn quotas_of_joiners(move: Move) -> List<Quota> {
  count = move.joiners().size
  if count == 0 { [] } else { [Quota(move, :joiners, Need { zone: none, count })] }
}

fn Quota.new(move: Move, side: Side, need: Need) -> Quota {
  replicas = move.replicas()
  counted = List.filled_by(replicas.size, at => move.is_on(side, at) and need.covers(replicas[at]))
  Quota { need, side, counted }
}

fn Quota.count(self, votes: [Bool]) -> Int {
  require votes.size == @counted.size

  var count = 0
  for at, vote in votes {
    if vote and @counted[at] { count += 1 }
  }

  count
}

pub fn Ballot.replicas(self) -> [Replica] { @cluster.replicas() }

// Whether the vote of the replica at this position could help to meet the level.
pub fn Ballot.involves(self, at: Int) -> Bool {
  require 0 <= at < @replicas().size
  claim result == @reaches(@replicas()[at])

  @needs.any(need => need.covers(@replicas()[at])) or @quotas.any(quota => quota.counted[at])
}

pub inline fn Ballot.is_met(self, votes: [Bool]) -> Bool {
  require votes.size == @replicas().size
  claim result == @is_met_by(@voters(votes))
  claim if not result { @needs_more_than(votes) }

  @needs.all(need => @count(need, votes) >= need.count)
    and @quotas.all(quota => quota.count(votes) >= quota.need.count)
}

pub fn Ballot.shortfalls(self, votes: [Bool]) -> List<Shortfall> {
  require votes.size == @replicas().size

  var shortfalls = @needs.map(need => Shortfall { need, available: @count(need, votes) })
  for quota in @quotas {
    shortfalls.push(Shortfall { need: quota.need, available: quota.count(votes), side: quota.side })
  }

  shortfalls.filter(shortfall => shortfall.available < shortfall.need.count)
}

// The names of the replicas whose votes are true.
pub fn Ballot.voters(self, votes: [Bool]) -> List<Text> {
  require votes.size == @replicas().size
  claim every at, replica in @replicas() { result.has(replica.name) == votes[at] }
  claim every name in result {
    any replica in @replicas() { replica.name == name }
  }

  claim every j in 0..result.size {
    every i in 0..j { result[i] != result[j] }
  }

  var names = List<Text>()
  for at, replica in @replicas() {
    if votes[at] { names.push(replica.name) }
  }

  names
}

fn Ballot.count(self, need: Need, votes: [Bool]) -> Int {
  require votes.size == @replicas().size
  spec names = @voters(votes)
  claim result == @replicas().count(replica => need.covers(replica) and names.has(replica.name))

  var count = 0
  for at, replica in @replicas() {
    if votes[at] and need.covers(replica) { count += 1 }
  }

  count
}

spec fn Quota.count_among(self, names: [Text], replicas: [Replica]) -> Int {
  range_list(0, replicas.size)
    .count(at => @counted.get(at) == true and names.has(replicas[at].name))
}

spec fn Quota.is_met_by(self, names: [Text], cluster: Cluster) -> Bool {
  @count_among(names, cluster.replicas()) >= @need.count
}

pub spec fn Ballot.is_met_by(self, names: [Text]) -> Bool {
  opaque
  @scope.is_met_by(@level, names)
}

pub spec fn Ballot.reaches(self, replica: Replica) -> Bool {
  opaque
  @scope.reaches(@level, replica)
}

// Whether each set of replicas that would meet the level includes one whose vote counts, and is
// false.
pub spec fn Ballot.needs_more_than(self, votes: [Bool]) -> Bool {
  every names: List<Text> {
    if @is_met_by(names) {
      any at, replica in @replicas() {
        names.has(replica.name) and @reaches(replica) and votes.get(at) == false
      }
    }
  }
}
