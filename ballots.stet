// Counts confirmations against a level. A request has a vote for each of its replicas, in their
// order, so no replica can be counted twice.
import ./clusters { Cluster, Replica }
import ./levels { Level, LevelError, Need }
import ./moves { Side }
import ./quotas { Quota, count_members, for_both_clusters, for_handover }
import ./scopes { Scope }

// A need that can't be met, and how many of its replicas had confirmed or still could have. On a
// move, `side` says whose need it is.
pub data Shortfall { need: Need, available: Int, side: Side? = none }

pub type Ballot {
  pub readonly cluster: Cluster,
  pub readonly scope: ProofOnly<Scope>,
  pub readonly level: ProofOnly<Level>,
  // A cluster has needs and a move has quotas, so that a cluster doesn't pay for telling sides
  // apart.
  needs: List<Need>,
  quotas: List<Quota>,
}
  claim @cluster == @scope.everyone()
  claim every quota in @quotas { quota.move.everyone == @cluster }
  claim every names: List<Text> {
    @is_met_by(names)
      == ((every need in @needs { need.is_met_by(names, @cluster) })
        and every quota in @quotas { quota.is_met_by(names) })
  }
  claim any replica in @cluster.replicas() { @reaches(replica) }
  claim every replica in @cluster.replicas() {
    @reaches(replica)
      == ((any need in @needs { need.covers(replica) })
        or any quota in @quotas { quota.covers(replica) })
  }

pub fn Ballot.new(scope: Scope, level: Level) -> Ballot fails LevelError {
  claim succeeds == scope.accepts(level)
  claim if succeeds { result.scope == scope and result.level == level }

  var needs = List<Need>(), quotas = List<Quota>()
  match scope {
    :cluster(cluster) => needs = level.needs(cluster)
    :move(move) => quotas = for_both_clusters(move, level)
    :handover(move) => quotas = for_handover(move, level)
  }

  Ballot {
    cluster: scope.everyone(),
    scope: proof_only(scope),
    level: proof_only(level),
    needs,
    quotas,
  }
}

pub fn Ballot.replicas(self) -> [Replica] { @cluster.replicas() }

// Whether the vote of the replica at this position could help to meet the level.
pub fn Ballot.involves(self, at: Int) -> Bool {
  require 0 <= at < @replicas().size
  claim result == @reaches(@replicas()[at])

  @needs.any(need => need.covers(@replicas()[at])) or @quotas.any(quota => quota.counted[at])
}

pub inline fn Ballot.is_met(self, votes: [Bool]) -> Bool {
  require votes.size == @replicas().size
  claim result == @is_met_by(@voters(votes))
  claim if not result { @needs_more_than(votes) }

  spec voters = @voters(votes)
  prove every names: List<Text> {
    if @is_met_by(names) and not @is_met_by(voters) {
      any replica in @replicas() {
        names.has(replica.name) and @reaches(replica) and not voters.has(replica.name)
      }
    }
  } by {
    one_is_missing(self, names, voters)
  }

  @needs.all(need => @count(need, votes) >= need.count)
    and @quotas.all(quota => @count_side(quota, votes) >= quota.need.count)
}

// The replicas that a lean read begins with.
pub fn Ballot.pick(self) -> List<Bool> {
  size = @replicas().size
  @top_up(List.filled(size, false), List.filled(size, true))
}

// Adds candidates to the votes, in order, taking each that counts toward a need which isn't yet
// met. That comes to the first few candidates for each need.
pub fn Ballot.top_up(self, take votes: List<Bool>, candidates: [Bool]) -> List<Bool> {
  require votes.size == @replicas().size and candidates.size == @replicas().size

  for need in @needs {
    missing = need.count - @count(need, votes)
    add_first(edit votes, missing, at => candidates[at] and need.covers(@replicas()[at]))
  }

  for quota in @quotas {
    missing = quota.need.count - @count_side(quota, votes)
    add_first(edit votes, missing, at => candidates[at] and quota.counted[at])
  }

  votes
}

pub fn Ballot.shortfalls(self, votes: [Bool]) -> List<Shortfall> {
  require votes.size == @replicas().size

  var shortfalls = @needs.map(need => Shortfall { need, available: @count(need, votes) })
  for quota in @quotas {
    available = @count_side(quota, votes)
    shortfalls.push(Shortfall { need: quota.need, available, side: quota.side })
  }

  shortfalls.filter(shortfall => shortfall.available < shortfall.need.count)
}

// The names of the replicas whose votes are true.
pub fn Ballot.voters(self, votes: [Bool]) -> List<Text> {
  require votes.size == @replicas().size
  claim every at, replica in @replicas() { result.has(replica.name) == votes[at] }
  claim every name in result {
    any replica in @replicas() { replica.name == name }
  }

  claim every j in 0..result.size {
    every i in 0..j { result[i] != result[j] }
  }

  var names = List<Text>()
  for at, replica in @replicas() {
    if votes[at] { names.push(replica.name) }
  }

  names
}

fn Ballot.count(self, need: Need, votes: [Bool]) -> Int {
  require votes.size == @replicas().size
  spec names = @voters(votes)
  claim result == @replicas().count(replica => need.covers(replica) and names.has(replica.name))

  var count = 0
  for at, replica in @replicas() {
    if votes[at] and need.covers(replica) { count += 1 }
  }

  count
}

fn Ballot.count_side(self, quota: Quota, votes: [Bool]) -> Int {
  proved require votes.size == @replicas().size and quota.move.everyone == @cluster
  spec names = @voters(votes)
  claim result == quota.count_among(names)

  var count = 0
  for at, vote in votes {
    invariant count
      == @replicas()[..at].count(replica => quota.covers(replica) and names.has(replica.name))

    if vote and quota.counted[at] { count += 1 }
  }

  proof count_members(quota, names)
  count
}

// Makes the first `count` of the false votes that are eligible true, or all of them if they're
// fewer.
fn add_first(edit votes: [Bool], count: Int, is_eligible: pure fn(Int) -> Bool) {
  var added = 0
  for at in 0..votes.size {
    if added < count and not votes[at] and is_eligible(at) {
      votes[at] = true
      added += 1
    }
  }
}

pub spec fn Ballot.is_met_by(self, names: [Text]) -> Bool {
  opaque
  @scope.is_met_by(@level, names)
}

pub spec fn Ballot.reaches(self, replica: Replica) -> Bool {
  opaque
  @scope.reaches(@level, replica)
}

// Whether each set of replicas that would meet the level includes one whose vote counts, and is
// false.
pub spec fn Ballot.needs_more_than(self, votes: [Bool]) -> Bool {
  every names: List<Text> {
    if @is_met_by(names) {
      any at, replica in @replicas() {
        names.has(replica.name) and @reaches(replica) and votes.get(at) == false
      }
    }
  }
}

// Voters who fall short lack someone from each set of replicas that would meet the level.
proof fn one_is_missing(ballot: Ballot, names: [Text], voters: [Text]) {
  require ballot.is_met_by(names) and not ballot.is_met_by(voters)
  claim any replica in ballot.replicas() {
    names.has(replica.name) and ballot.reaches(replica) and not voters.has(replica.name)
  }

  if ballot.quotas.first_where(quota => not quota.is_met_by(voters)) is some(quota) {
    prove quota.is_met_by(names)
    count_members(quota, names)
    count_members(quota, voters)
    prove any replica in ballot.replicas() {
      names.has(replica.name) and quota.covers(replica) and not voters.has(replica.name)
    }
  } else if ballot.needs.first_where(need => not need.is_met_by(voters, ballot.cluster))
      is some(need) {
    prove need.is_met_by(names, ballot.cluster)
  }
}
