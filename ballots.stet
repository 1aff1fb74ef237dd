// Counts confirmations against a level. A request has a vote for each of its replicas, in their
// order, so no replica can be counted twice.
import ./clusters { Cluster, Replica }
import ./levels { Level, LevelError }
import ./quotas {
  Quota, Shortfall, adds_only, count_members, includes, quotas_for, votes_count_as_names,
}
import ./scopes { Scope, everyone_is_enough }

pub type Ballot {
  // The request's replicas, which on a move are those of both clusters.
  everyone: Cluster,
  pub readonly scope: ProofOnly<Scope>,
  pub readonly level: ProofOnly<Level>,
  quotas: List<Quota>,
}
  claim @everyone == @scope.everyone() and @scope.accepts(@level)
  claim every quota in @quotas { quota.scope == @scope }
  claim every names: List<Text> {
    @is_met_by(names) == every quota in @quotas { quota.is_met_by(names) }
  }
  claim any replica in @everyone.replicas() { @reaches(replica) }
  claim every replica in @everyone.replicas() {
    @reaches(replica) == any quota in @quotas { quota.covers(replica) }
  }

pub fn Ballot.new(scope: Scope, level: Level) -> Ballot fails LevelError {
  claim succeeds == scope.accepts(level)
  claim if succeeds { result.scope == scope and result.level == level }

  quotas = quotas_for(scope, level)
  Ballot { everyone: scope.everyone(), scope: proof_only(scope), level: proof_only(level), quotas }
}

pub fn Ballot.replicas(self) -> [Replica] { @everyone.replicas() }

pub fn Ballot.position(self, name: Str) -> Int? { @everyone.position(name) }

// Whether the vote of the replica at this position could help to meet the level.
pub fn Ballot.involves(self, at: Int) -> Bool {
  require 0 <= at < @replicas().size
  claim result == @reaches(@replicas()[at])

  @quotas.any(quota => quota.counted[at])
}

pub fn Ballot.is_met(self, votes: [Bool]) -> Bool {
  require votes.size == @replicas().size
  claim result == @is_met_by(@voters(votes))
  claim if not result { @needs_more_than(votes) }

  proof too_few_need_more(self, votes)
  proof votes_meet_quotas(self, votes)
  @quotas.all(quota => quota.is_met(votes))
}

// The replicas that a lean read begins with.
pub fn Ballot.pick(self) -> List<Bool> {
  claim result.size == @replicas().size and @is_met_by(@voters(result))
  claim any at, replica in @replicas() { result[at] and @reaches(replica) } by {
    everyone_is_enough(@scope, @level)
    one_is_missing(self, @voters(result), [])
  }

  size = @replicas().size
  @top_up(List.filled(size, false), List.filled(size, true))
}

// Adds candidates to the votes, in order, taking each that counts toward a need which isn't yet
// met. That comes to the first few candidates for each need.
pub fn Ballot.top_up(self, take votes: List<Bool>, candidates: [Bool]) -> List<Bool> {
  require votes.size == @replicas().size and candidates.size == @replicas().size
  spec all_are_candidates = every candidate in candidates { candidate }
  claim adds_only(old votes, result, candidates)
  claim result == old votes or @needs_more_than(old votes)
  claim if all_are_candidates { @is_met_by(@voters(result)) }

  spec was_met = @is_met(votes)
  proof votes_meet_quotas(self, votes)
  spec all = List.filled(votes.size, true)
  proof all_votes_are_enough(self, all)
  for done, quota in @quotas {
    invariant adds_only(old votes, votes, candidates) and if was_met { votes == old votes }
    invariant if all_are_candidates {
      every met in @quotas[..done] { met.is_filled_by(votes) }
    }

    quota.top_up(edit votes, candidates)
    prove if all_are_candidates { quota.is_filled_by(votes) } by { prove quota.is_filled_by(all) }
  }

  votes
}

// The needs that no prospect meets. A prospect is one way that the request could still end, with a
// true vote for each replica that would then confirm. A write has one, and a read may have several.
pub fn Ballot.shortfalls(self, prospects: [List<Bool>]) -> List<Shortfall> {
  proved require every votes in prospects { votes.size == @replicas().size }
  claim every votes in prospects { result.is_empty() or @needs_more_than(votes) } by {
    votes_meet_quotas(self, votes)
    too_few_need_more(self, votes)
  }

  claim every more: List<Bool> {
    if result.is_empty()
        and more.size == @replicas().size
        and every votes in prospects { includes(more, votes) } {
      @is_met_by(@voters(more))
    }
  } by {
    prove every quota in @quotas { quota.is_filled_by(more) }
  }

  var shortfalls = List<Shortfall>()
  for done, quota in @quotas {
    invariant shortfalls.is_empty() == every met in @quotas[..done] {
      any votes in prospects { met.is_filled_by(votes) }
    }

    if quota.shortfall(prospects) is some(short) { shortfalls.push(short) }
  }

  shortfalls
}

// The names of the replicas whose votes are true.
pub fn Ballot.voters(self, votes: [Bool]) -> List<Text> {
  require votes.size == @replicas().size
  claim every at, replica in @replicas() { result.has(replica.name) == votes[at] }
  claim every name in result {
    any replica in @replicas() { replica.name == name }
  }

  claim result.all_distinct(name => name)

  var names = List<Text>()
  for at, replica in @replicas() {
    if votes[at] { names.push(replica.name) }
  }

  names
}

// This and `reaches` are `opaque` to keep the proofs about reads from going through every level and
// scope. Without that, they take about twice as long, and one of them needs --thorough.
pub spec fn Ballot.is_met_by(self, names: [Text]) -> Bool {
  opaque
  @scope.is_met_by(@level, names)
}

pub spec fn Ballot.reaches(self, replica: Replica) -> Bool {
  opaque
  @scope.reaches(@level, replica)
}

// Whether each set of replicas that would meet the level includes one whose vote counts, and is
// false.
pub spec fn Ballot.needs_more_than(self, votes: [Bool]) -> Bool {
  every names: List<Text> {
    if @is_met_by(names) {
      any at, replica in @replicas() {
        names.has(replica.name) and @reaches(replica) and votes.get(at) == false
      }
    }
  }
}

pub proof fn more_votes_meet(ballot: Ballot, votes: [Bool], more: [Bool]) {
  require votes.size == ballot.replicas().size and more.size == votes.size
  claim if includes(more, votes) and ballot.is_met_by(ballot.voters(votes)) {
    ballot.is_met_by(ballot.voters(more))
  }

  votes_meet_quotas(ballot, votes)
  votes_meet_quotas(ballot, more)
}

proof fn too_few_need_more(ballot: Ballot, votes: [Bool]) {
  require votes.size == ballot.replicas().size
  claim ballot.is_met_by(ballot.voters(votes)) or ballot.needs_more_than(votes)

  voters = ballot.voters(votes)
  prove every names: List<Text> {
    if ballot.is_met_by(names) and not ballot.is_met_by(voters) {
      any replica in ballot.replicas() {
        names.has(replica.name) and ballot.reaches(replica) and not voters.has(replica.name)
      }
    }
  } by {
    one_is_missing(ballot, names, voters)
  }
}

// Voters who fall short lack someone from each set of replicas that would meet the level.
proof fn one_is_missing(ballot: Ballot, names: [Text], voters: [Text]) {
  require ballot.is_met_by(names) and not ballot.is_met_by(voters)
  claim any replica in ballot.replicas() {
    names.has(replica.name) and ballot.reaches(replica) and not voters.has(replica.name)
  }

  if ballot.quotas.first_where(quota => not quota.is_met_by(voters)) is some(quota) {
    prove quota.is_met_by(names)
    count_members(quota, names)
    count_members(quota, voters)
    prove any replica in ballot.replicas() {
      names.has(replica.name) and quota.covers(replica) and not voters.has(replica.name)
    }
  }
}

// Ties what the code counts to what the level means.
proof fn votes_meet_quotas(ballot: Ballot, votes: [Bool]) {
  require votes.size == ballot.replicas().size
  claim ballot.is_met_by(ballot.voters(votes))
    == every quota in ballot.quotas { quota.is_filled_by(votes) }

  voters = ballot.voters(votes)
  prove every quota in ballot.quotas { quota.is_filled_by(votes) == quota.is_met_by(voters) } by {
    votes_count_as_names(quota, votes, voters)
  }
}

proof fn all_votes_are_enough(ballot: Ballot, votes: [Bool]) {
  require votes.size == ballot.replicas().size and every vote in votes { vote }
  claim every quota in ballot.quotas { quota.is_filled_by(votes) }

  names = ballot.replicas().map(replica => replica.name)
  everyone_is_enough(ballot.scope, ballot.level)
  prove ballot.is_met_by(names)
  prove every quota in ballot.quotas { quota.is_filled_by(votes) } by {
    votes_count_as_names(quota, votes, names)
  }
}
