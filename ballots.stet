// Counts confirmations against a level. A request has a vote for each of its replicas, in their
// order, so no replica can be counted twice.
import ./clusters { Cluster, Replica }
import ./levels { Level, LevelError, Need }
import ./moves { Side }
import ./quotas { Quota, count_members, for_both_clusters, for_handover }
import ./scopes { Scope, everyone_is_enough }

// A need that can't be met, and the most of its replicas that had confirmed any one record, or
// still could have. On a move, `side` says whose need it is.
pub data Shortfall { need: Need, available: Int, side: Side? = none }

pub Shortfall is Shown {
  fn text(self) -> Text {
    source = match @side {
      none => ""
      :old_cluster => " from the old cluster"
      :new_cluster => " from the new cluster"
      :joiners => " from the joiners"
    }

    "needed {@need}{source}, but had {@available}"
  }
}

pub type Ballot {
  pub readonly cluster: Cluster,
  pub readonly scope: ProofOnly<Scope>,
  pub readonly level: ProofOnly<Level>,
  // A cluster has needs and a move has quotas, so that a cluster doesn't pay for telling sides
  // apart.
  needs: List<Need>,
  quotas: List<Quota>,
}
  claim @cluster == @scope.everyone() and @is_accepted()
  claim every quota in @quotas { quota.move.everyone == @cluster }
  claim every names: List<Text> {
    @is_met_by(names)
      == ((every need in @needs { need.is_met_by(names, @cluster) })
        and every quota in @quotas { quota.is_met_by(names) })
  }
  claim any replica in @cluster.replicas() { @reaches(replica) }
  claim every replica in @cluster.replicas() {
    @reaches(replica)
      == ((any need in @needs { need.covers(replica) })
        or any quota in @quotas { quota.covers(replica) })
  }

pub fn Ballot.new(scope: Scope, level: Level) -> Ballot fails LevelError {
  claim succeeds == scope.accepts(level)
  claim if succeeds { result.scope == scope and result.level == level }

  var needs = List<Need>(), quotas = List<Quota>()
  match scope {
    :cluster(cluster) => needs = level.needs(cluster)
    :move(move) => quotas = for_both_clusters(move, level)
    :handover(move) => quotas = for_handover(move, level)
  }

  Ballot {
    cluster: scope.everyone(),
    scope: proof_only(scope),
    level: proof_only(level),
    needs,
    quotas,
  }
}

pub fn Ballot.replicas(self) -> [Replica] { @cluster.replicas() }

// Whether the vote of the replica at this position could help to meet the level.
pub fn Ballot.involves(self, at: Int) -> Bool {
  require 0 <= at < @replicas().size
  claim result == @reaches(@replicas()[at])

  @needs.any(need => need.covers(@replicas()[at])) or @quotas.any(quota => quota.counted[at])
}

pub inline fn Ballot.is_met(self, votes: [Bool]) -> Bool {
  require votes.size == @replicas().size
  claim result == @is_met_by(@voters(votes))
  claim if not result { @needs_more_than(votes) }

  spec voters = @voters(votes)
  prove every names: List<Text> {
    if @is_met_by(names) and not @is_met_by(voters) {
      any replica in @replicas() {
        names.has(replica.name) and @reaches(replica) and not voters.has(replica.name)
      }
    }
  } by {
    one_is_missing(self, names, voters)
  }

  @needs.all(need => @count(need, votes) >= need.count)
    and @quotas.all(quota => @count_side(quota, votes) >= quota.need.count)
}

// The replicas that a lean read begins with.
pub fn Ballot.pick(self) -> List<Bool> {
  claim result.size == @replicas().size and @is_met_by(@voters(result))
  claim any at, replica in @replicas() { result[at] and @reaches(replica) } by {
    everyone_is_enough(@scope, @level)
    one_is_missing(self, @voters(result), [])
  }

  size = @replicas().size
  @top_up(List.filled(size, false), List.filled(size, true))
}

// Adds candidates to the votes, in order, taking each that counts toward a need which isn't yet
// met. That comes to the first few candidates for each need.
pub fn Ballot.top_up(self, take votes: List<Bool>, candidates: [Bool]) -> List<Bool> {
  require votes.size == @replicas().size and candidates.size == @replicas().size
  spec all_are_candidates = every candidate in candidates { candidate }
  claim adds_only(old votes, result, candidates)
  claim result == old votes or @needs_more_than(old votes)
  claim if all_are_candidates { @is_met_by(@voters(result)) }

  spec was_met = @is_met(votes)
  for need in @needs { @top_up_need(need, edit votes, candidates) }

  for done, quota in @quotas {
    invariant adds_only(old votes, votes, candidates) and if was_met { votes == old votes }
    invariant if all_are_candidates {
      (every met in @needs { met.is_met_by(@voters(votes), @cluster) })
        and every met in @quotas[..done] { met.is_met_by(@voters(votes)) }
    }

    @top_up_quota(quota, edit votes, candidates)
  }

  votes
}

// The needs that aren't met by these votes, or by any one of the alternatives to them. Each has the
// greatest of those counts.
pub fn Ballot.shortfalls(self, votes: [Bool], alternatives: [List<Bool>] = []) -> List<Shortfall> {
  require votes.size == @replicas().size
  proved require every other in alternatives { other.size == votes.size }
  claim every more: List<Bool> {
    if result.is_empty() and includes_all(more, votes, alternatives) { @is_met_by(@voters(more)) }
  }

  var shortfalls = List<Shortfall>()
  spec choices = alternatives + [votes]
  for done, need in @needs {
    invariant if shortfalls.is_empty() {
      every met in @needs[..done] {
        any chosen in choices { met.is_met_by(@voters(chosen), @cluster) }
      }
    }

    var available = @count(need, votes)
    for other in alternatives {
      invariant available < need.count
        or any chosen in choices { need.is_met_by(@voters(chosen), @cluster) }

      if available < need.count { available = max(available, @count(need, other)) }
    }

    if available < need.count { shortfalls.push(Shortfall { need, available }) }
  }

  spec needs_are_met = shortfalls.is_empty()
  for done, quota in @quotas {
    invariant if shortfalls.is_empty() {
      needs_are_met and every met in @quotas[..done] {
        any chosen in choices { met.is_met_by(@voters(chosen)) }
      }
    }

    need = quota.need
    var available = @count_side(quota, votes)
    for other in alternatives {
      invariant available < need.count or any chosen in choices { quota.is_met_by(@voters(chosen)) }

      if available < need.count { available = max(available, @count_side(quota, other)) }
    }

    if available < need.count {
      shortfalls.push(Shortfall { need, available, side: quota.side })
    }
  }

  prove every more: List<Bool> {
    if shortfalls.is_empty() and includes_all(more, votes, alternatives) {
      @is_met_by(@voters(more))
    }
  } by {
    prove every chosen in choices { @keeps_met(@voters(chosen), @voters(more)) } by {
      more_keep_met(self, @voters(chosen), @voters(more))
    }
  }

  shortfalls
}

// The names of the replicas whose votes are true.
pub fn Ballot.voters(self, votes: [Bool]) -> List<Text> {
  require votes.size == @replicas().size
  claim every at, replica in @replicas() { result.has(replica.name) == votes[at] }
  claim every name in result {
    any replica in @replicas() { replica.name == name }
  }

  claim every j in 0..result.size {
    every i in 0..j { result[i] != result[j] }
  }

  var names = List<Text>()
  for at, replica in @replicas() {
    if votes[at] { names.push(replica.name) }
  }

  names
}

fn Ballot.count(self, need: Need, votes: [Bool]) -> Int {
  require votes.size == @replicas().size
  spec names = @voters(votes)
  claim result == @replicas().count(replica => need.covers(replica) and names.has(replica.name))

  var count = 0
  for at, replica in @replicas() {
    if votes[at] and need.covers(replica) { count += 1 }
  }

  count
}

fn Ballot.count_side(self, quota: Quota, votes: [Bool]) -> Int {
  proved require votes.size == @replicas().size and quota.move.everyone == @cluster
  spec names = @voters(votes)
  claim result == quota.count_among(names)

  var count = 0
  for at, vote in votes {
    invariant count
      == @replicas()[..at].count(replica => quota.covers(replica) and names.has(replica.name))

    if vote and quota.counted[at] { count += 1 }
  }

  proof count_members(quota, names)
  count
}

fn Ballot.top_up_need(self, need: Need, edit votes: [Bool], candidates: [Bool]) {
  proved require votes.size == @replicas().size and candidates.size == @replicas().size
  proved require @needs.has(need)
  claim adds_only(old votes, votes, candidates)
  claim @keeps_met(@voters(old votes), @voters(votes))
  claim if need.is_met_by(@voters(old votes), @cluster) { votes == old votes }
  claim if every candidate in candidates { candidate } { need.is_met_by(@voters(votes), @cluster) }

  count = @count(need, votes)
  add_first(edit votes, count, need.count, at => candidates[at] and need.covers(@replicas()[at]))
  proof count_added(self, old votes, votes, replica => need.covers(replica), votes.size)
  proof everyone_is_enough(@scope, @level)
  prove need.is_met_by(@replicas().map(replica => replica.name), @cluster)
  proof all_count_alike(self, votes, replica => need.covers(replica))
  proof more_keep_met(self, @voters(old votes), @voters(votes))
}

fn Ballot.top_up_quota(self, quota: Quota, edit votes: [Bool], candidates: [Bool]) {
  proved require votes.size == @replicas().size and candidates.size == @replicas().size
  proved require @quotas.has(quota)
  claim adds_only(old votes, votes, candidates)
  claim @keeps_met(@voters(old votes), @voters(votes))
  claim if quota.is_met_by(@voters(old votes)) { votes == old votes }
  claim if every candidate in candidates { candidate } { quota.is_met_by(@voters(votes)) }

  count = @count_side(quota, votes)
  add_first(edit votes, count, quota.need.count, at => candidates[at] and quota.counted[at])
  proof count_added(self, old votes, votes, replica => quota.covers(replica), votes.size)
  proof count_members(quota, @voters(old votes))
  proof count_members(quota, @replicas().map(replica => replica.name))
  proof everyone_is_enough(@scope, @level)
  prove quota.is_met_by(@replicas().map(replica => replica.name))
  proof all_count_alike(self, votes, replica => quota.covers(replica))
  proof more_keep_met(self, @voters(old votes), @voters(votes))
}

// Makes the first eligible votes true, until those and the `count` that there are come to `wanted`.
fn add_first(edit votes: [Bool], count: Int, wanted: Int, is_eligible: pure fn(Int) -> Bool) {
  claim every at, vote in votes { vote == (old votes)[at] or (vote and is_eligible(at)) }
  claim if count >= wanted { votes == old votes }
  claim count + changes(old votes, votes, votes.size) >= wanted
    or every at, vote in votes { vote or not is_eligible(at) }

  var total = count
  for at in 0..votes.size {
    invariant total == count + changes(old votes, votes, at)
    invariant total >= wanted or every done in 0..at { votes[done] or not is_eligible(done) }

    if total < wanted and not votes[at] and is_eligible(at) {
      votes[at] = true
      total += 1
    }
  }
}

// Whether `more` has each vote that's true in `votes`, or in any of the alternatives.
pub spec fn includes_all(more: [Bool], votes: [Bool], alternatives: [List<Bool>]) -> Bool {
  includes(more, votes) and every other in alternatives { includes(more, other) }
}

spec fn includes(more: [Bool], votes: [Bool]) -> Bool {
  more.size == votes.size and every at, vote in votes { more[at] or not vote }
}

// Whether the only votes that changed are candidates' that became true.
spec fn adds_only(before: [Bool], after: [Bool], candidates: [Bool]) -> Bool {
  after.size == before.size
    and every at, vote in after { vote == before[at] or (vote and candidates.get(at) == true) }
}

// Whether `after` meets each need and quota that `before` does.
spec fn Ballot.keeps_met(self, before: [Text], after: [Text]) -> Bool {
  (every need in @needs {
    not need.is_met_by(before, @cluster) or need.is_met_by(after, @cluster)
  }) and every quota in @quotas { not quota.is_met_by(before) or quota.is_met_by(after) }
}

proof fn more_keep_met(ballot: Ballot, before: [Text], after: [Text]) {
  require every name in before { after.has(name) }
  claim ballot.keeps_met(before, after)
}

// Once all of the replicas that count have voted, the votes count for as much as everyone's would.
proof fn all_count_alike(ballot: Ballot, votes: [Bool], counts: fn(Replica) -> Bool) {
  spec replicas = ballot.replicas()
  spec everyone = replicas.map(replica => replica.name)

  require votes.size == replicas.size

  claim (any at, replica in replicas { counts(replica) and not votes[at] })
    or replicas.count(replica => counts(replica) and ballot.voters(votes).has(replica.name))
      >= replicas.count(replica => counts(replica) and everyone.has(replica.name))
}

// How many of the first `size` votes differ.
spec fn changes(before: [Bool], after: [Bool], size: Int) -> Int {
  range_list(0, size).count(at => before.get(at) != after.get(at))
}

// If each vote that changed is a new one that counts, the count rises by that many.
proof fn count_added(
  ballot: Ballot,
  before: [Bool],
  after: [Bool],
  counts: fn(Replica) -> Bool,
  size: Int,
) {
  spec replicas = ballot.replicas()

  require before.size == replicas.size
    and after.size == replicas.size
    and 0 <= size <= replicas.size
  require every at, replica in replicas {
    before[at] == after[at] or (after[at] and counts(replica))
  }

  claim replicas[..size].count(
    replica => counts(replica) and ballot.voters(after).has(replica.name)
  )
    == replicas[..size].count(
      replica => counts(replica) and ballot.voters(before).has(replica.name)
    ) + changes(before, after, size)

  if size > 0 { count_added(ballot, before, after, counts, size - 1) }
}

pub spec fn Ballot.is_met_by(self, names: [Text]) -> Bool {
  opaque
  @scope.is_met_by(@level, names)
}

spec fn Ballot.is_accepted(self) -> Bool {
  opaque
  @scope.accepts(@level)
}

pub spec fn Ballot.reaches(self, replica: Replica) -> Bool {
  opaque
  @scope.reaches(@level, replica)
}

// Whether each set of replicas that would meet the level includes one whose vote counts, and is
// false.
pub spec fn Ballot.needs_more_than(self, votes: [Bool]) -> Bool {
  every names: List<Text> {
    if @is_met_by(names) {
      any at, replica in @replicas() {
        names.has(replica.name) and @reaches(replica) and votes.get(at) == false
      }
    }
  }
}

// Voters who fall short lack someone from each set of replicas that would meet the level.
proof fn one_is_missing(ballot: Ballot, names: [Text], voters: [Text]) {
  require ballot.is_met_by(names) and not ballot.is_met_by(voters)
  claim any replica in ballot.replicas() {
    names.has(replica.name) and ballot.reaches(replica) and not voters.has(replica.name)
  }

  if ballot.quotas.first_where(quota => not quota.is_met_by(voters)) is some(quota) {
    prove quota.is_met_by(names)
    count_members(quota, names)
    count_members(quota, voters)
    prove any replica in ballot.replicas() {
      names.has(replica.name) and quota.covers(replica) and not voters.has(replica.name)
    }
  } else if ballot.needs.first_where(need => not need.is_met_by(voters, ballot.cluster))
      is some(need) {
    prove need.is_met_by(names, ballot.cluster)
  }
}
