// One need of a request, with the replicas that count toward it. A request on a cluster has a quota
// for each need of its level. One on a move has them for both clusters, and a handover has another
// for the joiners.
import ./clusters { Replica, has_distinct_names }
import ./levels { Level, Need }
import ./moves { Side }
import ./scopes { Scope }

// A need that can't be met, and the most of its replicas that had confirmed any one record, or
// still could have. On a move, `side` says whose need it is.
pub data Shortfall { need: Need, available: Int, side: Side? = none }

pub Shortfall is Shown {
  fn text(self) -> Text {
    source = match @side {
      none => ""
      :old_cluster => " from the old cluster"
      :new_cluster => " from the new cluster"
      :joiners => " from the joiners"
    }

    "needed {@need}{source}, but had {@available}"
  }
}

pub type Quota {
  pub readonly scope: ProofOnly<Scope>,
  side: Side?,
  need: Need,
  // Whether each of the request's replicas counts toward the need.
  pub readonly counted: List<Bool>,
}
  claim @counted.size == @scope.replicas().size
    and every at, replica in @scope.replicas() { @counted[at] == @covers(replica) }

// The quotas are in the order that a failure lists its shortfalls.
pub fn quotas_for(scope: Scope, level: Level) -> List<Quota> {
  claim succeeds == scope.accepts(level)
  claim if succeeds { stand_for(result, scope, level) }

  match scope {
    :cluster(cluster) => for_side(scope, none, level.needs(cluster))
    :move(move) | :handover(move) => {
      var quotas = for_side(scope, :old_cluster, level.needs(move.old_cluster))
      quotas.append(for_side(scope, :new_cluster, level.needs(move.new_cluster)))
      if scope is :handover(_) and not move.joiners().is_empty() {
        quotas.push(Quota(scope, :joiners, Need { zone: none, count: move.joiners().size }))
      }

      quotas
    }
  }
}

fn for_side(scope: Scope, side: Side?, take needs: List<Need>) -> List<Quota> {
  claim every quota in result { quota.scope == scope }
  claim every names: List<Text> {
    (every quota in result { quota.is_met_by(names) }) == every need in old needs {
      scope.members(side).count(replica => need.covers(replica) and names.has(replica.name))
        >= need.count
    }
  }

  claim every replica in scope.replicas() {
    (any quota in result { quota.covers(replica) })
      == (scope.members(side).has(replica) and any need in old needs { need.covers(replica) })
  }

  // A `map` would copy each zone's name.
  var quotas = List<Quota>()
  quotas.reserve(needs.size)
  for done, need in take needs {
    invariant quotas.size == done and every at, quota in quotas {
      quota.scope == scope and quota.side == side and quota.need == (old needs)[at]
    }

    quotas.push(Quota(scope, side, need))
  }

  quotas
}

fn Quota.new(scope: Scope, side: Side?, take need: Need) -> Quota {
  claim result.scope == scope and result.side == side and result.need == old need

  replicas = scope.replicas()
  counted = List.filled_by(replicas.size, at => scope.is_on(side, at) and need.covers(replicas[at]))
  Quota { scope: proof_only(scope), side, need, counted }
}

pub fn Quota.is_met(self, votes: [Bool]) -> Bool {
  proved require votes.size == @counted.size
  claim result == @is_filled_by(votes)

  @count(votes) >= @need.count
}

// Adds the first few candidates that count, until the quota is met or there are no more.
pub fn Quota.top_up(self, edit votes: [Bool], candidates: [Bool]) {
  proved require votes.size == @counted.size and candidates.size == @counted.size
  claim adds_only(old votes, votes, candidates)
  claim if @is_filled_by(old votes) { votes == old votes }
  claim @is_filled_by(votes)
    or every at, vote in votes { vote or not (candidates[at] and @counted[at]) }

  var count = @count(votes)
  for at in 0..votes.size {
    invariant count == @tally(votes)
    invariant count >= @need.count
      or every done in 0..at { votes[done] or not (candidates[done] and @counted[done]) }

    if count < @need.count and not votes[at] and candidates[at] and @counted[at] {
      spec before = votes
      votes[at] = true
      count += 1
      proof count_differs_at(
        range_list(0, votes.size),
        at,
        i => @is_vote_for(before, i),
        i => @is_vote_for(votes, i),
      )
    }
  }
}

// Returns none if any of the prospects meets the quota, or else how near the best one comes.
pub fn Quota.shortfall(self, prospects: [List<Bool>]) -> Shortfall? {
  proved require every votes in prospects { votes.size == @counted.size }
  claim (result is none) == any votes in prospects { @is_filled_by(votes) }

  var available = 0
  for votes in prospects {
    count = @count(votes)
    if count >= @need.count { return none }
    available = max(available, count)
  }

  Shortfall { need: @need, available, side: @side }
}

fn Quota.count(self, votes: [Bool]) -> Int {
  proved require votes.size == @counted.size
  claim result == @tally(votes)

  var count = 0
  for at, vote in votes {
    if vote and @counted[at] { count += 1 }
  }

  count
}

pub spec fn Quota.covers(self, replica: Replica) -> Bool {
  @scope.members(@side).has(replica) and @need.covers(replica)
}

spec fn Quota.count_among(self, names: [Text]) -> Int {
  @scope.members(@side).count(replica => @need.covers(replica) and names.has(replica.name))
}

pub spec fn Quota.is_met_by(self, names: [Text]) -> Bool { @count_among(names) >= @need.count }

// Levels are defined by names, but the code counts votes by position. `votes_count_as_names` says
// that the two agree.
pub spec fn Quota.is_filled_by(self, votes: [Bool]) -> Bool { @tally(votes) >= @need.count }

spec fn Quota.tally(self, votes: [Bool]) -> Int {
  range_list(0, votes.size).count(at => @is_vote_for(votes, at))
}

spec fn Quota.is_vote_for(self, votes: [Bool], at: Int) -> Bool {
  votes.get(at) == true and @counted.get(at) == true
}

// Whether the quotas ask just what the level asks of the scope, and of just the replicas it
// reaches.
pub spec fn stand_for(quotas: [Quota], scope: Scope, level: Level) -> Bool {
  (every quota in quotas { quota.scope == scope })
    and (every names: List<Text> {
      scope.is_met_by(level, names) == every quota in quotas { quota.is_met_by(names) }
    })
    and every replica in scope.replicas() {
      scope.reaches(level, replica) == any quota in quotas { quota.covers(replica) }
    }
}

// Whether `more` has each vote that's true in `votes`.
pub spec fn includes(more: [Bool], votes: [Bool]) -> Bool {
  more.size == votes.size and every at, vote in votes { more[at] or not vote }
}

// Whether the only votes that changed are candidates' that became true.
pub spec fn adds_only(before: [Bool], after: [Bool], candidates: [Bool]) -> Bool {
  after.size == before.size
    and every at, vote in after { vote == before[at] or (vote and candidates.get(at) == true) }
}

pub proof fn votes_count_as_names(quota: Quota, votes: [Bool], names: [Text]) {
  require votes.size == quota.scope.replicas().size
  require every at, replica in quota.scope.replicas() { names.has(replica.name) == votes[at] }
  claim quota.tally(votes) == quota.count_among(names)

  count_members(quota, names)
}

// A side's replicas can be counted in the request's order, since it lists each of them once.
pub proof fn count_members(quota: Quota, names: [Text]) {
  claim quota.count_among(names)
    == quota.scope.replicas().count(replica => quota.covers(replica) and names.has(replica.name))

  count_within(
    quota.scope.members(quota.side),
    quota.scope.replicas(),
    replica => quota.need.covers(replica) and names.has(replica.name),
  )
}

proof fn count_within(part: [Replica], whole: [Replica], is_counted: fn(Replica) -> Bool) {
  require has_distinct_names(part) and has_distinct_names(whole)
  require every replica in part { whole.has(replica) }
  claim part.count(is_counted) == whole.count(replica => part.has(replica) and is_counted(replica))

  if part.last() is some(last) and whole.find(last) is some(at) {
    rest = part[..part.size - 1]
    count_within(rest, whole, is_counted)
    count_differs_at(
      whole,
      at,
      replica => part.has(replica) and is_counted(replica),
      replica => rest.has(replica) and is_counted(replica),
    )
  }
}
