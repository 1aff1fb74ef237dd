// What a request on a move needs of each side: the old cluster, the new one and the joiners.
import ./clusters { Replica, has_distinct_names }
import ./levels { Level, Need }
import ./moves { Move, Side }
import ./scopes { Scope }

pub type Quota {
  pub readonly move: ProofOnly<Move>,
  pub readonly side: Side,
  pub readonly need: Need,
  // Whether each of the move's replicas counts toward the need.
  pub readonly counted: List<Bool>,
}
  claim @counted.size == @move.replicas().size
  claim every at, replica in @move.replicas() { @counted[at] == @covers(replica) }

// The old cluster's quotas, and then the new one's.
pub fn for_both_clusters(move: Move, level: Level) -> List<Quota> {
  claim succeeds == (level.suits(move.old_cluster) and level.suits(move.new_cluster))
  claim if succeeds { stand_for(result, :move(move), level) }

  for_side(move, :old_cluster, level.needs(move.old_cluster))
    + for_side(move, :new_cluster, level.needs(move.new_cluster))
}

// The same, and then one for all of the joiners, if there are any.
pub fn for_handover(move: Move, level: Level) -> List<Quota> {
  claim succeeds == (level.suits(move.old_cluster) and level.suits(move.new_cluster))
  claim if succeeds { stand_for(result, :handover(move), level) }

  var quotas = for_both_clusters(move, level)
  count = move.joiners().size
  if count > 0 {
    quotas.push(Quota(move, :joiners, Need { zone: none, count }))
  }

  quotas
}

fn for_side(move: Move, side: Side, needs: [Need]) -> List<Quota> {
  claim every quota in result { quota.move == move }
  claim every names: List<Text> {
    (every quota in result { quota.is_met_by(names) }) == every need in needs {
      move.members(side).count(replica => need.covers(replica) and names.has(replica.name))
        >= need.count
    }
  }

  claim every replica in move.replicas() {
    (any quota in result { quota.covers(replica) })
      == (move.members(side).has(replica) and any need in needs { need.covers(replica) })
  }

  needs.map(need => Quota(move, side, need))
}

fn Quota.new(move: Move, side: Side, need: Need) -> Quota {
  claim result.move == move and result.side == side and result.need == need

  replicas = move.replicas()
  counted = List.filled_by(replicas.size, at => move.is_on(side, at) and need.covers(replicas[at]))
  Quota { move: proof_only(move), side, need, counted }
}

pub spec fn Quota.covers(self, replica: Replica) -> Bool {
  @move.members(@side).has(replica) and @need.covers(replica)
}

pub spec fn Quota.count_among(self, names: [Text]) -> Int {
  @move.members(@side).count(replica => @need.covers(replica) and names.has(replica.name))
}

pub spec fn Quota.is_met_by(self, names: [Text]) -> Bool { @count_among(names) >= @need.count }

// Whether the quotas ask just what the level asks of the scope, and of just the replicas it
// reaches.
pub spec fn stand_for(quotas: [Quota], scope: Scope, level: Level) -> Bool {
  (every quota in quotas { quota.move.everyone == scope.everyone() })
    and (every names: List<Text> {
      scope.is_met_by(level, names) == every quota in quotas { quota.is_met_by(names) }
    })
    and every replica in scope.everyone().replicas() {
      scope.reaches(level, replica) == any quota in quotas { quota.covers(replica) }
    }
}

// A side's replicas can be counted in the move's order, since it lists each of them once.
pub proof fn count_members(quota: Quota, names: [Text]) {
  claim quota.count_among(names)
    == quota.move.replicas().count(replica => quota.covers(replica) and names.has(replica.name))

  count_within(
    quota.move.members(quota.side),
    quota.move.replicas(),
    replica => quota.need.covers(replica) and names.has(replica.name),
  )
}

proof fn count_within(part: [Replica], whole: [Replica], is_counted: fn(Replica) -> Bool) {
  require has_distinct_names(part) and has_distinct_names(whole)
  require every replica in part { whole.has(replica) }
  claim part.count(is_counted) == whole.count(replica => part.has(replica) and is_counted(replica))

  if part.last() is some(last) and whole.find(last) is some(at) {
    rest = part[..part.size - 1]
    count_within(rest, whole, is_counted)
    count_differs_at(
      whole,
      at,
      replica => part.has(replica) and is_counted(replica),
      replica => rest.has(replica) and is_counted(replica),
    )
  }
}
