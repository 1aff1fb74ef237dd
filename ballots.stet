// Counts confirmations against a level. A request has a vote for each of its cluster's replicas, in
// the cluster's order, so no replica can be counted twice.
import ./clusters { Cluster, Replica }
import ./levels { Level, LevelError, Need }

// A need that can't be met, and how many of its replicas had confirmed or still could have.
pub data Shortfall { need: Need, available: Int }

pub type Ballot {
  pub readonly cluster: Cluster,
  pub readonly level: ProofOnly<Level>,
  needs: List<Need>,
}
  claim every names: List<Text> {
    @level.is_met_by(names, @cluster) == every need in @needs { need.is_met_by(names, @cluster) }
  }
  claim any replica in @cluster.replicas() { @level.reaches(replica.zone) }
  claim every replica in @cluster.replicas() {
    @level.reaches(replica.zone) == any need in @needs { need.covers(replica) }
  }

pub fn Ballot.new(cluster: Cluster, level: Level) -> Ballot fails LevelError {
  claim succeeds == level.suits(cluster)
  claim if succeeds { result.cluster == cluster and result.level == level }

  Ballot { cluster, level: proof_only(level), needs: level.needs(cluster) }
}

pub fn Ballot.replicas(self) -> [Replica] { @cluster.replicas() }

// Whether this replica's vote could help to meet the level.
pub fn Ballot.involves(self, replica: Replica) -> Bool {
  claim if @replicas().has(replica) { result == @level.reaches(replica.zone) }

  @needs.any(need => need.covers(replica))
}

pub fn Ballot.is_met(self, votes: [Bool]) -> Bool {
  require votes.size == @replicas().size
  claim result == @level.is_met_by(@voters(votes), @cluster)
  claim if not result { @needs_more_than(votes) }

  @needs.all(need => @count(need, votes) >= need.count)
}

pub fn Ballot.shortfalls(self, votes: [Bool]) -> List<Shortfall> {
  require votes.size == @replicas().size

  @needs
    .map(need => Shortfall { need, available: @count(need, votes) })
    .filter(shortfall => shortfall.available < shortfall.need.count)
}

// The names of the replicas whose votes are true.
pub fn Ballot.voters(self, votes: [Bool]) -> List<Text> {
  require votes.size == @replicas().size
  claim every at, replica in @replicas() { result.has(replica.name) == votes[at] }
  claim every name in result {
    any replica in @replicas() { replica.name == name }
  }

  claim every j in 0..result.size {
    every i in 0..j { result[i] != result[j] }
  }

  var names = List<Text>()
  for at, replica in @replicas() {
    if votes[at] { names.push(replica.name) }
  }

  names
}

fn Ballot.count(self, need: Need, votes: [Bool]) -> Int {
  require votes.size == @replicas().size
  spec names = @voters(votes)
  claim result == @replicas().count(replica => need.covers(replica) and names.has(replica.name))

  var count = 0
  for at, replica in @replicas() {
    if votes[at] and need.covers(replica) { count += 1 }
  }

  count
}

// Whether each set of replicas that would meet the level includes one whose vote counts, and is
// false.
pub spec fn Ballot.needs_more_than(self, votes: [Bool]) -> Bool {
  every names: List<Text> {
    if @level.is_met_by(names, @cluster) {
      any at, replica in @replicas() {
        names.has(replica.name) and @level.reaches(replica.zone) and votes.get(at) == false
      }
    }
  }
}
