// Consistency levels: how many replicas have to confirm a request, and in which zones.
import ./clusters { Cluster, Replica }

pub type Level =
  | one
  | at_least(Int)
  | quorum  // More than half of all the replicas.
  | all
  | local_one(Text)              // One replica in this zone.
  | local_quorum(Text)           // More than half of this zone's replicas.
  | each_quorum                  // More than half of the replicas in every zone.
  | per_zone(List<(Text, Int)>)  // At least so many in each of these zones.

// Other packages can't print a type that holds text unless it has a line like this.
pub Level is Shown {
  fn text(self) -> Text {
    match self {
      :one => "one"
      :at_least(count) => "at_least({count})"
      :quorum => "quorum"
      :all => "all"
      :local_one(zone) => "local_one({quoted(zone)})"
      :local_quorum(zone) => "local_quorum({quoted(zone)})"
      :each_quorum => "each_quorum"
      :per_zone(counts) => "per_zone({counts})"
    }
  }
}

// Quotes and escapes a zone just as a list does.
fn quoted(zone: Str) -> Text { "{[zone]}".trim_prefix("[").trim_suffix("]") }

// A number of replicas from one zone, or from anywhere if the zone is none.
pub data Need { zone: Text?, count: Int }

pub Need is Shown {
  fn text(self) -> Text {
    replicas = @count.with_noun("replica", "replicas")
    if @zone is some(zone) { "{replicas} in zone {zone}" } else { replicas }
  }
}

pub type LevelError = needs_nobody | too_few_replicas(Need)

pub LevelError is Shown {
  fn text(self) -> Text {
    match self {
      :needs_nobody => "a level has to need at least one replica, and one from each zone it names"
      :too_few_replicas(need) => {
        place = if need.zone is some(zone) { "zone {zone}" } else { "the cluster" }
        "the level needs {need.count.with_noun("replica", "replicas")}, but {place} has fewer"
      }
    }
  }
}

// What the level asks of this cluster. It fails if that's nothing, or more than the cluster has.
pub fn Level.needs(self, cluster: Cluster) -> List<Need> fails LevelError {
  claim succeeds == @suits(cluster)
  claim if succeeds {
    every names: List<Text> {
      @is_met_by(names, cluster) == every need in result { need.is_met_by(names, cluster) }
    }
  }

  claim if succeeds {
    every replica in cluster.replicas() {
      @reaches(replica.zone) == any need in result { need.covers(replica) }
    }
  }

  claim if succeeds {
    result.size > 0 and every need in result { need.count >= 1 }
  }

  replicas = cluster.replicas()
  needs = @unchecked_needs(replicas)

  // These are worked out from the cluster, so it always has enough replicas for them.
  if self is :one | :quorum | :all | :each_quorum { return needs }
  if needs.is_empty() or needs.any(need => need.count < 1) { fail :needs_nobody }
  for need in needs {
    if replicas.count(replica => need.covers(replica)) < need.count { fail :too_few_replicas(need) }
  }

  needs
}

fn Level.unchecked_needs(self, replicas: [Replica]) -> List<Need> {
  match self {
    :one => [Need { zone: none, count: 1 }]
    :at_least(count) => [Need { zone: none, count }]
    :quorum => [Need { zone: none, count: replicas.size / 2 + 1 }]
    :all => [Need { zone: none, count: replicas.size }]
    :local_one(zone) => [Need { zone, count: 1 }]
    :local_quorum(zone) => [majority_in(zone, replicas)]
    :each_quorum => majority_in_each_zone(replicas)
    :per_zone(counts) => counts.map(((zone, count)) => Need { zone, count })
  }
}

fn majority_in(zone: Str, replicas: [Replica]) -> Need {
  Need { zone, count: replicas.count(replica => replica.zone == zone) / 2 + 1 }
}

fn majority_in_each_zone(replicas: [Replica]) -> List<Need> {
  claim every replica in replicas { result.has(majority_in(replica.zone, replicas)) }
  claim every need in result {
    any replica in replicas { need == majority_in(replica.zone, replicas) }
  }

  var needs = List<Need>()
  for replica in replicas {
    if not needs.any(need => need.zone == replica.zone) {
      needs.push(majority_in(replica.zone, replicas))
    }
  }

  needs
}

internal fn Need.covers(self, replica: Replica) -> Bool { @zone is none or @zone == replica.zone }

// What each level means, for claims. These count the cluster's replicas and not the names, so a
// name that's repeated or unknown adds nothing.
pub spec fn Level.is_met_by(self, names: [Text], cluster: Cluster) -> Bool {
  replicas = cluster.replicas()
  named = replicas.count(replica => names.has(replica.name))
  match self {
    :one => named >= 1
    :at_least(count) => named >= count
    :quorum => 2 * named > replicas.size
    :all => named == replicas.size
    :local_one(zone) => named_in(zone, names, replicas) >= 1
    :local_quorum(zone) => is_majority_in(zone, names, replicas)
    :each_quorum => every replica in replicas { is_majority_in(replica.zone, names, replicas) }
    :per_zone(counts) => every wanted in counts { named_in(wanted.0, names, replicas) >= wanted.1 }
  }
}

// Whether the level asks for at least one replica, in each zone that it names, and for no more than
// there are.
pub spec fn Level.suits(self, cluster: Cluster) -> Bool {
  replicas = cluster.replicas()
  match self {
    :one | :quorum | :all | :each_quorum => true
    :at_least(count) => 1 <= count <= replicas.size
    :local_one(zone) | :local_quorum(zone) => size_of(zone, replicas) >= 1
    :per_zone(counts) => {
      counts.size > 0 and every wanted in counts { 1 <= wanted.1 <= size_of(wanted.0, replicas) }
    }
  }
}

// Whether this zone's replicas count toward the level.
pub spec fn Level.reaches(self, zone: Text) -> Bool {
  match self {
    :one | :at_least(_) | :quorum | :all | :each_quorum => true
    :local_one(local) | :local_quorum(local) => zone == local
    :per_zone(counts) => any wanted in counts { wanted.0 == zone }
  }
}

pub spec fn size_of(zone: Text, replicas: [Replica]) -> Int {
  replicas.count(replica => replica.zone == zone)
}

pub spec fn named_in(zone: Text, names: [Text], replicas: [Replica]) -> Int {
  replicas.count(replica => replica.zone == zone and names.has(replica.name))
}

pub spec fn is_majority_in(zone: Text, names: [Text], replicas: [Replica]) -> Bool {
  2 * named_in(zone, names, replicas) > size_of(zone, replicas)
}

pub spec fn Need.is_met_by(self, names: [Text], cluster: Cluster) -> Bool {
  cluster.replicas().count(replica => @covers(replica) and names.has(replica.name)) >= @count
}

// A level that's accepted is met once every replica has confirmed, and never before one has.
pub proof fn accepted_level_is_fair(level: Level, cluster: Cluster, names: [Text]) {
  require level.suits(cluster)
  claim if every replica in cluster.replicas() { names.has(replica.name) } {
    level.is_met_by(names, cluster)
  }

  claim if level.is_met_by(names, cluster) {
    any replica in cluster.replicas() { names.has(replica.name) }
  }
}
