// The replicas that keep a key, and the zones that they're in.

pub data Replica { name: Text, zone: Text }

// Copies share the list, so each request can keep the cluster that it began with.
pub type Cluster { listed: Frozen<List<Replica>> }
  claim @listed.size > 0
  claim has_distinct_names(@listed.value)

pub type ClusterError = no_replicas | repeated_name(Text)

pub ClusterError is Shown {
  fn text(self) -> Text {
    match self {
      :no_replicas => "a cluster needs at least one replica"
      :repeated_name(name) => "two replicas are named {name}"
    }
  }
}

// List the nearest replicas first, since a read asks the first one that it can for the full value.
pub fn Cluster.new(replicas: [Replica]) -> Cluster fails ClusterError {
  claim succeeds == (replicas.size > 0 and has_distinct_names(replicas))
  claim if succeeds { result.replicas() == replicas }

  if replicas.is_empty() { fail :no_replicas }
  for at, replica in replicas {
    if replicas[..at].any(earlier => earlier.name == replica.name) {
      fail :repeated_name(replica.name)
    }
  }

  Cluster { listed: Frozen.of(copy replicas) }
}

pub fn Cluster.replicas(self) -> [Replica] { @listed.value }

internal fn Cluster.followed_by(self, others: [Replica]) -> Cluster {
  proved require has_distinct_names(@replicas() + others)
  claim result.replicas() == @replicas() + others

  Cluster { listed: Frozen.of(@replicas() + others) }
}

internal fn Cluster.position(self, name: Str) -> Int? {
  @replicas().find_where(replica => replica.name == name)
}

pub spec fn has_distinct_names(replicas: [Replica]) -> Bool {
  replicas.all_distinct(replica => replica.name)
}
