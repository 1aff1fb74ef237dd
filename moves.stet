// A change from one cluster to another, which may share all, some or none of their replicas.
import ./clusters { Cluster, Replica }

// The joiners are the replicas that are only in the new cluster.
pub type Side = old_cluster | new_cluster | joiners

pub type Move {
  pub readonly old_cluster: Cluster,
  pub readonly new_cluster: Cluster,
  internal readonly everyone: Cluster,
  // Whether each of `everyone` is in the new cluster, so that counting votes compares no names.
  is_in_new: Frozen<List<Bool>>,
}
  claim @everyone.replicas() == @old_cluster.replicas() + joiners_of(@old_cluster, @new_cluster)
  claim @is_in_new.value
    == @everyone.replicas().map(replica => @new_cluster.replicas().has(replica))

pub type MoveError = changed_zone(Text)

pub MoveError is Shown {
  fn text(self) -> Text {
    :changed_zone(name) = self
    "replica {name} has different zones in the two clusters"
  }
}

pub fn Move.new(old_cluster: Cluster, new_cluster: Cluster) -> Move fails MoveError {
  claim fails == any before in old_cluster.replicas() {
    any after in new_cluster.replicas() { before.name == after.name and before.zone != after.zone }
  }

  claim if succeeds {
    result.old_cluster == old_cluster and result.new_cluster == new_cluster
  }

  for before in old_cluster.replicas() {
    if new_cluster.replicas().any(after => before.name == after.name and before != after) {
      fail :changed_zone(before.name)
    }
  }

  joiners = new_cluster.replicas().filter(replica => not old_cluster.replicas().has(replica))
  everyone = old_cluster.followed_by(joiners)
  is_in_new = Frozen.of(everyone.replicas().map(replica => new_cluster.replicas().has(replica)))
  Move { old_cluster, new_cluster, everyone, is_in_new }
}

// The old cluster's replicas, and then the joiners as the new cluster lists them.
pub fn Move.replicas(self) -> [Replica] { @everyone.replicas() }

// The replicas that are only in the new cluster.
pub fn Move.joiners(self) -> [Replica] {
  claim result == joiners_of(@old_cluster, @new_cluster)

  @replicas()[@old_cluster.replicas().size..]
}

// Whether the replica at this position in the move's order is on that side.
internal fn Move.is_on(self, side: Side, at: Int) -> Bool {
  require 0 <= at < @replicas().size
  claim result == @members(side).has(@replicas()[at])

  match side {
    :old_cluster => at < @old_cluster.replicas().size
    :new_cluster => @is_in_new.value[at]
    :joiners => at >= @old_cluster.replicas().size
  }
}

internal spec fn Move.members(self, side: Side) -> [Replica] {
  match side {
    :old_cluster => @old_cluster.replicas()
    :new_cluster => @new_cluster.replicas()
    :joiners => @joiners()
  }
}

spec fn joiners_of(old_cluster: Cluster, new_cluster: Cluster) -> [Replica] {
  new_cluster.replicas().filter(replica => not old_cluster.replicas().has(replica))
}
