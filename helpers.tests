import ./clusters { Cluster, Replica }

// Makes a cluster from names such as "a1 a2 b1", whose first letters are their zones.
pub fn cluster_of(names: Str) -> Cluster {
  Cluster(names.words().map(name => Replica { name, zone: name.first_bytes(1) }))
}
