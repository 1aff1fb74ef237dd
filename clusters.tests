test "a cluster needs a replica" { expect Cluster([]) fails :no_replicas }

test "a name can't be used twice, even in different zones" {
  replicas = [
    Replica { name: "x", zone: "east" },
    Replica { name: "y", zone: "east" },
    Replica { name: "x", zone: "west" },
  ]

  expect Cluster(replicas) fails :repeated_name("x")
  expect "{ClusterError.repeated_name("x")}" == "two replicas are named x"
}
