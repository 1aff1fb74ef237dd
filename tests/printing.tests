// test/importer.sh also runs these in a project that imports the package, so they use no helpers.
import quorum { Level, Need, Outcome, Record, Shortfall, Verdict }
import system { FakeLog }

fn in_zone_b() -> Shortfall {
  Shortfall { need: Need { zone: "b", count: 2 }, available: 1 }
}

test "a level reads as it's written in code" {
  expect "{Level.one} {Level.quorum} {Level.all} {Level.each_quorum}"
    == "one quorum all each_quorum"
  expect "{Level.at_least(3)}" == "at_least(3)"
  expect "{Level.local_one("east")}" == `local_one("east")`
  expect "{Level.local_quorum("[\"é\"\n]")}" == `local_quorum("[\"é\"\n]")`
  expect "{Level.per_zone([("a", 2), ("b", 1)])}" == `per_zone([("a", 2), ("b", 1)])`
}

test "a need and a shortfall give their counts, zone and side" {
  expect "{Need { zone: none, count: 1 }}" == "1 replica"
  expect "{in_zone_b()}" == "needed 2 replicas in zone b, but had 1"
  expect "{Shortfall { ..in_zone_b(), side: :old_cluster }}"
    == "needed 2 replicas in zone b from the old cluster, but had 1"
}

test "a verdict tells a value, a deletion and nothing apart, and hides the value" {
  (value, deletion) = (Record(7, "secret"), Record.deletion(8))
  expect "{Verdict.written}" == "written"
  expect "{Verdict.read(value)}" == "read a value at version 7"
  expect "{Verdict.read(Record(0, ""))}" == "read a value at version 0"
  expect "{Verdict.read(deletion)}" == "read a deletion at version 8"
  expect "{Verdict.read(none)}" == "read nothing"
  expect "{Verdict.superseded(value.fingerprint)}" == "superseded by a value at version 7"
  expect "{Verdict.superseded(deletion.fingerprint)}" == "superseded by a deletion at version 8"
}

test "an outcome gives its verdict and its replicas" {
  found = Outcome { verdict: :read(Record(7, "secret")), confirmed: ["a1", "a3"] }
  expect "{found}" == "read a value at version 7, confirmed by a1, a3"

  failure = Outcome { verdict: :failed([in_zone_b()]), confirmed: ["a1", "a2", "c1", "c2"] }
  expect "{failure}"
    == "failed (needed 2 replicas in zone b, but had 1), confirmed by a1, a2, c1, c2"
}

test "an outcome can be logged" with Log = FakeLog.new() {
  Log.line("{Outcome { verdict: :read(Record(7, "secret")), confirmed: ["a1"] }}")
  expect Log.lines == [`"read a value at version 7, confirmed by a1"`]
}

test "a failure gives each of its shortfalls" {
  verdict = Verdict.failed([
    Shortfall { ..in_zone_b(), side: :new_cluster },
    Shortfall { need: Need { zone: none, count: 1 }, available: 0, side: :joiners },
  ])

  expect "{Outcome { verdict, confirmed: [] }}"
    == "failed (needed 2 replicas in zone b from the new cluster, but had 1; "
      + "needed 1 replica from the joiners, but had 0), confirmed by no replica"
}
