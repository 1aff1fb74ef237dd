import system { FakeLog, FakeStdout }

test "a read and a hint bring the replicas that were down up to date" {
  var stdout = FakeStdout.new()
  code = with Console = edit stdout, Log = FakeLog.new() { main() }
  expect code == 0
  expect stdout.out.utf8_lossy() == """
    write "hello" at each_quorum
      written, confirmed by e1, e2, e3, w1, w2

    down: e1, w2
    write "bonjour" at quorum
      written, confirmed by e2, e3, w1
      kept a hint for e1
      kept a hint for w2
    read at each_quorum
      failed, with only 1 of the 2 needed in west
      now e1 v1, e2 v2, e3 v2, w1 v2, w2 v1

    all are up
    read at local_quorum("east")
      "bonjour", confirmed by e2, e3
      now e1 v2, e2 v2, e3 v2, w1 v2, w2 v1
    deliver 1 hint to w2
      now e1 v2, e2 v2, e3 v2, w1 v2, w2 v2

    """
}
