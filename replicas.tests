import ./messages { RequestId }

const request = RequestId { session: 1, number: 7 }

fn MemoryReplica.ask(edit self, ask: Ask) -> Answer {
  @handle(Message { request, to: "a", key: copy "k".bytes, ask }).answer
}

test "a reply names its request, its replica and its key" {
  var replica = MemoryReplica()
  reply = replica.handle(Message { request, to: "a", key: [1, 2], ask: :send_record })
  expect reply == Reply { request, from: "a", key: [1, 2], answer: :record(none) }
}

test "a replica answers with what it has stored" {
  var replica = MemoryReplica()
  record = Record(1, "one")
  expect replica.ask(:send_fingerprint) == :fingerprint(none)
  expect replica.ask(:store(record)) == :fingerprint(record.fingerprint)
  expect replica.ask(:send_fingerprint) == :fingerprint(record.fingerprint)
  expect replica.ask(:send_record) == :record(record)
}

test "a late repair leaves a newer value or deletion alone, and says what's there" {
  var replica = MemoryReplica()
  newer = each(Record(2, "two"), Record.deletion(2))
  _ = replica.ask(:store(newer))
  expect replica.ask(:store(Record(1, "one"))) == :fingerprint(newer.fingerprint)
  expect replica.get("k") == newer
}

test "a replica lists a key that was deleted, so that the deletion can be handed over" {
  var replica = MemoryReplica()
  expect replica.keys().is_empty()
  _ = replica.ask(:store(Record.deletion(1)))
  expect replica.keys() == [copy "k".bytes]
}

type Version = Int where 0 <= it <= 2

test "replicas agree whatever order the writes come in" (writes: List<(Version, u8?)>) {
  records = writes.map(((version, byte)) => {
    if byte is some(value) { Record(version, [value]) } else { Record.deletion(version) }
  })

  var forward = MemoryReplica(), backward = MemoryReplica()
  for record in records { _ = forward.ask(:store(record)) }
  for record in reverse records { _ = backward.ask(:store(record)) }
  expect forward.get("k") == backward.get("k")
  expect forward.get("k")?.version() == records.map(record => record.version()).max()
}
