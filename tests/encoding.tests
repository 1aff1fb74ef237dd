import bytes
import quorum { Answer, Ask, Fingerprint, Hint, Message, Record, Reply, RequestId }

fn record_of(version: Int, value: List<u8>?) -> Record {
  if value is some(contents) { Record(version, contents) } else { Record.deletion(version) }
}

test "messages, replies and hints read back as they were" (
  request: RequestId,
  name: Text,
  key: List<u8>,
  version: Int,
  value: List<u8>?,
) {
  record = record_of(version, value)
  for ask in [Ask.send_record, :send_fingerprint, :store(record)] {
    message = Message { request, to: name, key, ask }
    expect bytes.try_decode<Message>(bytes.encode(message)) == message
  }

  answers: List<Answer> = [
    :record(record),
    :record(none),
    :fingerprint(record.fingerprint),
    :fingerprint(none),
    :failed,
  ]

  for answer in answers {
    reply = Reply { request, from: name, key, answer }
    expect bytes.try_decode<Reply>(bytes.encode(reply)) == reply
  }

  hint = Hint { to: name, key, record }
  expect bytes.try_decode<Hint>(bytes.encode(hint)) == hint
}

test "a replica can save a record, or its fingerprint alone" (version: Int, value: List<u8>?) {
  record = record_of(version, value)
  expect bytes.try_decode<Record>(bytes.encode(record)) == record

  saved = bytes.try_decode<Fingerprint>(bytes.encode(record.fingerprint))
  expect saved == record.fingerprint
  expect record.replaces(none) and not record.replaces(saved)
}

test "an empty value doesn't turn into a deletion" {
  hint = Hint { to: "a", key: [], record: Record(1, "") }
  expect bytes.try_decode<Hint>(bytes.encode(hint))?.record == Record(1, "")
}

test "a fingerprint's reply is short, however long the value is" {
  answer = Answer.fingerprint(Record(1, "x".repeat(1_000_000)).fingerprint)
  reply = Reply { request: RequestId { session: 1, number: 1 }, from: "a1", key: ['k'], answer }
  expect bytes.encode(reply).size < 100
}

test "damaged bytes never give a record that belies its fingerprint" (at: u8, byte: u8) {
  var encoded = bytes.encode(Hint { to: "a1", key: ['k'], record: Record(7, "some value") })
  encoded[Int(at) % encoded.size] = byte
  record = bytes.try_decode<Hint>(encoded)?.record else return
  expect record == record_of(record.version(), record.value().map(value => copy value))
}
