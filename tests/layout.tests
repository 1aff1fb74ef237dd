// The exact bytes that earlier releases saved and sent. A round trip can't notice a change to
// these, but a hint on disk or a replica that hasn't been upgraded would. Add to them, and never
// edit them.
import bytes { Bytes }
import codec
import quorum { Answer, Ask, Hint, Message, Record, Reply, RequestId }

const request = RequestId { session: 300, number: 2 }

fn expect_layout<T: Bytes<bytes.Anywhere> + Equal + Owned>(value: T, hex: Str) {
  saved = codec.from_hex(hex) else panic("{hex} isn't hex")
  expect bytes.try_decode<T>(saved) == value
  expect codec.hex(bytes.encode(value)) == hex
}

fn asking(take ask: Ask) -> Message { Message { request, to: "a1", key: ['k'], ask } }

fn answering(take answer: Answer) -> Reply { Reply { request, from: "a1", key: ['k'], answer } }

test "a record's bytes haven't changed" {
  expect_layout(Record(7, "abc"), "829491e6e84361626307")
  expect_layout(Record(7, ""), "829491e6e84007")
  expect_layout(Record.deletion(-8), "829491e6e8e027")
}

test "a fingerprint's bytes haven't changed" {
  expect_layout(
    Record(7, "abc").fingerprint,
    "848246e6e848e9f2f100071feacf018fbf1678ba1f2322ae5dde404141",
  )
  expect_layout(Record.deletion(-8).fingerprint, "848246e6e848e9f2f101270000")
}

test "a hint's bytes haven't changed" {
  hint = Hint { to: "a1", key: ['k'], record: Record(7, "abc") }
  expect_layout(hint, "83fc01610a79a0829491e6e84361626307426131416b")
}

test "a message's bytes haven't changed" {
  start = "84610a183779a060d042613182766ba88f02192c01416b"
  expect_layout(asking(:send_record), "{start}c0c071")
  expect_layout(asking(:send_fingerprint), "{start}c0393d")
  expect_layout(asking(:store(Record(7, "abc"))), "{start}c1c97b829491e6e84361626307")
}

test "a reply's bytes haven't changed" {
  start = "84b81518375f9d79a042613182766ba88f02192c01"
  record = Record(7, "abc")
  expect_layout(answering(:record(record)), "{start}c1fc01829491e6e84361626307416b")
  expect_layout(answering(:record(none)), "{start}c1fc01e0416b")
  expect_layout(
    answering(:fingerprint(record.fingerprint)),
    "{start}c1f7fe848246e6e848e9f2f100071feacf018fbf1678ba1f2322ae5dde404141416b",
  )
  expect_layout(answering(:fingerprint(none)), "{start}c1f7fee0416b")
  expect_layout(answering(:failed), "{start}c0182f416b")
}
