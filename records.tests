fn loses_to(a: Record, b: Record) -> Bool { is_older(a.fingerprint, b.fingerprint) }

test "a record gives back its version and value" (version: Int, value: List<u8>) {
  record = Record(version, value)
  expect record.version() == version and record.value() == value
  expect Record.deletion(version).version() == version
  expect Record.deletion(version).value() is none
}

test "a fingerprint holds the start of the value's SHA-256" {
  fingerprint = Record(1, "abc").fingerprint
  expect fingerprint.hash_high == 0xba78_16bf_8f01_cfea
  expect fingerprint.hash_low == 0x4141_40de_5dae_2223
}

test "the greater version wins, even over a deletion" {
  expect loses_to(Record(1, "z"), Record(2, "a"))
  expect loses_to(Record.deletion(1), Record(2, "a"))
  expect loses_to(Record(Int.min_value(), "a"), Record.deletion(Int.max_value()))
}

test "a deletion wins a tie, even with an empty value" {
  expect loses_to(Record(1, each("", "a")), Record.deletion(1))
}

test "two values with one version have one winner" (a: List<u8>, b: List<u8>) {
  (first, second) = (Record(1, a), Record(1, b))
  expect Int(loses_to(first, second)) + Int(loses_to(second, first)) == Int(a != b)
}
