// Versioned values, and the one order that every replica and coordinator sorts them by.
import bytes { Bytes }
import sha256

// A short summary of a record, which is enough to tell which of two records is newer.
pub data Fingerprint is Bytes {
  version: Int,
  is_deletion: Bool,
  // The first 128 bits of the value's SHA-256, or zeros for a deletion.
  hash_high: u64,
  hash_low: u64,
}

// One version of a key: a value, or the fact that it was deleted. Copies share the value's bytes.
pub type Record { pub readonly fingerprint: Fingerprint, contents: Frozen<List<u8>>? }
  claim @fingerprint == fingerprint_of(@fingerprint.version, @contents?.value)

pub Record is Equal
pub Record is Bytes

pub data SentRecord { version: Int, value: List<u8>? }

// The fingerprint isn't sent but worked out again, so a decoded record always matches its own.
pub Record is StandIn {
  fn stand_in(self) -> SentRecord { SentRecord { version: @version(), value: @contents?.value } }

  fn from_stand_in(take sent: SentRecord) -> Record? {
    if sent.value is some(value) {
      Record(sent.version, value)
    } else {
      Record.deletion(sent.version)
    }
  }
}

pub fn Record.new(version: Int, value: [u8]) -> Record {
  claim result.version() == version and result.value() == value
  claim not result.fingerprint.is_deletion
  claim terminates
  claim never panics

  Record { fingerprint: fingerprint_of(version, value), contents: Frozen.of(copy value) }
}

// A deletion is written like any other record, so that repair can't bring the old value back.
pub fn Record.deletion(version: Int) -> Record {
  claim result.version() == version and result.value() is none
  claim result.fingerprint.is_deletion

  Record { fingerprint: fingerprint_of(version, none), contents: none }
}

fn fingerprint_of(version: Int, value: [u8]?) -> Fingerprint {
  contents = value else return Fingerprint { version, is_deletion: true, hash_high: 0, hash_low: 0 }
  hash = sha256.sha256(contents)
  hash_high = hash.be64(0) else panic("a SHA-256 hash has 32 bytes")
  hash_low = hash.be64(8) else panic("a SHA-256 hash has 32 bytes")
  Fingerprint { version, is_deletion: false, hash_high, hash_low }
}

pub fn Record.version(self) -> Int { @fingerprint.version }

// Returns none for a deletion.
pub fn Record.value(self) -> [u8]? { (try @contents).value[..] }

// Whether this record should replace the one that a replica holds, for a store that keeps its
// fingerprints apart from its values.
pub fn Record.replaces(self, held: Fingerprint?) -> Bool { is_older(held, @fingerprint) }

// Whether a gives way to b, where none stands for a key that was never written. The greater version
// wins. A tie goes to a deletion, and then to the greater hash.
pub fn is_older(a: Fingerprint?, b: Fingerprint?) -> Bool {
  claim if a is some(first) and b is some(second) and first.version != second.version {
    result == (first.version < second.version)
  }

  claim if a is some(first)
      and b is some(second)
      and first.version == second.version
      and first.is_deletion != second.is_deletion {
    result == second.is_deletion
  }

  claim if a is none or b is none { result == (b is not none) }

  second = b else return false
  first = a else return true
  if first.version != second.version { return first.version < second.version }
  if first.is_deletion != second.is_deletion { return second.is_deletion }
  if first.hash_high != second.hash_high { return first.hash_high < second.hash_high }
  first.hash_low < second.hash_low
}

// Of any different fingerprints exactly one is the newest, whatever order they're compared in.
pub proof fn order_is_total(a: Fingerprint?, b: Fingerprint?, c: Fingerprint?) {
  claim (a != b) == (is_older(a, b) or is_older(b, a))
  claim not (is_older(a, b) and is_older(b, a))
  claim if is_older(a, b) and is_older(b, c) { is_older(a, c) }
}
