// What a coordinator and a replica say to each other. Any of it may be lost, repeated or reordered.
import bytes { Bytes }
import ./records { Fingerprint, Record }

// The session tells one run of a coordinator from the others, so that a reply that was meant for an
// earlier run can't be counted.
pub data RequestId { session: Int, number: Int }

// A write, a repair and a hint are all a `store`.
pub type Ask = send_record | send_fingerprint | store(Record)

pub data Message is Bytes { request: RequestId, to: Text, key: List<u8>, ask: Ask }

// What the replica holds once it has done as it was asked, or none if the key was never written.
// `failed` says that it couldn't do it, or couldn't be reached.
pub type Answer = record(Record?) | fingerprint(Fingerprint?) | failed

pub data Reply is Bytes { request: RequestId, from: Text, key: List<u8>, answer: Answer }

pub fn Message.reply(self, take answer: Answer) -> Reply {
  Reply { request: @request, from: @to, key: @key, answer }
}

// The fingerprint of the record that the answer shows its replica to hold, if it shows one.
pub fn Answer.held(self) -> Fingerprint? {
  match self {
    :record(record) => record?.fingerprint
    :fingerprint(fingerprint) => fingerprint
    :failed => none
  }
}
