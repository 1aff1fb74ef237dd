// The replica's side: how it answers a message, and when it replaces what it holds.
import ./messages { Answer, Ask, Message, Reply }
import ./records { Record, is_older }

// If there's a record to save, it has to be stored durably before the answer is sent.
pub data Response { save: Record?, answer: Answer }

// Decides what a replica does, given the record that it holds for the message's key. Nothing else
// may write that key between reading `held` and saving.
pub fn Response.to(ask: Ask, held: Record?) -> Response {
  // It saves just the records that it's asked to store and that are newer than its own.
  claim match ask {
    :store(record) if is_older(held?.fingerprint, record.fingerprint) => result.save == record
    else => result.save is none
  }

  // The answer is true of what the replica holds afterward.
  claim result.answer == match ask {
    :send_record => Answer.record(held)
    else => Answer.fingerprint(result.save?.fingerprint else held?.fingerprint)
  }

  match ask {
    :send_record => Response { save: none, answer: :record(held) }
    :store(record) if record.replaces(held?.fingerprint) => {
      Response { save: record, answer: :fingerprint(record.fingerprint) }
    }
    :store(_) | :send_fingerprint => Response {
      save: none,
      answer: :fingerprint(held?.fingerprint),
    }
  }
}

// A replica that keeps its records in memory, for a cache, a test or a first try.
pub type MemoryReplica { records: Map<List<u8>, Record> }

pub fn MemoryReplica.new() -> MemoryReplica { MemoryReplica { records: Map() } }

pub fn MemoryReplica.get(self, key: [u8]) -> read Record? { @records.get(key) }

// Every key that it holds a record for, including those that were deleted.
pub fn MemoryReplica.keys(self) -> List<List<u8>> {
  claim every key: List<u8> { result.has(key) == (@get(key) is not none) }

  @records.keys()
}

pub fn MemoryReplica.handle(edit self, message: Message) -> Reply {
  // No message loses a key, or takes one back to an earlier version.
  claim every key: List<u8> {
    if (old self).get(key) is some(before) {
      @get(key) is some(after)
        and after.version() >= before.version()
        and not is_older(after.fingerprint, before.fingerprint)
    }
  }

  claim every key: List<u8> { key == message.key or @get(key) == (old self).get(key) }
  claim result.request == message.request
    and result.from == message.to
    and result.key == message.key
  claim result.answer == Response.to(message.ask, (old self).get(message.key)).answer
  claim result.answer.held() == @get(message.key)?.fingerprint
  claim if message.ask is :store(record) { not is_older(result.answer.held(), record.fingerprint) }
  claim terminates
  claim never panics

  Response { save, answer } = Response.to(message.ask, @records.get(message.key))
  if take save is some(record) { @records[message.key] = record }
  message.reply(answer)
}
