// Writes that replicas missed, kept until they can be delivered.
import bytes { Bytes }
import ./messages { Ask, Message, Reply, RequestId }
import ./records { Fingerprint, Record, is_older }

pub data Hint is Bytes { to: Text, key: List<u8>, record: Record }

// Deliveries go in rounds, so a hint that's always refused can't hold up the others. The first
// `due` records are still to be sent in this round. It works from the back to the front, because
// the map only changes at its back: a new hint goes there, and a removal fills its gap from there.
// So nothing can make a round longer, or move a hint out of it.
type Backlog { records: Map<List<u8>, Record> = Map(), due: Size = 0 }
  claim @due <= @records.size

// Holds the newest missed record for each replica and key.
pub type Hints { backlogs: Map<Text, Backlog> = Map() }

internal fn Hints.new() -> Hints { Hints {} }

pub fn Hints.get(self, replica: Str, key: [u8]) -> read Record? {
  (try @backlogs.get(replica)).records.get(key)
}

pub fn Hints.count(self, replica: Str) -> Size { @backlogs.get(replica)?.records.size else 0 }

// The replicas that have hints waiting.
pub fn Hints.replicas(self) -> List<Text> { @backlogs.keys() }

pub fn Hints.all(self) -> List<Hint> {
  claim every hint in result { @get(hint.to, hint.key) == hint.record }
  claim every replica: Text {
    every key: List<u8> {
      @get(replica, key) is none or any hint in result { hint.to == replica and hint.key == key }
    }
  }

  var hints = List<Hint>()
  for to, backlog in @backlogs {
    for key, record in backlog.records { hints.push(Hint { to, key, record }) }
  }

  hints
}

// Keeps a hint, unless there's a newer one for its replica and key. The coordinator adds its own,
// so this is for restoring saved ones.
pub fn Hints.add(edit self, hint: Hint) {
  claim @covers(hint.to, hint.key, hint.record) and @keeps(old self, [])
  claim @adds_only(old self, [hint])

  if is_older(@get(hint.to, hint.key)?.fingerprint, hint.record.fingerprint) {
    @backlogs.get_or_insert(hint.to, Backlog {}).records[hint.key] = hint.record
  }
}

// Forgets a replica's hints for every key, so it's only for one that has left all of its clusters.
pub fn Hints.drop(edit self, replica: Str) {
  claim every other: Text {
    every key: List<u8> {
      @get(other, key) == if other == replica { none } else { (old self).get(other, key) }
    }
  }

  @backlogs.swap_remove(replica)
}

// Forgets the hint that this reply shows to be no longer needed, if there is one.
internal fn Hints.settle(edit self, reply: Reply) {
  claim @keeps(old self, [reply]) and @adds_only(old self, []) and @is_settled_by(reply)

  edit backlog = @backlogs.get(reply.from) else return
  hinted = backlog.records.get(reply.key) else return
  if is_older(reply.answer.held(), hinted.fingerprint) { return }

  backlog.due = min(backlog.due, backlog.records.size - 1)
  backlog.records.swap_remove(reply.key)
  if backlog.records.is_empty() { @backlogs.swap_remove(reply.from) }
}

// Returns messages for the next few of a replica's hints. Those stay until they're settled.
internal fn Hints.next_batch(edit self, request: RequestId, to: Str, limit: Size) -> List<Message> {
  claim @keeps(old self, []) and @adds_only(old self, [])
  claim (old self).is_batch(result, to, limit)
  claim every message in result { message.request == request }

  edit backlog = @backlogs.get(to) else return []
  var messages = List<Message>()
  size = backlog.records.size
  spec start = backlog.due
  for sent in 0..min(limit, size) {
    invariant messages.size == sent
    invariant backlog.due == wrapped(start - sent, size)
    invariant every i, message in messages {
      message.key == backlog.records.key_at(wrapped(start - 1 - i, size))
    }

    if backlog.due == 0 { backlog.due = size }
    backlog.due -= 1
    ask: Ask = :store(backlog.records.value_at(backlog.due))
    messages.push(Message { request, to, key: backlog.records.key_at(backlog.due), ask })
  }

  prove if limit >= size {
    every at in 0..size {
      messages[wrapped(start - 1 - at, size)].key == backlog.records.key_at(at)
    }
  }

  messages
}

spec fn wrapped(at: Int, size: Int) -> Int {
  if at < 0 { at + size } else { at }
}

// Whether there's a hint that would bring the replica up to this record, or past it.
pub spec fn Hints.covers(self, replica: Text, key: [u8], record: Record) -> Bool {
  not is_older(@get(replica, key)?.fingerprint, record.fingerprint)
}

// Whether each earlier hint is still covered, unless one of these replies shows that it has
// arrived.
pub spec fn Hints.keeps(self, earlier: Hints, replies: [Reply]) -> Bool {
  every replica: Text {
    every key: List<u8> {
      if earlier.get(replica, key) is some(record) {
        @covers(replica, key, record) or any reply in replies {
          reply.from == replica
            and reply.key == key
            and not is_older(reply.answer.held(), record.fingerprint)
        }
      }
    }
  }
}

// Whether each hint is an earlier one, or one of these, so that none is made up or misfiled.
pub spec fn Hints.adds_only(self, earlier: Hints, added: [Hint]) -> Bool {
  every replica: Text {
    every key: List<u8> {
      if @get(replica, key) is some(record) {
        earlier.get(replica, key) == record or any hint in added {
          hint.to == replica and hint.key == key and hint.record == record
        }
      }
    }
  }
}

// Whether no hint is left that the reply shows to have arrived.
pub spec fn Hints.is_settled_by(self, reply: Reply) -> Bool {
  if @get(reply.from, reply.key) is some(record) {
    is_older(reply.answer.held(), record.fingerprint)
  }
}

// Whether the messages ask the replica to store as many of its hints as the limit allows, each
// once.
pub spec fn Hints.is_batch(self, messages: [Message], to: Text, limit: Int) -> Bool {
  messages.size == min(limit, @count(to))
    and (every message in messages {
      message.to == to and message.ask is :store(record) and @get(to, message.key) == record
    })
    and messages.all_distinct(message => message.key)
    and if limit >= @count(to) {
      every key: List<u8> {
        @get(to, key) is none or any message in messages { message.key == key }
      }
    }
}
