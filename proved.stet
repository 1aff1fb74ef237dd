// Laws that span several calls, above all that a read never goes back in time. This file is only
// here for its proofs, and the package's users can't import it.
import bytes
import ./clusters { Cluster }
import ./hints { Hint }
import ./levels { Level }
import ./messages { Message, Reply }
import ./overlap { levels_overlap, order_is_ignored, voters_overlap }
import ./quorum { Coordinator }
import ./reads { is_sound_read }
import ./records { Fingerprint, Record, is_older }
import ./replicas { MemoryReplica }
import ./requests { Outcome, Request }
import ./writes { is_sound_write }

// Whatever is sent or saved reads back as it was.
pub proof fn encodings_read_back(
  message: Message,
  reply: Reply,
  hint: Hint,
  record: Record,
  fingerprint: Fingerprint,
) {
  claim bytes.try_decode<Message>(bytes.encode(message)) == message
  claim bytes.try_decode<Reply>(bytes.encode(reply)) == reply
  claim bytes.try_decode<Hint>(bytes.encode(hint)) == hint
  claim bytes.try_decode<Record>(bytes.encode(record)) == record
  claim bytes.try_decode<Fingerprint>(bytes.encode(fingerprint)) == fingerprint
}

// A level that's accepted is met once every replica has confirmed, and never before one has.
pub proof fn accepted_level_is_fair(level: Level, cluster: Cluster, names: [Text]) {
  require level.suits(cluster)
  claim if every replica in cluster.replicas() { names.has(replica.name) } {
    level.is_met_by(names, cluster)
  }

  claim if level.is_met_by(names, cluster) {
    any replica in cluster.replicas() { names.has(replica.name) }
  }
}

// Delivering a replica's hints gives it every write that it missed, and leaves it none.
pub fn deliver_all(edit coordinator: Coordinator, edit replica: MemoryReplica, name: Str) {
  claim every key: List<u8> {
    coordinator.hints.get(name, key) is none
      and not is_older(
        replica.get(key)?.fingerprint,
        (old coordinator).hints.get(name, key)?.fingerprint,
      )
  }

  messages = coordinator.deliver_hints(name, limit: coordinator.hints.count(name))
  for sent, message in messages {
    invariant coordinator.hints.adds_only((old coordinator).hints, [])
    invariant identical(coordinator.unfinished(), (old coordinator).unfinished())
    invariant every done in messages[..sent] {
      coordinator.hints.get(name, done.key) is none
        and not is_older(
          replica.get(done.key)?.fingerprint,
          (old coordinator).hints.get(name, done.key)?.fingerprint,
        )
    }

    _ = coordinator.receive(replica.handle(message))
  }
}

// A read is at least as new as a write that succeeded before it began.
pub proof fn read_sees_earlier_write(
  write: Request,
  written: Outcome,
  record: Record,
  later: Request,
  outcome: Outcome,
) {
  require is_sound_write(written, write, write.heard, record)
  require is_sound_read(outcome, later, later.heard)
  require is_safely_after(later, write)
  claim outcome.verdict is :read(found) and not is_older(found?.fingerprint, record.fingerprint)

  share_a_replica(write, written.confirmed, later, outcome.confirmed)
}

// A read is at least as new as a read that succeeded before it began.
pub proof fn read_sees_earlier_read(
  earlier: Request,
  first: Outcome,
  later: Request,
  second: Outcome,
) {
  require is_sound_read(first, earlier, earlier.heard)
  require is_sound_read(second, later, later.heard)
  require is_safely_after(later, earlier)
  claim first.verdict is :read(before)
    and second.verdict is :read(after)
    and not is_older(after?.fingerprint, before?.fingerprint)

  share_a_replica(earlier, first.confirmed, later, second.confirmed)
}

// The two requests have the same replicas, in any order, and levels that overlap. No replica told
// the later one of something older than it had told the earlier, since replicas only move forward.
pub spec fn is_safely_after(later: Request, earlier: Request) -> Bool {
  earlier.ballot.scope is :cluster(_)
    and later.ballot.scope is :cluster(_)
    and is_permutation(later.ballot.replicas(), earlier.ballot.replicas())
    and levels_overlap(earlier.ballot.level, later.ballot.level, earlier.ballot.replicas())
    and every before in earlier.heard {
      every after in later.heard {
        if earlier.is_answered_by(before, before.from)
            and later.is_answered_by(after, before.from) {
          not is_older(after.answer.held(), before.answer.held())
        }
      }
    }
}

proof fn share_a_replica(a: Request, a_names: [Text], b: Request, b_names: [Text]) {
  require a.ballot.scope is :cluster(_) and b.ballot.scope is :cluster(_)
  require a.is_met_by(a_names) and b.is_met_by(b_names)
  require is_permutation(b.ballot.replicas(), a.ballot.replicas())
  require levels_overlap(a.ballot.level, b.ballot.level, a.ballot.replicas())
  claim any name in a_names { b_names.has(name) }

  order_is_ignored(b.ballot.level, b_names, b.ballot.cluster, a.ballot.cluster)
  voters_overlap(a.ballot.level, a_names, b.ballot.level, b_names, a.ballot.cluster)
}
