// Laws that span several calls, above all that a read never goes back in time. This file is only
// here for its proofs, and the package's users can't import it.
import bytes
import ./clusters { Replica }
import ./hints { Hint }
import ./messages { Message, Reply }
import ./moves { Move }
import ./overlap { levels_overlap, order_is_ignored, voters_overlap }
import ./quorum { Coordinator }
import ./reads { is_sound_read }
import ./records { Fingerprint, Record, is_older }
import ./replicas { MemoryReplica }
import ./requests { Outcome, Request }
import ./writes { is_sound_write }

// Whatever is sent or saved reads back as it was.
pub proof fn encodings_read_back(
  message: Message,
  reply: Reply,
  hint: Hint,
  record: Record,
  fingerprint: Fingerprint,
) {
  claim bytes.try_decode<Message>(bytes.encode(message)) == message
  claim bytes.try_decode<Reply>(bytes.encode(reply)) == reply
  claim bytes.try_decode<Hint>(bytes.encode(hint)) == hint
  claim bytes.try_decode<Record>(bytes.encode(record)) == record
  claim bytes.try_decode<Fingerprint>(bytes.encode(fingerprint)) == fingerprint
}

// Delivering a replica's hints gives it every write that it missed, and leaves it none.
pub fn deliver_all(edit coordinator: Coordinator, edit replica: MemoryReplica, name: Str) {
  claim every key: List<u8> {
    coordinator.hints.get(name, key) is none
      and not is_older(
        replica.get(key)?.fingerprint,
        (old coordinator).hints.get(name, key)?.fingerprint,
      )
  }

  messages = coordinator.deliver_hints(name, limit: coordinator.hints.count(name))
  for sent, message in messages {
    invariant coordinator.hints.adds_only((old coordinator).hints, [])
    invariant identical(coordinator.unfinished(), (old coordinator).unfinished())
    invariant every done in messages[..sent] {
      coordinator.hints.get(name, done.key) is none
        and not is_older(
          replica.get(done.key)?.fingerprint,
          (old coordinator).hints.get(name, done.key)?.fingerprint,
        )
    }

    _ = coordinator.receive(replica.handle(message))
  }
}

// A read is at least as new as a write that succeeded before it began.
pub proof fn read_sees_earlier_write(
  write: Request,
  written: Outcome,
  record: Record,
  later: Request,
  outcome: Outcome,
) {
  require is_sound_write(written, write, write.heard, record)
  require is_sound_read(outcome, later, later.heard)
  require is_safely_after(later, write)
  claim outcome.verdict is :read(found) and not is_older(found?.fingerprint, record.fingerprint)

  share_a_replica(write, written.confirmed, later, outcome.confirmed)
}

// A read is at least as new as a read that succeeded before it began.
pub proof fn read_sees_earlier_read(
  earlier: Request,
  first: Outcome,
  later: Request,
  second: Outcome,
) {
  require is_sound_read(first, earlier, earlier.heard)
  require is_sound_read(second, later, later.heard)
  require is_safely_after(later, earlier)
  claim first.verdict is :read(before)
    and second.verdict is :read(after)
    and not is_older(after?.fingerprint, before?.fingerprint)

  share_a_replica(earlier, first.confirmed, later, second.confirmed)
}

// A read on a move's new cluster is at least as new as a write on the old one, if a handover of the
// key began after the write succeeded, and succeeded before the read began.
pub proof fn handover_carries_write(
  move: Move,
  write: Request,
  written: Outcome,
  record: Record,
  handover: Request,
  carried: Outcome,
  later: Request,
  outcome: Outcome,
) {
  require is_sound_write(written, write, write.heard, record)
  require is_sound_read(carried, handover, handover.heard)
  require is_sound_read(outcome, later, later.heard)
  require is_bridged(write, handover, later, move)
  claim outcome.verdict is :read(found) and not is_older(found?.fingerprint, record.fingerprint)

  // The handover overlaps the write in the old cluster.
  quorums_on_a_move_overlap(handover, write, move)

  // It overlaps the read in the new one.
  quorums_on_a_move_overlap(later, handover, move)
  read_sees_earlier_write(write, written, record, handover, carried)
  read_sees_earlier_read(handover, carried, later, outcome)
}

// The same goes for a read on the old cluster.
pub proof fn handover_carries_read(
  move: Move,
  earlier: Request,
  first: Outcome,
  handover: Request,
  carried: Outcome,
  later: Request,
  second: Outcome,
) {
  require is_sound_read(first, earlier, earlier.heard)
  require is_sound_read(carried, handover, handover.heard)
  require is_sound_read(second, later, later.heard)
  require is_bridged(earlier, handover, later, move)
  claim first.verdict is :read(before)
    and second.verdict is :read(after)
    and not is_older(after?.fingerprint, before?.fingerprint)

  // The handover overlaps the first read in the old cluster.
  quorums_on_a_move_overlap(handover, earlier, move)

  // It overlaps the second in the new one.
  quorums_on_a_move_overlap(later, handover, move)
  read_sees_earlier_read(earlier, first, handover, carried)
  read_sees_earlier_read(handover, carried, later, second)
}

// A handover at :all brings every replica of its move up to an earlier write that any one of them
// confirmed, whatever that write's level and cluster were.
pub proof fn handover_at_all_keeps_write(
  move: Move,
  write: Request,
  record: Record,
  holder: Replica,
  handover: Request,
  carried: Outcome,
) {
  require move.replicas().has(holder)
  require write.saw_at_least(write.heard, holder.name, record.fingerprint)
  require handover.ballot.scope == :handover(move) and handover.ballot.level is :all
  require is_sound_read(carried, handover, handover.heard)
  require heard_nothing_older(handover, write)
  claim carried.verdict is :read(found) and not is_older(found?.fingerprint, record.fingerprint)
  claim every replica in move.replicas() {
    handover.saw_at_least(handover.heard, replica.name, record.fingerprint)
  }

  // At :all, the whole of the old cluster confirmed.
  prove every replica in move.old_cluster.replicas() { carried.confirmed.has(replica.name) }

  // So did the whole of the new one.
  prove every replica in move.new_cluster.replicas() { carried.confirmed.has(replica.name) }
  prove every replica in move.replicas() { carried.confirmed.has(replica.name) }
}

// A handover only succeeds once each joiner has said that it holds the result, or a newer record.
pub proof fn handover_leaves_no_joiner_behind(move: Move, handover: Request, outcome: Outcome) {
  require handover.ballot.scope == :handover(move)
  require is_sound_read(outcome, handover, handover.heard)
  claim outcome.verdict is :read(record) and every replica in move.new_cluster.replicas() {
    move.old_cluster.replicas().has(replica)
      or handover.saw_at_least(handover.heard, replica.name, record?.fingerprint)
  }
}

// The laws above apply to any two quorum requests, if one is on a move, and the other is on that
// move or on either of its clusters.
pub proof fn quorums_on_a_move_overlap(later: Request, earlier: Request, move: Move) {
  require later.ballot.level is :quorum and earlier.ballot.level is :quorum
  require (is_on(later, move) and is_on_or_beside(earlier, move))
    or (is_on(earlier, move) and is_on_or_beside(later, move))
  require heard_nothing_older(later, earlier)
  claim is_safely_after(later, earlier)

  prove levels_overlap(:quorum, :quorum, move.old_cluster.replicas())
  prove levels_overlap(:quorum, :quorum, move.new_cluster.replicas())
}

spec fn is_on(request: Request, move: Move) -> Bool {
  request.ballot.scope == :move(move) or request.ballot.scope == :handover(move)
}

spec fn is_on_or_beside(request: Request, move: Move) -> Bool {
  is_on(request, move)
    or request.ballot.scope == :cluster(move.old_cluster)
    or request.ballot.scope == :cluster(move.new_cluster)
}

// Three quorum requests in turn: on the old cluster, a handover, and on the new cluster.
spec fn is_bridged(earlier: Request, handover: Request, later: Request, move: Move) -> Bool {
  earlier.ballot.scope == :cluster(move.old_cluster)
    and handover.ballot.scope == :handover(move)
    and later.ballot.scope == :cluster(move.new_cluster)
    and earlier.ballot.level is :quorum
    and handover.ballot.level is :quorum
    and later.ballot.level is :quorum
    and heard_nothing_older(handover, earlier)
    and heard_nothing_older(later, handover)
}

// The two requests share a cluster, in any order, in which their levels overlap. One on a move has
// both of its clusters.
pub spec fn is_safely_after(later: Request, earlier: Request) -> Bool {
  heard_nothing_older(later, earlier) and any first in earlier.ballot.scope.clusters() {
    any second in later.ballot.scope.clusters() {
      is_permutation(second.replicas(), first.replicas())
        and levels_overlap(earlier.ballot.level, later.ballot.level, first.replicas())
    }
  }
}

// No replica told the later request of something older than it had told the earlier, since replicas
// only move forward.
spec fn heard_nothing_older(later: Request, earlier: Request) -> Bool {
  every before in earlier.heard {
    every after in later.heard {
      if earlier.is_answered_by(before, before.from) and later.is_answered_by(after, before.from) {
        not is_older(after.answer.held(), before.answer.held())
      }
    }
  }
}

proof fn share_a_replica(a: Request, a_names: [Text], b: Request, b_names: [Text]) {
  require a.is_met_by(a_names) and b.is_met_by(b_names) and is_safely_after(b, a)
  claim any name in a_names { b_names.has(name) }

  prove every first in a.ballot.scope.clusters() {
    every second in b.ballot.scope.clusters() {
      if is_permutation(second.replicas(), first.replicas())
          and levels_overlap(a.ballot.level, b.ballot.level, first.replicas()) {
        any name in a_names { b_names.has(name) }
      }
    }
  } by {
    order_is_ignored(b.ballot.level, b_names, second, first)
    voters_overlap(a.ballot.level, a_names, b.ballot.level, b_names, first)
  }
}
