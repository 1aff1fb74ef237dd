// Coordinates versioned reads and writes across replicas in several zones.

pub module

import ./ballots
import ./clusters
import ./hints
import ./levels
import ./messages
import ./moves
import ./operations { Operation }
import ./quotas
import ./reads { Read }
import ./records
import ./replicas
import ./requests
import ./scopes { Scope }
import ./writes { Write }

must only panic explicitly

pub type Replica = clusters.Replica
pub type Cluster = clusters.Cluster
pub type ClusterError = clusters.ClusterError
pub type Move = moves.Move
pub type MoveError = moves.MoveError

pub type Level = levels.Level
pub type Need = levels.Need
pub type LevelError = levels.LevelError
pub type Shortfall = quotas.Shortfall
pub type Side = moves.Side

pub type Record = records.Record
pub type Fingerprint = records.Fingerprint

pub type RequestId = messages.RequestId
pub type Message = messages.Message
pub type Ask = messages.Ask
pub type Reply = messages.Reply
pub type Answer = messages.Answer

pub type Response = replicas.Response
pub type MemoryReplica = replicas.MemoryReplica

pub type Hint = hints.Hint
pub type Hints = hints.Hints

pub type Step = requests.Step
pub type Outcome = requests.Outcome
pub type Verdict = requests.Verdict

// Runs any number of requests at once. It does no input or output, and has no clock.
pub type Coordinator {
  session: Int,
  next_number: Int = 1,
  pending: Map<RequestId, Operation> = Map(),
  pub hints: Hints = Hints(),
}
  claim every id, operation in @pending {
    operation.request().id == id and id.number < @next_number
  }
  claim every method {
    @session == old @session and @next_number >= old @next_number
  }

// The session has to differ from that of any coordinator whose replies might reach this one, such
// as its own last run. A random number will do.
pub fn Coordinator.new(session: Int) -> Coordinator {
  claim result.session == session

  Coordinator { session }
}

// Begins to write a record, or a deletion, to all of the cluster's replicas.
pub fn Coordinator.write(
  edit self,
  cluster: Cluster,
  key: [u8],
  take record: Record,
  level: Level,
) -> Step fails LevelError {
  claim succeeds == level.suits(cluster)
  claim if fails { identical(self, old self) }
  claim if succeeds {
    @has_begun_write(old self, result, :cluster(cluster), key, old record, level)
  }

  claim identical(@hints, old @hints)
  claim terminates
  claim never panics except [out_of_ids]

  @begin_write(:cluster(cluster), key, record, level)
}

// Begins a write to the replicas of both of a move's clusters. Its level has to be met in each.
pub fn Coordinator.write_on_move(
  edit self,
  move: Move,
  key: [u8],
  take record: Record,
  level: Level,
) -> Step fails LevelError {
  claim succeeds == (level.suits(move.old_cluster) and level.suits(move.new_cluster))
  claim if fails { identical(self, old self) }
  claim if succeeds {
    @has_begun_write(old self, result, :move(move), key, old record, level)
  }

  claim identical(@hints, old @hints)
  claim terminates
  claim never panics except [out_of_ids]

  @begin_write(:move(move), key, record, level)
}

// Begins to read a key from the replicas in the level's zones.
pub fn Coordinator.read(edit self, cluster: Cluster, key: [u8], level: Level) -> Step
    fails LevelError {
  claim succeeds == level.suits(cluster)
  claim if fails { identical(self, old self) }
  claim if succeeds {
    @has_begun_read(old self, result, :cluster(cluster), key, level, is_lean: false)
  }

  claim identical(@hints, old @hints)
  claim terminates
  claim never panics except [out_of_ids]

  @begin_read(:cluster(cluster), key, level, is_lean: false)
}

// Begins a read from the replicas of both of a move's clusters. Its level has to be met in each.
pub fn Coordinator.read_on_move(edit self, move: Move, key: [u8], level: Level) -> Step
    fails LevelError {
  claim succeeds == (level.suits(move.old_cluster) and level.suits(move.new_cluster))
  claim if fails { identical(self, old self) }
  claim if succeeds {
    @has_begun_read(old self, result, :move(move), key, level, is_lean: false)
  }

  claim identical(@hints, old @hints)
  claim terminates
  claim never panics except [out_of_ids]

  @begin_read(:move(move), key, level, is_lean: false)
}

// Begins a read that only asks as many replicas as its level needs, taking them in the cluster's
// order. It turns to the others if those drop out, and otherwise leaves them as they are, even if
// they're stale.
pub fn Coordinator.lean_read(edit self, cluster: Cluster, key: [u8], level: Level) -> Step
    fails LevelError {
  claim succeeds == level.suits(cluster)
  claim if fails { identical(self, old self) }
  claim if succeeds {
    @has_begun_read(old self, result, :cluster(cluster), key, level, is_lean: true)
  }

  claim identical(@hints, old @hints)
  claim terminates
  claim never panics except [out_of_ids]

  @begin_read(:cluster(cluster), key, level, is_lean: true)
}

// Begins a lean read that asks enough replicas for both of a move's clusters, in the move's order.
pub fn Coordinator.lean_read_on_move(edit self, move: Move, key: [u8], level: Level) -> Step
    fails LevelError {
  claim succeeds == (level.suits(move.old_cluster) and level.suits(move.new_cluster))
  claim if fails { identical(self, old self) }
  claim if succeeds {
    @has_begun_read(old self, result, :move(move), key, level, is_lean: true)
  }

  claim identical(@hints, old @hints)
  claim terminates
  claim never panics except [out_of_ids]

  @begin_read(:move(move), key, level, is_lean: true)
}

// Begins to carry a key to a move's new cluster. It's a read on the move that also asks every
// joiner, whatever its zone, and only succeeds once they have all confirmed too.
pub fn Coordinator.hand_over(edit self, move: Move, key: [u8], level: Level) -> Step
    fails LevelError {
  claim succeeds == (level.suits(move.old_cluster) and level.suits(move.new_cluster))
  claim if fails { identical(self, old self) }
  claim if succeeds {
    @has_begun_read(old self, result, :handover(move), key, level, is_lean: false)
  }

  claim identical(@hints, old @hints)
  claim terminates
  claim never panics except [out_of_ids]

  @begin_read(:handover(move), key, level, is_lean: false)
}

// Takes any reply, even a late, repeated or unknown one. If a message can't be sent, pass
// `message.reply(:failed)`, so that its request needn't wait for the timer.
pub fn Coordinator.receive(edit self, reply: Reply) -> Step {
  claim result.request == reply.request and @has_advanced(old self, [reply], result)
  claim @makes_progress(old self, [reply], result)
  claim @loses_no_write(old self, [reply], result)
  claim @hints.adds_only(old @hints, result.hints) and @hints.is_settled_by(reply)
  claim terminates
  claim never panics

  @hints.settle(reply)
  edit operation = @pending.get(reply.request) else return idle(reply.request)
  step = operation.receive(reply)
  @note(step)
  step
}

// Gives up on the replicas that a request is waiting for. A read may turn to another
// replica for the record, so this can return messages too.
pub fn Coordinator.time_out(edit self, request: RequestId) -> Step {
  claim result.request == request and @has_advanced(old self, [], result)
  claim @makes_progress(old self, [], result)
  claim @loses_no_write(old self, [], result)
  claim @hints.adds_only(old @hints, result.hints)
  claim terminates
  claim never panics

  edit operation = @pending.get(request) else return idle(request)
  step = operation.time_out()
  @note(step)
  step
}

// Returns messages for up to `limit` of the writes that a replica missed. Pass their replies to
// `receive`. They need no timer, since a hint stays until it's confirmed: just call this again.
pub fn Coordinator.deliver_hints(edit self, replica: Str, limit: Size) -> List<Message> {
  claim @hints.keeps(old @hints, []) and identical(@pending, old @pending)
  claim @hints.adds_only(old @hints, []) and (old @hints).is_batch(result, replica, limit)

  // No request shares a delivery's id, so a reply to a hint can't count toward one.
  claim @next_number > old @next_number and every message in result {
    message.request == RequestId { session: @session, number: old @next_number }
      and not @pending.has(message.request)
  }

  claim terminates
  claim never panics except [out_of_ids]

  request = @new_id()
  @hints.next_batch(request, replica, limit)
}

// The requests that are still waiting for a reply or a timeout.
pub fn Coordinator.unfinished(self) -> List<RequestId> { @pending.keys() }

fn Coordinator.note(edit self, step: Step) {
  claim @hints.keeps(old @hints, []) and @hints.adds_only(old @hints, step.hints)
  claim every hint in step.hints { @hints.covers(hint.to, hint.key, hint.record) }
  claim @leaves_others(old self, step.request) and @next_number == old @next_number
  claim identical(
    @pending.get(step.request),
    if step.is_finished { none } else { (old @pending).get(step.request) },
  )

  for hint in step.hints { @hints.add(hint) }

  if step.is_finished { @pending.swap_remove(step.request) }
}

fn Coordinator.begin_write(
  edit self,
  scope: Scope,
  key: [u8],
  take record: Record,
  level: Level,
) -> Step {
  claim succeeds == scope.accepts(level)
  claim if fails { identical(self, old self) }
  claim if succeeds {
    @has_begun_write(old self, result, scope, key, old record, level)
  }

  claim identical(@hints, old @hints)

  (write, step) = Write.start(@new_request(scope, key, level), record)
  @pending[step.request] = :writing(write)
  step
}

fn Coordinator.begin_read(edit self, scope: Scope, key: [u8], level: Level, is_lean: Bool) -> Step {
  claim succeeds == scope.accepts(level)
  claim if fails { identical(self, old self) }
  claim if succeeds {
    @has_begun_read(old self, result, scope, key, level, is_lean)
  }

  claim identical(@hints, old @hints)

  (reading, step) = Read.start(@new_request(scope, key, level), is_lean)
  @pending[step.request] = :reading(reading)
  step
}

fn Coordinator.new_request(edit self, scope: Scope, key: [u8], level: Level) -> requests.Request {
  ballot = ballots.Ballot(scope, level)
  requests.Request(@new_id(), key, ballot)
}

fn Coordinator.new_id(edit self) -> RequestId {
  @next_number = @next_number.checked_add(1) else out_of_ids()
  RequestId { session: @session, number: @next_number - 1 }
}

// At a billion requests a second, this takes 292 years. Starting over would let an old reply count.
fn out_of_ids() -> never { panic("a coordinator has used all of its 2^63 request ids") }

fn idle(request: RequestId) -> Step { Step { request, is_finished: true } }

// The claims above are written in terms of these definitions, which are never compiled.

// Whether the step began a request, under an id that had never been used.
spec fn Coordinator.has_begun(self, earlier: Coordinator, step: Step) -> Bool {
  step.request == RequestId { session: earlier.session, number: earlier.next_number }
    and @next_number > earlier.next_number
    and @pending.get(step.request) is some(begun)
    and begun.progress().begins_with(step)
    and step.outcome is none
    and not step.is_finished
    and @leaves_others(earlier, step.request)
}

// Whether the step began this write, which has asked all of its replicas and is waiting for them.
spec fn Coordinator.has_begun_write(
  self,
  earlier: Coordinator,
  step: Step,
  scope: Scope,
  key: [u8],
  record: Record,
  level: Level,
) -> Bool {
  @has_begun(earlier, step)
    and @pending.get(step.request) is some(:writing(begun))
    and begun.request.is_new(scope, key, level)
    and begun.record == record
    and begun.opens_with(step)
    and every at in 0..scope.everyone().replicas().size { begun.awaits(at) }
}

spec fn Coordinator.has_begun_read(
  self,
  earlier: Coordinator,
  step: Step,
  scope: Scope,
  key: [u8],
  level: Level,
  is_lean: Bool,
) -> Bool {
  @has_begun(earlier, step)
    and @pending.get(step.request) is some(:reading(begun))
    and begun.request.is_new(scope, key, level)
    and begun.is_lean == is_lean
    and begun.opens_with(step)
}

// Whether the step is a sound one for its request, which was given these replies. Its messages
// and any success are borne out by the replicas' answers, and a request gets one outcome before
// it's forgotten.
spec fn Coordinator.has_advanced(self, earlier: Coordinator, replies: [Reply], step: Step) -> Bool {
  if not @leaves_others(earlier, step.request) or @next_number != earlier.next_number {
    return false
  }

  if @pending.has(step.request) == step.is_finished { return false }
  before = earlier.pending.get(step.request)
    else return step.outcome is none
      and step.is_finished
      and step.messages.size == 0
      and step.hints.size == 0

  if not before.may_send(step, replies) { return false }
  if step.is_finished and not before.may_finish(replies) { return false }
  if step.outcome is some(outcome) {
    if before.request().has_outcome { return false }
    if outcome.is_success() and not before.bears_out(outcome, replies) { return false }
  }

  after =
    @pending.get(step.request) else return before.request().has_outcome or step.outcome is not none
  after.follows(before, replies, step)
}

// Whether the step's request only waits for answers that it's owed, only gives up on replicas that
// let it down, and only fails if it can't do without them.
spec fn Coordinator.makes_progress(
  self,
  earlier: Coordinator,
  replies: [Reply],
  step: Step,
) -> Bool {
  before = earlier.pending.get(step.request) else return true
  before.progress().fails_fairly(replies, step)
    and if @pending.get(step.request) is some(after) {
      after.progress().follows(before.progress(), replies, step)
    }
}

// Whether every hint is kept until its replica has the record, and each replica that the step's
// write was waiting for is either still awaited, or has said that it holds the record, or has a
// hint.
spec fn Coordinator.loses_no_write(
  self,
  earlier: Coordinator,
  replies: [Reply],
  step: Step,
) -> Bool {
  @hints.keeps(earlier.hints, replies)
    and if earlier.pending.get(step.request) is some(:writing(before)) {
      every at, replica in before.request.ballot.replicas() {
        if before.awaits(at) {
          (@pending.get(step.request) is some(:writing(after)) and after.awaits(at))
            or before.request.saw_at_least(
              before.request.heard + replies,
              replica.name,
              before.record.fingerprint,
            )
            or @hints.covers(replica.name, before.request.key, before.record)
        }
      }
    }
}

spec fn Coordinator.leaves_others(self, earlier: Coordinator, request: RequestId) -> Bool {
  every other: RequestId {
    other == request or identical(@pending.get(other), earlier.pending.get(other))
  }
}
