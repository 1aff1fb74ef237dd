// One write: it goes to every replica, and succeeds once enough of them hold it.
import ./hints { Hint }
import ./messages { Reply }
import ./progress { Progress, Standing }
import ./records { Fingerprint, Record, is_older }
import ./requests { Outcome, Request, Step, Verdict }

type Status = waiting | confirmed | missed

pub type Write {
  pub readonly request: Request,
  pub readonly record: Record,
  statuses: List<Status>,
  // The newest record that a replica has reported in place of this one.
  newer: Fingerprint? = none,
} where statuses.size == request.size()
  claim every at, status in @statuses {
    if status is :confirmed {
      @request.saw_at_least(
        @request.heard,
        @request.ballot.replicas()[at].name,
        @record.fingerprint,
      )
    }
  }
  claim is_newest_rival(@newer, @record, @request, @request.heard)

pub fn Write.start(take request: Request, take record: Record) -> (Write, Step) {
  proved require request.heard.size == 0
  claim every at in 0..result.0.statuses.size { result.0.awaits(at) }
  claim result.0.opens_with(result.1) and result.0.progress().begins_with(result.1)

  messages = List.filled_by(request.size(), at => request.message(at, :store(record)))
  step = Step { request: request.id, messages }
  statuses = List.filled(request.size(), Status.waiting)
  (Write { request, record, statuses }, step)
}

pub fn Write.receive(edit self, reply: Reply) -> Step {
  claim @follows(old self, [reply], result) and @accounts_for(old self, result)
  claim every hint in result.hints { (old self).may_leave(hint, [reply]) }
  claim @progress().follows((old self).progress(), [reply], result)
  claim (old self).progress().fails_fairly([reply], result)

  var hints = List<Hint>()
  if @request.hear(reply) is some(at) {
    held = reply.answer.held()
    if not is_older(held, @record.fingerprint) {
      @statuses[at] = :confirmed
      if held != @record.fingerprint and is_older(@newer, held) { @newer = held }
    } else if @statuses[at] is :waiting {
      hints.push(@give_up_on(at))
    }
  }

  @next_step(hints)
}

pub fn Write.time_out(edit self) -> Step {
  claim @follows(old self, [], result) and @accounts_for(old self, result)
  claim every hint in result.hints { (old self).may_leave(hint, []) }
  claim @progress().follows((old self).progress(), [], result)
  claim (old self).progress().fails_fairly([], result)
  claim result.is_finished

  var hints = List<Hint>()
  hints.reserve(@statuses.count(status => status is :waiting))
  for at in 0..@statuses.size {
    invariant every done in 0..at {
      not @awaits(done) and if (old self).awaits(done) { @has_hint_in(hints, done) }
    }

    if @statuses[at] is :waiting { hints.push(@give_up_on(at)) }
  }

  @next_step(hints)
}

fn Write.give_up_on(edit self, at: Int) -> Hint {
  require 0 <= at < @statuses.size

  @statuses[at] = :missed
  Hint { to: @request.name_at(at), key: @request.key, record: @record }
}

fn Write.next_step(edit self, take hints: List<Hint>) -> Step {
  claim @follows(old self, [], result)
  claim @statuses == old @statuses and result.hints == old hints
  claim result.is_finished == not @statuses.has(:waiting)
  claim if result.outcome is some(outcome) and not outcome.is_success() {
    @request.ballot.needs_more_than(@statuses.map(status => status is not :missed))
  }

  outcome = @conclude()
  Step { request: @request.id, outcome, hints, is_finished: not @statuses.has(:waiting) }
}

// Returns the outcome, if it's due. A write fails once too many replicas have missed it.
fn Write.conclude(edit self) -> Outcome? {
  claim identical(self, Write { ..old self, request: @request })
  claim @request.continues(old @request, [])
  claim @request.has_outcome == (old @request.has_outcome or result is not none)
  claim if old @request.has_outcome { result is none }
  claim @request.has_outcome
    or @request.ballot.needs_more_than(@statuses.map(status => status is :confirmed))

  if @request.has_outcome { return none }

  confirmed = @statuses.map(status => status is :confirmed)
  if @request.ballot.is_met(confirmed) {
    success: Verdict = if @newer is some(newer) { :superseded(newer) } else { :written }
    return @request.conclude(success, confirmed)
  }

  shortfalls = @request.ballot.shortfalls([@statuses.map(status => status is not :missed)])
  if shortfalls.is_empty() { return none }
  @request.conclude(:failed(shortfalls), confirmed)
}

// Whether the step just asks each replica, in order, to store this write's record.
pub spec fn Write.opens_with(self, step: Step) -> Bool {
  replicas = @request.ballot.replicas()
  step.hints.size == 0
    and step.messages.size == replicas.size
    and every at, message in step.messages {
      @request.labels(message)
        and message.to == replicas[at].name
        and message.ask is :store(sent)
        and sent == @record
    }
}

// Whether this write came from `earlier` by a sound step, in which it was given these replies.
pub spec fn Write.follows(self, earlier: Write, replies: [Reply], step: Step) -> Bool {
  @request.continues(earlier.request, replies)
    and @record == earlier.record
    and step.concludes_once(earlier.request, @request)
    and step.messages.size == 0
    and if step.outcome is some(outcome) and outcome.is_success() {
      is_sound_write(outcome, @request, @request.heard, @record)
    }
}

pub spec fn Write.progress(self) -> Progress {
  standings = @statuses.map(status => match status {
    :waiting => Standing.owes_write(@record.fingerprint)
    :confirmed => Standing.answered
    :missed => Standing.absent
  })

  Progress { request: @request, standings, timeouts_left: 1 }
}

pub spec fn Write.awaits(self, at: Int) -> Bool {
  0 <= at < @statuses.size and @statuses[at] is :waiting
}

// Whether each replica that was awaited either still is, or has confirmed, or has been given a
// hint.
pub spec fn Write.accounts_for(self, earlier: Write, step: Step) -> Bool {
  every at, replica in @request.ballot.replicas() {
    if earlier.awaits(at) {
      (@awaits(at) and not step.is_finished)
        or @request.saw_at_least(@request.heard, replica.name, @record.fingerprint)
        or @has_hint_in(step.hints, at)
    }
  }
}

// Whether the hint has this write's key and record, and is for an awaited replica that has missed
// it. That takes a timeout, which brings no replies, or the replica's own reply.
pub spec fn Write.may_leave(self, hint: Hint, replies: [Reply]) -> Bool {
  hint.key == @request.key
    and hint.record == @record
    and (any at, replica in @request.ballot.replicas() { replica.name == hint.to and @awaits(at) })
    and every reply in replies {
      @request.owns(reply)
        and reply.from == hint.to
        and is_older(reply.answer.held(), @record.fingerprint)
    }
}

spec fn Write.has_hint_in(self, hints: [Hint], at: Int) -> Bool {
  0 <= at < @request.ballot.replicas().size and any hint in hints {
    hint.to == @request.ballot.replicas()[at].name
      and hint.key == @request.key
      and hint.record == @record
  }
}

// Enough different replicas confirmed, and each said itself that it holds the record or a newer
// one. It's superseded just if a replica has shown a newer record, and then by the newest.
pub spec fn is_sound_write(
  outcome: Outcome,
  request: Request,
  heard: [Reply],
  record: Record,
) -> Bool {
  rival: Fingerprint? = if outcome.verdict is :superseded(newer) { newer } else { none }
  outcome.verdict is :written | :superseded(_)
    and is_newest_rival(rival, record, request, heard)
    and request.is_met_by(outcome.confirmed)
    and every name in outcome.confirmed { request.saw_at_least(heard, name, record.fingerprint) }
}

// Whether `rival` is the newest record that a replica has shown, or none if none beats this one.
spec fn is_newest_rival(
  rival: Fingerprint?,
  record: Record,
  request: Request,
  heard: [Reply],
) -> Bool {
  newest = rival else record.fingerprint
  (every reply in heard {
    not (request.owns(reply) and is_older(newest, reply.answer.held()))
  })
    and if rival is not none {
      is_older(record.fingerprint, rival)
        and any reply in heard { request.owns(reply) and reply.answer.held() == rival }
    }
}
