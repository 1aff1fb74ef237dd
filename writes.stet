// One write: it goes to every replica, and succeeds once enough of them hold it.
import ./messages { Reply }
import ./records { Fingerprint, Record, is_older }
import ./requests { Request, Step, Verdict }

type Status = waiting | confirmed | missed

pub type Write {
  pub readonly request: Request,
  pub readonly record: Record,
  statuses: List<Status>,
  // The newest record that a replica has reported in place of this one.
  newer: Fingerprint? = none,
} where statuses.size == request.size()

pub fn Write.start(take request: Request, take record: Record) -> (Write, Step) {
  messages = List.filled_by(request.size(), at => request.message(at, :store(record)))
  step = Step { request: request.id, messages }
  statuses = List.filled(request.size(), Status.waiting)
  (Write { request, record, statuses }, step)
}

pub fn Write.receive(edit self, reply: Reply) -> Step {
  if @request.hear(reply) is some(at) {
    held = reply.answer.held()
    if not is_older(held, @record.fingerprint) {
      @statuses[at] = :confirmed
      if held != @record.fingerprint and is_older(@newer, held) { @newer = held }
    } else if @statuses[at] is :waiting {
      @statuses[at] = :missed
    }
  }

  @next_step()
}

pub fn Write.time_out(edit self) -> Step {
  for edit status in @statuses {
    if status is :waiting { status = :missed }
  }

  @next_step()
}

fn Write.next_step(edit self) -> Step {
  confirmed = @statuses.map(status => status is :confirmed)
  possible = @statuses.map(status => status is not :missed)
  success: Verdict = if @newer is some(newer) { :superseded(newer) } else { :written }
  Step {
    request: @request.id,
    outcome: @request.conclude(confirmed, possible, success),
    is_finished: not @statuses.has(:waiting),
  }
}
