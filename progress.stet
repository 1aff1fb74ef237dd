// Whom a request is waiting for, and whom it has given up on. These definitions are only for
// claims. A step is given one reply or, if it's a timeout, none.
import ./messages { Answer, Ask, Message, Reply }
import ./records { Fingerprint, is_older }
import ./requests { Request, Step }

// How one replica stands with one request.
pub spec type Standing =
  | owes_write(Fingerprint)
  | owes_repair(Fingerprint)
  | owes_record
  | owes_fingerprint
  | answered
  | unasked
  | absent

pub spec data Progress {
  request: Request,
  // One for each of the request's replicas, in their order.
  standings: [Standing],
  // The request is sure to have finished after this many more timeouts.
  timeouts_left: Int,
}

// Whether the step begins the request. That has given up on nobody within its reach, and only
// waits for what the step asks.
pub spec fn Progress.begins_with(self, step: Step) -> Bool {
  @is_waiting()
    and @timeouts_left <= @request.ballot.replicas().size
    and every at, replica in @request.ballot.replicas() {
      not (@request.ballot.reaches(replica) and @standing(at) is :absent)
        and if @standing(at).is_awaited() { @is_asked_in(step.messages, at) }
    }
}

// Whether the request came from `before` by this step. It goes on just while it's waiting for a
// replica, and each timeout brings it nearer to its end.
pub spec fn Progress.follows(self, before: Progress, replies: [Reply], step: Step) -> Bool {
  @gives_up_fairly(before, replies)
    and @waits_fairly(before, replies, step)
    and step.is_finished == not @is_waiting()
    and (step.is_finished or @timeouts_left <= before.timeouts_left - Int(replies.size == 0))
}

pub spec fn Progress.is_waiting(self) -> Bool {
  @timeouts_left >= 1 and any standing in @standings { standing.is_awaited() }
}

// Whether each replica that's awaited has just been asked, or has yet to answer what it was asked
// before. One that's absent isn't asked again.
spec fn Progress.waits_fairly(self, before: Progress, replies: [Reply], step: Step) -> Bool {
  every at in 0..@standings.size {
    standing = @standing(at)
    if standing.is_awaited() {
      before.standing(at) is not :absent
        and (@is_asked_in(step.messages, at)
          or (standing == before.standing(at) and any reply in replies {
            not (@is_from(at, reply) and standing.is_ended_by(reply.answer))
          }))
    }
  }
}

pub spec fn Progress.is_asked_in(self, messages: [Message], at: Int) -> Bool {
  @request.ballot.replicas().get(at) is some(replica) and any message in messages {
    message.to == replica.name and @standing(at).is_due_to(message.ask)
  }
}

// Whether each replica that's absent now was absent already, or has let the request down.
spec fn Progress.gives_up_fairly(self, before: Progress, replies: [Reply]) -> Bool {
  every at in 0..@standings.size { @standing(at) is not :absent or before.loses(at, replies) }
}

// Whether the step only reports a failure if each set of replicas that would meet the level
// includes one that's absent, or that has just let the request down.
pub spec fn Progress.fails_fairly(self, replies: [Reply], step: Step) -> Bool {
  ballot = @request.ballot
  if step.outcome is some(outcome) and not outcome.is_success() {
    every names: List<Text> {
      if ballot.is_met_by(names) {
        any at, replica in ballot.replicas() {
          names.has(replica.name) and ballot.reaches(replica) and @loses(at, replies)
        }
      }
    }
  }
}

// Whether the replica is absent, or lets the request down in a step that's given these replies. It
// does that by owing an answer, and then timing out or giving a refusal.
pub spec fn Progress.loses(self, at: Int, replies: [Reply]) -> Bool {
  standing = @standing(at)
  standing is :absent
    or (standing.is_awaited() and every reply in replies {
      @is_from(at, reply) and standing.is_refused_by(reply, @request)
    })
}

pub spec fn Progress.standing(self, at: Int) -> Standing { @standings.get(at) else :absent }

pub spec fn Progress.is_from(self, at: Int, reply: Reply) -> Bool {
  reply.request == @request.id
    and reply.key == @request.key
    and @request.ballot.replicas().get(at) is some(replica)
    and reply.from == replica.name
}

pub spec fn Standing.is_awaited(self) -> Bool { self is not (:answered | :unasked | :absent) }

pub spec fn Standing.is_due_to(self, ask: Ask) -> Bool {
  match self {
    :owes_write(sent) | :owes_repair(sent) => ask is :store(record) and record.fingerprint == sent
    :owes_record => ask is :send_record
    :owes_fingerprint => ask is :send_fingerprint
    :answered | :unasked | :absent => false
  }
}

// Whether the answer is the one that's owed, or says that it won't come.
pub spec fn Standing.is_ended_by(self, answer: Answer) -> Bool {
  answer is :failed or match self {
    :owes_repair(sent) => not is_older(answer.held(), sent)
    :owes_record => answer is :record(_)
    :owes_write(_) | :owes_fingerprint | :answered | :unasked | :absent => true
  }
}

// A replica refuses by failing, by not storing a write, or by having lost a record that it had
// shown. An old answer to a repair isn't a refusal, since it may be a repeat.
spec fn Standing.is_refused_by(self, reply: Reply, request: Request) -> Bool {
  reply.answer is :failed or match self {
    :owes_write(record) => is_older(reply.answer.held(), record)
    :owes_record => reply.answer is :record(_) and any earlier in request.heard {
      request.is_answered_by(earlier, reply.from)
        and is_older(reply.answer.held(), earlier.answer.held())
    }
    else => false
  }
}
