// What a read promises about its outcome and its messages. The coordinator's claims and the laws in
// proved.stet are written in these terms.
part of reads

// The result is the newest record that a replica sent, or none. Enough different replicas confirmed
// it. Each said itself that it held nothing newer, and also that it held that record or a newer
// one.
pub spec fn is_sound_read(outcome: Outcome, request: Request, heard: [Reply]) -> Bool {
  outcome.verdict is :read(record)
    and is_newest_sent(record, request, heard)
    and request.is_met_by(outcome.confirmed)
    and every name in outcome.confirmed {
      request.saw_at_most(heard, name, record?.fingerprint)
        and request.saw_at_least(heard, name, record?.fingerprint)
    }
}

// Whether this is the newest record that the request's replicas have sent it, or none if they've
// sent none.
spec fn is_newest_sent(record: Record?, request: Request, heard: [Reply]) -> Bool {
  (record is none or any reply in heard {
    request.owns(reply) and reply.answer is :record(sent) and sent == record
  })
    and every reply in heard {
      if request.owns(reply) and reply.answer is :record(sent) {
        not is_older(record?.fingerprint, sent?.fingerprint)
      }
    }
}

// Whether this read came from `earlier` by a sound step, in which it was given these replies.
pub spec fn Read.follows(self, earlier: Read, replies: [Reply], step: Step) -> Bool {
  @request.continues(earlier.request, replies)
    and step.concludes_once(earlier.request, @request)
    and @is_lean == earlier.is_lean
    and @picked == earlier.picked
    and step.hints.size == 0
    and @sent == earlier.sent + step.messages
    and are_unsent(step.messages, earlier.sent)
    and if step.outcome is some(outcome) and outcome.is_success() {
      is_sound_read(outcome, @request, @request.heard)
    }
}

// Whether the messages are each for a different replica, and none has been sent before.
pub spec fn are_unsent(messages: [Message], sent: [Message]) -> Bool {
  messages.all_distinct(message => message.to)
    and every message in messages { not sent.has(message) }
}

pub spec fn Read.opens_with(self, step: Step) -> Bool {
  step.hints.size == 0
    and @sent == step.messages
    and is_opening(step.messages, @request, @request.ballot.replicas(), @is_lean, @picked)
    and if @is_lean { @request.ballot.is_met_by(@picked) }
}

// Whether the messages just ask each of these replicas that the ballot reaches, in order: the
// first for its record, and the rest for their fingerprints. A lean read only asks those it picked.
spec fn is_opening(
  messages: [Message],
  request: Request,
  replicas: [Replica],
  is_lean: Bool,
  picked: [Text],
) -> Bool {
  asked = replicas.filter(
    replica => request.ballot.reaches(replica) and (not is_lean or picked.has(replica.name))
  )
  messages.size == asked.size and every at, message in messages {
    request.labels(message)
      and message.to == asked[at].name
      and if at == 0 { message.ask is :send_record } else { message.ask is :send_fingerprint }
  }
}

// Whether the read may send this step's messages, given these replies. It only turns to a spare
// before its outcome, and once it has lost a replica that it picked.
pub spec fn Read.may_send(self, step: Step, replies: [Reply]) -> Bool {
  every message in step.messages {
    is_sound_follow_up(message, @request, @request.heard + replies)
      or (@is_for_spare(message)
        and not @request.has_outcome
        and step.outcome is none
        and any at, replica in @request.ballot.replicas() {
          @has_picked(replica) and @progress().loses(at, replies)
        })
  }
}

// After its first messages, and spares aside, a read only turns to replicas within its reach that
// have answered. It asks one for a record that's newer than any it has been sent, or it sends the
// newest of those to one that has shown an older record.
pub spec fn is_sound_follow_up(message: Message, request: Request, heard: [Reply]) -> Bool {
  request.labels(message)
    and (any replica in request.ballot.replicas() {
      replica.name == message.to and request.ballot.reaches(replica)
    })
    and match message.ask {
      :send_fingerprint => false
      :send_record => any reply in heard {
        request.is_answered_by(reply, message.to)
          and is_newer_than_all_sent(reply.answer.held(), request, heard)
      }
      :store(record) => is_newest_sent(record, request, heard) and any reply in heard {
        request.is_answered_by(reply, message.to)
          and is_older(reply.answer.held(), record.fingerprint)
      }
    }
}

spec fn is_newer_than_all_sent(held: Fingerprint?, request: Request, heard: [Reply]) -> Bool {
  held is not none and every reply in heard {
    if request.owns(reply) and reply.answer is :record(sent) { is_older(sent?.fingerprint, held) }
  }
}

// Whether this is a lean read, and the message asks a replica within its reach, which it didn't
// pick, for a fingerprint.
spec fn Read.is_for_spare(self, message: Message) -> Bool {
  @is_lean
    and @request.labels(message)
    and message.ask is :send_fingerprint
    and not @picked.has(message.to)
    and any replica in @request.ballot.replicas() {
      replica.name == message.to and @request.ballot.reaches(replica)
    }
}

spec fn Read.has_picked(self, replica: Replica) -> Bool {
  @picked.has(replica.name) and @request.ballot.reaches(replica)
}

// Whether the step sends nothing, unless a replica has dropped out or two answers differ. So
// replicas that agree only cost their opening messages.
pub spec fn Read.is_frugal(self, step: Step, replies: [Reply]) -> Bool {
  step.messages.size == 0
    or is_disputed(@request, @request.heard + replies)
    or any at, replica in @request.ballot.replicas() {
      @request.ballot.reaches(replica) and @progress().loses(at, replies)
    }
}

// Whether the request's replicas have shown it two different records, counting none as one.
spec fn is_disputed(request: Request, heard: [Reply]) -> Bool {
  any first in heard {
    any second in heard {
      request.owns(first)
        and request.owns(second)
        and first.answer is not :failed
        and second.answer is not :failed
        and first.answer.held() != second.answer.held()
    }
  }
}

// Whether, given these further replies, each replica has either caught up or is absent. A lean read
// may also leave one that it has neither asked nor heard from.
pub spec fn Read.is_repaired_by(self, replies: [Reply]) -> Bool {
  every at, replica in @request.ballot.replicas() {
    @progress().loses(at, replies)
      or has_caught_up(replica.name, @request, @request.heard + replies)
      or @has_left_alone(replica.name, replies)
  }
}

spec fn Read.has_left_alone(self, name: Text, replies: [Reply]) -> Bool {
  @is_lean
    and not @sent.any(message => message.to == name)
    and is_unheard(name, @request, @request.heard + replies)
}

// Whether the replica has said that it holds every record that the request was sent, or a newer
// one.
spec fn has_caught_up(name: Text, request: Request, heard: [Reply]) -> Bool {
  every reply in heard {
    if request.owns(reply) and reply.answer is :record(sent) {
      request.saw_at_least(heard, name, sent?.fingerprint)
    }
  }
}

spec fn is_unheard(name: Text, request: Request, heard: [Reply]) -> Bool {
  every reply in heard { not request.is_answered_by(reply, name) }
}

pub spec fn Read.progress(self) -> Progress {
  // Each timeout costs the read a replica, unless it was waiting for none.
  timeouts_left = @present_count() + Int(not @peers.any(peer => peer.is_awaited()))
  Progress { request: @request, standings: @peers.map(peer => peer.standing()), timeouts_left }
}

spec fn Read.present_count(self) -> Int { @peers.count(peer => peer.status is not :absent) }

spec fn Peer.standing(self) -> Standing {
  match @status {
    :awaiting_fingerprint => :owes_fingerprint
    :awaiting_record(_) => :owes_record
    :awaiting_repair(sent) => :owes_repair(sent)
    :idle => :answered
    :spare => :unasked
    :absent => :absent
  }
}
