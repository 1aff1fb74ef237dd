// Whom a request is waiting for, and whom it has given up on. These definitions are only for
// claims. A step is given one reply or, if it's a timeout, none.
import ./messages { Answer, Ask, Reply }
import ./records { Fingerprint, is_older }
import ./requests { Request, Step }

// How one replica stands with one request.
pub spec type Standing =
  | owes_write(Fingerprint)
  | owes_repair(Fingerprint)
  | owes_record
  | owes_fingerprint
  | answered
  | absent

// A request, and the standing of each of its replicas, in the cluster's order.
pub spec data Progress { request: Request, standings: [Standing] }

// Whether the request has given up on nobody in its level's zones.
pub spec fn Progress.is_fresh(self) -> Bool {
  every at, replica in @request.ballot.replicas() {
    not (@request.ballot.level.reaches(replica.zone) and @standing(at) is :absent)
  }
}

// Whether each replica that's absent now was absent already, or has let the request down.
pub spec fn Progress.gives_up_fairly(self, before: Progress, replies: [Reply]) -> Bool {
  every at in 0..@standings.size { @standing(at) is not :absent or before.loses(at, replies) }
}

// Whether the step only reports a failure if each set of replicas that would meet the level
// includes one that's absent, or that has just let the request down.
pub spec fn Progress.fails_fairly(self, replies: [Reply], step: Step) -> Bool {
  opaque
  ballot = @request.ballot
  if step.outcome is some(outcome) and not outcome.is_success() {
    every names: List<Text> {
      if ballot.level.is_met_by(names, ballot.cluster) {
        any at, replica in ballot.replicas() {
          names.has(replica.name) and ballot.level.reaches(replica.zone) and @loses(at, replies)
        }
      }
    }
  }
}

// Whether the replica is absent, or lets the request down in a step that's given these replies. It
// does that by owing an answer, and then timing out or giving a refusal.
pub spec fn Progress.loses(self, at: Int, replies: [Reply]) -> Bool {
  standing = @standing(at)
  standing is :absent
    or (standing.is_awaited() and every reply in replies {
      @is_from(at, reply) and standing.is_refused_by(reply, @request)
    })
}

pub spec fn Progress.standing(self, at: Int) -> Standing { @standings.get(at) else :absent }

pub spec fn Progress.is_from(self, at: Int, reply: Reply) -> Bool {
  reply.request == @request.id
    and reply.key == @request.key
    and @request.ballot.replicas().get(at) is some(replica)
    and reply.from == replica.name
}

pub spec fn Standing.is_awaited(self) -> Bool { self is not (:answered | :absent) }

// A replica refuses by failing, by not storing a write, or by having lost a record that it had
// shown. An old answer to a repair isn't a refusal, since it may be a repeat.
spec fn Standing.is_refused_by(self, reply: Reply, request: Request) -> Bool {
  reply.answer is :failed or match self {
    :owes_write(record) => is_older(reply.answer.held(), record)
    :owes_record => reply.answer is :record(_) and any earlier in request.heard {
      request.is_answered_by(earlier, reply.from)
        and is_older(reply.answer.held(), earlier.answer.held())
    }
    else => false
  }
}
