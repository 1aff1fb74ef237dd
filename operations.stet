// A read or a write that's under way.
import ./messages { Reply }
import ./progress { Progress }
import ./reads { Read, are_unsent, is_sound_read }
import ./requests { Outcome, Request, Step }
import ./writes { Write, is_sound_write }

pub type Operation = reading(Read) | writing(Write)

pub fn Operation.receive(edit self, reply: Reply) -> Step {
  claim @follows(old self, [reply], result)
  claim (old self).may_send(result, [reply])
  claim @progress().follows((old self).progress(), [reply], result)
  claim (old self).progress().fails_fairly([reply], result)
  claim if result.is_finished { (old self).may_finish([reply]) }

  match edit self {
    :reading(reading) => reading.receive(reply)
    :writing(write) => write.receive(reply)
  }
}

pub fn Operation.time_out(edit self) -> Step {
  claim @follows(old self, [], result)
  claim (old self).may_send(result, [])
  claim @progress().follows((old self).progress(), [], result)
  claim (old self).progress().fails_fairly([], result)
  claim if result.is_finished { (old self).may_finish([]) }

  match edit self {
    :reading(reading) => reading.time_out()
    :writing(write) => write.time_out()
  }
}

pub spec fn Operation.request(self) -> Request {
  match self {
    :reading(reading) => reading.request
    :writing(write) => write.request
  }
}

pub spec fn Operation.progress(self) -> Progress {
  match self {
    :reading(reading) => reading.progress()
    :writing(write) => write.progress()
  }
}

pub spec fn Operation.follows(self, earlier: Operation, replies: [Reply], step: Step) -> Bool {
  match self {
    :reading(now) => earlier is :reading(before) and now.follows(before, replies, step)
    :writing(now) => {
      earlier is :writing(before)
        and now.follows(before, replies, step)
        and now.accounts_for(before, step)
    }
  }
}

// Whether a success is borne out by the replies that the operation has had, and these further ones.
pub spec fn Operation.bears_out(self, outcome: Outcome, replies: [Reply]) -> Bool {
  heard = @request().heard + replies
  match self {
    :reading(reading) => is_sound_read(outcome, reading.request, heard)
    :writing(write) => is_sound_write(outcome, write.request, heard, write.record)
  }
}

// Whether the operation may send this step's messages and leave its hints, given these replies.
pub spec fn Operation.may_send(self, step: Step, replies: [Reply]) -> Bool {
  match self {
    :reading(reading) => step.hints.size == 0
      and are_unsent(step.messages, reading.sent)
      and reading.may_send(step, replies)
      and reading.is_frugal(step, replies)
    :writing(write) => step.messages.size == 0
      and every hint in step.hints { write.may_leave(hint, replies) }
  }
}

// Whether a read has no repairs left to do, given these replies. A write leaves hints instead.
pub spec fn Operation.may_finish(self, replies: [Reply]) -> Bool {
  if self is :reading(reading) { reading.is_repaired_by(replies) }
}
