// One replica, as a read sees it: what it owes, and what it has said.
part of reads

// A read waits for at most one answer from a replica at a time.
type Status =
  | awaiting_fingerprint
  | awaiting_record(Fingerprint?)  // It had shown this when it was asked, so won't send less.
  | awaiting_repair(Fingerprint)
  | idle
  | spare   // A lean read could use it, but hasn't asked it or heard from it.
  | absent  // It failed, timed out or is outside the ballot's reach, and is sent nothing more.

// What a replica has told this read that it holds. The result has to be as new as `first`, and not
// as `newest`, or else a steady stream of writes could keep a read from ever ending.
data Report { first: Fingerprint?, newest: Fingerprint? }

data Peer { status: Status, report: Report? = none }

// An answer may be a repeat of an earlier one, so it only ends a wait if it's what was asked for.
fn Peer.after(self, answer: Answer) -> Peer {
  claim if result.is_awaited() {
    result.status == @status and not @standing().is_ended_by(answer)
  }

  claim if @status is :absent { result.status is :absent }
  claim if result.status is :spare { result == self and answer is :failed }

  if answer is :failed {
    return if @is_awaited() { Peer { ..self, status: :absent } } else { self }
  }

  held = answer.held()
  var report = @report else Report { first: held, newest: held }
  if is_older(report.newest, held) { report.newest = held }
  status: Status = match @status {
    :awaiting_fingerprint | :spare => :idle
    :awaiting_repair(sent) if not is_older(held, sent) => :idle
    // One that has lost the record that it reported would otherwise be asked for it forever.
    :awaiting_record(_) if answer is :record(_) => if is_older(held, report.first) {
      :absent
    } else {
      :idle
    }
    else => @status
  }

  Peer { status, report }
}

fn Peer.is_awaited(self) -> Bool { @status is not (:idle | :spare | :absent) }

// Whether the read has to get this replica's record before it can end with `best`.
fn Peer.is_ahead_of(self, best: Fingerprint?) -> Bool {
  @status is not :absent and @report is some(report) and is_older(best, report.first)
}

fn Peer.needs_repair(self, best: Fingerprint) -> Bool {
  @status is :idle and @report is some(report) and is_older(report.newest, best)
}

// Whether the replica had nothing newer than `best` at first, and has nothing older now. The first
// half keeps this read from missing an earlier write, and the second keeps later reads from
// missing this record.
fn Peer.confirms(self, best: Fingerprint?) -> Bool {
  @report is some(report) and not is_older(best, report.first) and not is_older(report.newest, best)
}
