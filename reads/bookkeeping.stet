// Facts that the prover carries from one step of a read to the next, on its way to those in
// promises.stet. Nothing outside a read relies on them.
part of reads

spec fn Report.was_made_by(self, name: Text, request: Request) -> Bool {
  request.saw_at_most(request.heard, name, @first)
    and request.saw_at_least(request.heard, name, @newest)
    and not is_older(@newest, @first)
}

spec fn was_sent_a_record(request: Request, heard: [Reply]) -> Bool {
  any reply in heard { request.owns(reply) and reply.answer is :record(_) }
}

spec fn Read.has_lost_one(self) -> Bool {
  any at, replica in @request.ballot.replicas() {
    @request.ballot.reaches(replica) and @peers.get(at)?.status is some(:absent)
  }
}

// Whether each replica that has answered, and owes nothing more, confirms the best record.
spec fn Read.is_settled(self) -> Bool {
  every peer in @peers {
    peer.status is not :idle or peer.confirms(@best?.fingerprint)
  }
}

// Whether the read is settled, and has nobody left to wait for or to ask.
spec fn Read.has_run_out(self) -> Bool {
  @is_settled() and not @peers.any(peer => peer.is_awaited() or peer.status is :spare)
}

// Whether the read has only sent messages since `earlier`, and has learned nothing.
spec fn Read.has_same_knowledge(self, earlier: Read) -> Bool {
  identical(@request, earlier.request)
    and @best == earlier.best
    and @sent == earlier.sent
    and @is_lean == earlier.is_lean
    and @picked == earlier.picked
    and @peers.size == earlier.peers.size
    and every at, peer in @peers {
      peer.report == earlier.peers[at].report
        and (peer.status is :absent) == (earlier.peers[at].status is :absent)
        and (peer.status is not :spare or earlier.peers[at].status is :spare)
    }
}

// Whether each replica that stands differently than `earlier` does so because of these messages.
spec fn Read.has_asked(self, earlier: Read, messages: [Message]) -> Bool {
  @peers.size == earlier.peers.size and every at, peer in @peers {
    peer.status == earlier.peers[at].status or @progress().is_asked_in(messages, at)
  }
}

proof fn asked_in_turn(start: Read, middle: Read, end: Read, first: [Message], second: [Message]) {
  require middle.has_asked(start, first) and end.has_asked(middle, second)
  require identical(middle.request.ballot, end.request.ballot)
  claim end.has_asked(start, first + second)
}

spec fn Read.sends_anew(self, earlier: Read, messages: [Message]) -> Bool {
  are_unsent(messages, earlier.sent) and every message in messages { @is_done_with(message) }
}

// Whether the read is past sending this message.
spec fn Read.is_done_with(self, message: Message) -> Bool {
  every at, replica in @request.ballot.replicas() {
    if replica.name == message.to { @peers[at].is_done_with(message.ask, @best?.fingerprint) }
  }
}

spec fn Peer.is_done_with(self, ask: Ask, best: Fingerprint?) -> Bool {
  @status is :absent or match ask {
    :send_fingerprint => @status is not :spare
    :send_record =>
      @status is :awaiting_record(_) or (@report is not none and not @is_ahead_of(best))
    :store(record) => (@status is :awaiting_repair(sent) and not is_older(sent, record.fingerprint))
      or (@report is some(report) and not is_older(report.newest, record.fingerprint))
  }
}

// Whether each position is that of a different spare.
spec fn Read.are_spares(self, positions: [Int]) -> Bool {
  positions.all_distinct(at => at)
    and every at in positions { 0 <= at < @peers.size and @peers[at].status is :spare }
}

spec fn Read.is_unasked(self, name: Text) -> Bool {
  any at, replica in @request.ballot.replicas() {
    replica.name == name and @peers[at].status is :spare
  }
}

// Whether the read is waiting for someone, or else the replicas that it has left are too few.
spec fn Read.is_short_if_idle(self) -> Bool {
  @peers.any(peer => peer.is_awaited())
    or @request.ballot.needs_more_than(@peers.map(peer => peer.status is :idle))
}

spec fn Read.has_lost_a_pick(self) -> Bool {
  any at, replica in @request.ballot.replicas() {
    @has_picked(replica) and @peers[at].status is :absent
  }
}

// The replicas that a lean read picked are enough, so it only falls short by losing one.
proof fn a_pick_is_lost(reading: Read, votes: [Bool]) {
  require reading.is_lean and reading.request.ballot.needs_more_than(votes)
  require votes.size == reading.peers.size
  require every at, peer in reading.peers { votes[at] or peer.status is :spare | :absent }
  claim reading.has_lost_a_pick()
}
