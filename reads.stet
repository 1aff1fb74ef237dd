// One read. It asks one replica for its record and the others for fingerprints, fetches the newest
// record if that's elsewhere, and repairs stale replicas. It succeeds once enough of them hold that
// record, and goes on repairing those that answer later. A handover is a read too, whose ballot
// also reaches and needs every joiner. A lean read only asks as many replicas as it needs.
part reads/peers, reads/failures, reads/spares, reads/promises, reads/bookkeeping

import ./ballots { more_votes_meet }
import ./clusters { Replica }
import ./messages { Answer, Ask, Message, Reply }
import ./progress { Progress, Standing }
import ./quotas { Shortfall }
import ./records { Fingerprint, Record, is_older }
import ./requests { Outcome, Request, Step }

pub type Read {
  pub readonly request: Request,
  pub readonly is_lean: Bool,
  // The replicas that a lean read began with.
  picked: ProofOnly<List<Text>>,
  peers: List<Peer>,
  // The newest full record that it has been sent.
  best: Record? = none,
  // Every message that it has sent.
  pub readonly sent: ProofOnly<List<Message>>,
} where peers.size == request.size()
  claim every at, peer in @peers {
    if peer.report is some(report) {
      report.was_made_by(@request.ballot.replicas()[at].name, @request)
    }
  }
  claim every peer in @peers { peer.status is not :idle or peer.report is not none }
  claim every at, peer in @peers {
    peer.status is :absent or @request.ballot.reaches(@request.ballot.replicas()[at])
  }
  claim is_newest_sent(@best, @request, @request.heard)
  claim every peer in @peers {
    if peer.status is :awaiting_repair(_) {
      peer.report is not none and not peer.is_ahead_of(@best?.fingerprint)
    }
  }
  claim every message in @sent { @is_done_with(message) }
  claim @peers.any(peer => peer.status is :awaiting_record(_))
    or @has_lost_one()
    or was_sent_a_record(@request, @request.heard)
  claim if @is_lean {
    any names: List<Text> { names == @picked and @request.ballot.is_met_by(names) }
  }
  claim every at, peer in @peers {
    name = @request.ballot.replicas()[at].name
    if peer.status is :spare {
      @is_lean
        and peer.report is none
        and not @picked.has(name)
        and is_unheard(name, @request, @request.heard)
    }
  }

pub fn Read.start(take request: Request, is_lean: Bool) -> (Read, Step) {
  proved require request.heard.size == 0
  claim result.0.opens_with(result.1)
  claim result.0.progress().begins_with(result.1)
  claim result.0.is_lean == is_lean

  picked = if is_lean { request.ballot.pick() } else { [] }
  spec names = if is_lean { request.ballot.voters(picked) } else { [] }
  var peers = List<Peer>(), messages = List<Message>()
  peers.reserve(request.size())
  if not is_lean { messages.reserve(request.size()) }
  for at in 0..request.size() {
    // Without this, the proof takes most of a minute to find.
    invariant is_opening(messages, request, request.ballot.replicas()[..at], is_lean, names)
    invariant peers.size == at and every done, peer in peers {
      name = request.ballot.replicas()[done].name
      peer.report is none
        and (peer.status is not :absent) == request.ballot.reaches(request.ballot.replicas()[done])
        and peer.status is not (:idle | :awaiting_repair(_))
        and (peer.status is :absent or (peer.status is :spare) == (is_lean and not picked[done]))
        and (peer.status is :absent | :spare or any message in messages {
          message.to == name and peer.standing().is_due_to(message.ask)
        })
    }

    invariant messages.is_empty() or peers.any(peer => peer.status is :awaiting_record(_))

    if not request.ballot.involves(at) {
      peers.push(Peer { status: :absent })
    } else if is_lean and not picked[at] {
      peers.push(Peer { status: :spare })
    } else if messages.is_empty() {
      peers.push(Peer { status: :awaiting_record(none) })
      messages.push(request.message(at, :send_record))
    } else {
      peers.push(Peer { status: :awaiting_fingerprint })
      messages.push(request.message(at, :send_fingerprint))
    }
  }

  prove peers.any(peer => peer.is_awaited())
  prove peers.any(peer => peer.status is :awaiting_record(_))
  step = Step { request: request.id, messages }
  (
    Read { request, is_lean, picked: proof_only(names), peers, sent: proof_only(step.messages) },
    step,
  )
}

pub fn Read.receive(edit self, reply: Reply) -> Step {
  claim @follows(old self, [reply], result) and (old self).may_send(result, [reply])
  claim (old self).is_frugal(result, [reply])
  claim @progress().follows((old self).progress(), [reply], result)
  claim (old self).progress().fails_fairly([reply], result)
  claim if result.is_finished { (old self).is_repaired_by([reply]) }

  if @request.hear(reply) is some(at) {
    @peers[at] = @peers[at].after(reply.answer)
    if reply.answer is :record(record) and is_older(@best?.fingerprint, record?.fingerprint) {
      @best = record
    }
  }

  prove @present_count() <= (old self).present_count()
  prove every at, peer in @peers {
    if peer.is_awaited() {
      peer.status == (old @peers)[at].status
        and not ((old self).progress().is_from(at, reply)
          and peer.standing().is_ended_by(reply.answer))
    }
  }

  prove every at, peer in @peers {
    peer.status is not :absent or (old self).progress().loses(at, [reply])
  }

  prove every at, replica in @request.ballot.replicas() {
    @peers[at].status is not :spare or (old self).has_left_alone(replica.name, [reply])
  }

  @next_step()
}

pub fn Read.time_out(edit self) -> Step {
  claim @follows(old self, [], result) and (old self).may_send(result, [])
  claim (old self).is_frugal(result, [])
  claim @progress().follows((old self).progress(), [], result)
  claim (old self).progress().fails_fairly([], result)
  claim if result.is_finished { (old self).is_repaired_by([]) }

  for edit peer in @peers { peer = peer.after(:failed) }
  prove @peers == (old @peers).map(peer => peer.after(:failed))
  prove every peer in @peers { not peer.is_awaited() }
  prove @present_count() + (old @peers).count(peer => peer.is_awaited())
    == (old self).present_count()
  prove every at, peer in @peers {
    peer.status is not :absent or (old self).progress().loses(at, [])
  }

  prove every at, replica in @request.ballot.replicas() {
    @peers[at].status is not :spare or (old self).has_left_alone(replica.name, [])
  }

  @next_step()
}

fn Read.next_step(edit self) -> Step {
  claim @follows(old self, [], result)
  claim every message in result.messages {
    is_sound_follow_up(message, @request, @request.heard)
      or ((old self).is_for_spare(message)
        and not @request.has_outcome
        and (old self).has_lost_a_pick())
  }

  claim result.messages.size == 0
    or (old self).has_lost_one()
    or is_disputed(@request, @request.heard)
  claim @has_asked(old self, result.messages) and @present_count() == (old self).present_count()
  claim not result.is_finished or result.messages.size == 0
  claim result.is_finished == not @peers.any(peer => peer.is_awaited())
  claim if result.is_finished {
    every at, replica in @request.ballot.replicas() {
      @peers[at].status is :absent
        or (@peers[at].status is :spare and (old @peers)[at].status is :spare)
        or has_caught_up(replica.name, @request, @request.heard)
    }
  }

  claim @peers.size == old @peers.size and every at, peer in @peers {
    (peer.status is :absent) == ((old @peers)[at].status is :absent)
  }

  claim if result.outcome is some(outcome) and not outcome.is_success() {
    @request.ballot.needs_more_than(@peers.map(peer => peer.status is not :absent))
  }

  has_newest = not @peers.any(peer => peer.is_ahead_of(@best?.fingerprint))
  var messages = if has_newest { @repair() } else { @fetch() }
  spec asked = self
  outcome = @conclude(has_newest)
  prove @has_asked(old self, messages) by { asked_in_turn(old self, asked, self, messages, []) }
  if @is_lean and not @request.has_outcome {
    prove every message in messages { not @is_unasked(message.to) }
    messages.append(@ask_spares())
    prove @has_asked(old self, messages)
  }

  @sent = proof_only(@sent + messages)
  Step {
    request: @request.id,
    messages,
    outcome,
    is_finished: not @peers.any(peer => peer.is_awaited()),
  }
}

// Returns the outcome, if it's due.
fn Read.conclude(edit self, has_newest: Bool) -> Outcome? {
  proved require @peers.any(peer => peer.is_awaited()) or (has_newest and @is_settled())
  claim identical(self, Read { ..old self, request: @request })
  claim @request.continues(old @request, [])
  claim @request.has_outcome == (old @request.has_outcome or result is not none)
  claim if old @request.has_outcome { result is none }
  claim if has_newest and not @request.has_outcome {
    @request.ballot.needs_more_than(@peers.map(peer => peer.confirms(@best?.fingerprint)))
  }

  claim @request.has_outcome or @is_short_if_idle()
  claim @request.has_outcome or @peers.any(peer => peer.is_awaited() or peer.status is :spare)
  claim if result is some(outcome) and outcome.is_success() {
    is_sound_read(outcome, @request, @request.heard)
  }

  claim if result is some(outcome) and not outcome.is_success() {
    @request.ballot.needs_more_than(@peers.map(peer => peer.status is not :absent))
  }

  if @request.has_outcome { return none }

  best = @best?.fingerprint
  confirmed = @peers.map(peer => peer.confirms(best))
  if has_newest and @request.ballot.is_met(confirmed) {
    return @request.conclude(:read(@best), confirmed)
  }

  shortfalls = @shortfalls()
  if shortfalls.is_empty() { return none }
  @request.conclude(:failed(shortfalls), confirmed)
}

// Asks the replica with the newest fingerprint for its record, unless a record is on its way.
fn Read.fetch(edit self) -> List<Message> {
  claim @has_same_knowledge(old self) and @has_asked(old self, result)
  claim every message in result { is_sound_follow_up(message, @request, @request.heard) }
  claim @sends_anew(old self, result)
  claim result.size == 0 or (old self).has_lost_one() or is_disputed(@request, @request.heard)
  claim if (old @peers).any(peer => peer.is_ahead_of(@best?.fingerprint)) {
    @peers.any(peer => peer.is_awaited())
  }

  if @peers.any(peer => peer.status is :awaiting_record(_)) { return [] }

  var source: Int? = none, newest = @best?.fingerprint
  for at, peer in @peers {
    invariant if source is none {
      newest == @best?.fingerprint
        and every earlier in @peers[..at] { not earlier.is_ahead_of(newest) }
    }

    invariant if source is some(chosen) {
      0 <= chosen < at
        and @peers[chosen].is_ahead_of(@best?.fingerprint)
        and is_older(@best?.fingerprint, newest)
    }

    if peer.is_ahead_of(newest) {
      source = at
      newest = peer.report?.first
    }
  }

  at = source else return []
  prove is_newer_than_all_sent(@peers[at].report?.first, @request, @request.heard)
  @peers[at].status = :awaiting_record(@peers[at].report?.newest)
  [@request.message(at, :send_record)]
}

// Sends the best record to each idle replica that has reported only older ones.
fn Read.repair(edit self) -> List<Message> {
  claim @has_same_knowledge(old self) and @has_asked(old self, result)
  claim every message in result { is_sound_follow_up(message, @request, @request.heard) }
  claim @sends_anew(old self, result)
  claim result.size == 0 or @peers.any(peer => peer.is_awaited())
  claim result.size == 0 or is_disputed(@request, @request.heard)
  claim if @best is some(best) {
    every peer in @peers { not peer.needs_repair(best.fingerprint) }
  }

  record = @best else return []
  var messages = List<Message>()
  for at in 0..@peers.size {
    invariant every later in at..@peers.size { @peers[later] == (old @peers)[later] }
    invariant every message in messages {
      any done in 0..at { message.to == @request.ballot.replicas()[done].name }
    }

    invariant are_unsent(messages, @sent)

    // Without this, the proof takes most of a minute to find.
    invariant @has_asked(old self, messages)

    if @peers[at].needs_repair(record.fingerprint) {
      prove not (old self).is_done_with(@request.message(at, :store(record)))
      @peers[at].status = :awaiting_repair(record.fingerprint)
      messages.push(@request.message(at, :store(record)))
    }
  }

  messages
}
