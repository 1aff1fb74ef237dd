// One read. It asks one replica for its record and the others for fingerprints, fetches the newest
// record if that's elsewhere, and repairs stale replicas. It succeeds once enough of them hold that
// record, and goes on repairing those that answer later. A handover is a read too, whose ballot
// also reaches and needs every joiner. A lean read only asks as many replicas as it needs.
import ./clusters { Replica }
import ./messages { Answer, Ask, Message, Reply }
import ./progress { Progress, Standing }
import ./records { Fingerprint, Record, is_older }
import ./requests { Outcome, Request, Step, Verdict }

// A read waits for at most one answer from a replica at a time.
type Status =
  | awaiting_fingerprint
  | awaiting_record(Fingerprint?)  // It had shown this when it was asked, so won't send less.
  | awaiting_repair(Fingerprint)
  | idle
  | spare   // A lean read could use it, but hasn't asked it or heard from it.
  | absent  // It failed, timed out or is outside the ballot's reach, and is sent nothing more.

// What a replica has told this read that it holds. The result has to be as new as `first`, and not
// as `newest`, or else a steady stream of writes could keep a read from ever ending.
data Report { first: Fingerprint?, newest: Fingerprint? }

data Peer { status: Status, report: Report? = none }

pub type Read {
  pub readonly request: Request,
  pub readonly is_lean: Bool,
  // The replicas that a lean read began with.
  picked: ProofOnly<List<Text>>,
  peers: List<Peer>,
  // The newest full record that it has been sent.
  best: Record? = none,
  // Every message that it has sent.
  pub readonly sent: ProofOnly<List<Message>>,
} where peers.size == request.size()
  claim every at, peer in @peers {
    if peer.report is some(report) {
      report.was_made_by(@request.ballot.replicas()[at].name, @request)
    }
  }
  claim every peer in @peers { peer.status is not :idle or peer.report is not none }
  claim every at, peer in @peers {
    peer.status is :absent or @request.ballot.reaches(@request.ballot.replicas()[at])
  }
  claim is_newest_sent(@best, @request, @request.heard)
  claim every peer in @peers {
    if peer.status is :awaiting_repair(_) {
      peer.report is not none and not peer.is_ahead_of(@best?.fingerprint)
    }
  }
  claim every message in @sent { @is_done_with(message) }
  claim @peers.any(peer => peer.status is :awaiting_record(_))
    or @has_lost_one()
    or was_sent_a_record(@request, @request.heard)
  claim if @is_lean {
    any names: List<Text> { names == @picked and @request.ballot.is_met_by(names) }
  }
  claim every at, peer in @peers {
    name = @request.ballot.replicas()[at].name
    if peer.status is :spare {
      @is_lean
        and peer.report is none
        and not @picked.has(name)
        and is_unheard(name, @request, @request.heard)
    }
  }

pub fn Read.start(take request: Request, is_lean: Bool) -> (Read, Step) {
  proved require request.heard.size == 0
  claim result.0.opens_with(result.1)
  claim result.0.progress().begins_with(result.1)
  claim result.0.is_lean == is_lean

  picked = if is_lean { request.ballot.pick() } else { [] }
  spec names = if is_lean { request.ballot.voters(picked) } else { [] }
  var peers = List<Peer>(), messages = List<Message>()
  peers.reserve(request.size())
  for at in 0..request.size() {
    // Without this, the proof takes most of a minute to find.
    invariant is_opening(messages, request, request.ballot.replicas()[..at], is_lean, names)
    invariant peers.size == at and every done, peer in peers {
      name = request.ballot.replicas()[done].name
      peer.report is none
        and (peer.status is not :absent) == request.ballot.reaches(request.ballot.replicas()[done])
        and peer.status is not (:idle | :awaiting_repair(_))
        and (peer.status is :absent or (peer.status is :spare) == (is_lean and not picked[done]))
        and (peer.status is :absent | :spare or any message in messages {
          message.to == name and peer.standing().is_due_to(message.ask)
        })
    }

    invariant messages.is_empty() or peers.any(peer => peer.status is :awaiting_record(_))

    if not request.ballot.involves(at) {
      peers.push(Peer { status: :absent })
    } else if is_lean and not picked[at] {
      peers.push(Peer { status: :spare })
    } else if messages.is_empty() {
      peers.push(Peer { status: :awaiting_record(none) })
      messages.push(request.message(at, :send_record))
    } else {
      peers.push(Peer { status: :awaiting_fingerprint })
      messages.push(request.message(at, :send_fingerprint))
    }
  }

  prove peers.any(peer => peer.is_awaited())
  prove peers.any(peer => peer.status is :awaiting_record(_))
  step = Step { request: request.id, messages }
  (
    Read { request, is_lean, picked: proof_only(names), peers, sent: proof_only(step.messages) },
    step,
  )
}

pub fn Read.receive(edit self, reply: Reply) -> Step {
  claim @follows(old self, [reply], result) and (old self).may_send(result, [reply])
  claim (old self).is_frugal(result, [reply])
  claim @progress().follows((old self).progress(), [reply], result)
  claim (old self).progress().fails_fairly([reply], result)
  claim if result.is_finished { (old self).is_repaired_by([reply]) }

  if @request.hear(reply) is some(at) {
    @peers[at] = @peers[at].after(reply.answer)
    if reply.answer is :record(record) and is_older(@best?.fingerprint, record?.fingerprint) {
      @best = record
    }
  }

  prove @present_count() <= (old self).present_count()
  prove every at, peer in @peers {
    if peer.is_awaited() {
      peer.status == (old @peers)[at].status
        and not ((old self).progress().is_from(at, reply)
          and peer.standing().is_ended_by(reply.answer))
    }
  }

  prove every at, peer in @peers {
    peer.status is not :absent or (old self).progress().loses(at, [reply])
  }

  @next_step()
}

pub fn Read.time_out(edit self) -> Step {
  claim @follows(old self, [], result) and (old self).may_send(result, [])
  claim (old self).is_frugal(result, [])
  claim @progress().follows((old self).progress(), [], result)
  claim (old self).progress().fails_fairly([], result)
  claim if result.is_finished { (old self).is_repaired_by([]) }

  @peers = @peers.map(peer => peer.after(:failed))
  prove every peer in @peers { not peer.is_awaited() }
  prove @present_count() + (old @peers).count(peer => peer.is_awaited())
    == (old self).present_count()
  @next_step()
}

fn Read.next_step(edit self) -> Step {
  claim @follows(old self, [], result)
  claim every message in result.messages {
    is_sound_follow_up(message, @request, @request.heard)
      or ((old self).is_for_spare(message)
        and not @request.has_outcome
        and (old self).has_lost_a_pick())
  }

  claim result.messages.size == 0
    or (old self).has_lost_one()
    or is_disputed(@request, @request.heard)
  claim @has_asked(old self, result.messages) and @present_count() == (old self).present_count()
  claim not result.is_finished or result.messages.size == 0
  claim result.is_finished == not @peers.any(peer => peer.is_awaited())
  claim if result.is_finished {
    every at, replica in @request.ballot.replicas() {
      @peers[at].status is :absent
        or (@peers[at].status is :spare and (old @peers)[at].status is :spare)
        or has_caught_up(replica.name, @request, @request.heard)
    }
  }

  claim @peers.size == old @peers.size and every at, peer in @peers {
    (peer.status is :absent) == ((old @peers)[at].status is :absent)
  }

  claim if result.outcome is some(outcome) and not outcome.is_success() {
    @request.ballot.needs_more_than(@peers.map(peer => peer.status is not :absent))
  }

  has_newest = not @peers.any(peer => peer.is_ahead_of(@best?.fingerprint))
  var messages = if has_newest { @repair() } else { @fetch() }
  spec asked = self
  outcome = @conclude(has_newest)
  prove @has_asked(old self, messages) by { asked_in_turn(old self, asked, self, messages, []) }
  if @is_lean and not @request.has_outcome {
    prove every message in messages { not @is_unasked(message.to) }
    messages.append(@ask_spares())
    prove @has_asked(old self, messages)
  }

  @sent = proof_only(@sent + messages)
  Step {
    request: @request.id,
    messages,
    outcome,
    is_finished: not @peers.any(peer => peer.is_awaited()),
  }
}

// Returns the outcome, if it's due. A spare counts as a replica that could still confirm.
inline fn Read.conclude(edit self, has_newest: Bool) -> Outcome? {
  proved require @peers.any(peer => peer.is_awaited()) or (has_newest and @is_settled())
  claim identical(self, Read { ..old self, request: @request })
  claim @request.continues(old @request, [])
  claim @request.has_outcome == (old @request.has_outcome or result is not none)
  claim if old @request.has_outcome { result is none }
  claim @request.has_outcome or @is_short_if_idle()
  claim @request.has_outcome or @peers.any(peer => peer.is_awaited() or peer.status is :spare)
  claim if result is some(outcome) and outcome.is_success() {
    is_sound_read(outcome, @request, @request.heard)
  }

  claim if result is some(outcome) and not outcome.is_success() {
    @request.ballot.needs_more_than(@peers.map(peer => peer.status is not :absent))
  }

  best = @best?.fingerprint
  confirmed = @peers.map(peer => peer.confirms(best))
  present = @peers.map(peer => peer.status is not :absent)
  alternatives = if @request.has_outcome { [] } else { @alternatives_to(present) }
  success: Verdict? = if has_newest { Verdict.read(@best) } else { none }
  @request.conclude(confirmed, present, success, alternatives)
}

// The present replicas could all confirm a new enough record. If they're too few, absent ones can
// only help by a record that they vouched for, which may rule out others. So this lists who could
// confirm each such record, if the read has it or may yet be sent it. Of the latter, an absent
// replica's newest is the only one worth trying, since it rules out the fewest.
fn Read.alternatives_to(self, present: [Bool]) -> List<List<Bool>> {
  proved require present.size == @peers.size
  claim every votes in result { votes.size == @peers.size }
  claim if @is_settled() and not @peers.any(peer => peer.is_awaited() or peer.status is :spare) {
    every votes in result {
      votes == @peers.map(peer => peer.confirms(@best?.fingerprint))
    }
  }

  has_vouchers = @peers.any(peer => peer.status is :absent and peer.report is not none)
  if not has_vouchers or @request.ballot.is_met(present) { return [] }

  best = @best?.fingerprint
  var records: List<Fingerprint?> = [best]
  for lost in @peers {
    if lost.status is :absent
        and lost.report is some(report)
        and is_older(best, report.newest)
        and @peers.any(peer => peer.could_send(report.newest, best)) {
      records.push_unique(report.newest)
    }
  }

  records.map(record => @peers.map(peer => peer.could_confirm(record)))
}

// Asks the replica with the newest fingerprint for its record, unless a record is on its way.
fn Read.fetch(edit self) -> List<Message> {
  claim @has_same_knowledge(old self) and @has_asked(old self, result)
  claim every message in result { is_sound_follow_up(message, @request, @request.heard) }
  claim @sends_anew(old self, result)
  claim result.size == 0 or (old self).has_lost_one() or is_disputed(@request, @request.heard)
  claim if (old @peers).any(peer => peer.is_ahead_of(@best?.fingerprint)) {
    @peers.any(peer => peer.is_awaited())
  }

  if @peers.any(peer => peer.status is :awaiting_record(_)) { return [] }

  var source: Int? = none, newest = @best?.fingerprint
  for at, peer in @peers {
    invariant if source is none {
      newest == @best?.fingerprint
        and every earlier in @peers[..at] { not earlier.is_ahead_of(newest) }
    }

    invariant if source is some(chosen) {
      0 <= chosen < at
        and @peers[chosen].is_ahead_of(@best?.fingerprint)
        and is_older(@best?.fingerprint, newest)
    }

    if peer.is_ahead_of(newest) {
      source = at
      newest = peer.report?.first
    }
  }

  at = source else return []
  prove is_newer_than_all_sent(@peers[at].report?.first, @request, @request.heard)
  @peers[at].status = :awaiting_record(@peers[at].report?.newest)
  [@request.message(at, :send_record)]
}

// Sends the best record to each idle replica that has reported only older ones.
fn Read.repair(edit self) -> List<Message> {
  claim @has_same_knowledge(old self) and @has_asked(old self, result)
  claim every message in result { is_sound_follow_up(message, @request, @request.heard) }
  claim @sends_anew(old self, result)
  claim result.size == 0 or @peers.any(peer => peer.is_awaited())
  claim result.size == 0 or is_disputed(@request, @request.heard)
  claim if @best is some(best) {
    every peer in @peers { not peer.needs_repair(best.fingerprint) }
  }

  record = @best else return []
  var messages = List<Message>()
  for at in 0..@peers.size {
    invariant every later in at..@peers.size { @peers[later] == (old @peers)[later] }
    invariant every message in messages {
      any done in 0..at { message.to == @request.ballot.replicas()[done].name }
    }

    invariant are_unsent(messages, @sent)

    if @peers[at].needs_repair(record.fingerprint) {
      prove not (old self).is_done_with(@request.message(at, :store(record)))
      @peers[at].status = :awaiting_repair(record.fingerprint)
      messages.push(@request.message(at, :store(record)))
    }
  }

  messages
}

// Asks for the fingerprints of the spares that the read now needs, which is usually none.
fn Read.ask_spares(edit self) -> List<Message> {
  proved require @is_lean and @is_short_if_idle()
  claim @has_same_knowledge(old self) and @has_asked(old self, result)
  claim every message in result {
    (old self).is_for_spare(message) and (old self).has_lost_a_pick()
  }

  claim every message in result { (old self).is_unasked(message.to) }
  claim @sends_anew(old self, result)
  claim every at, peer in old @peers { peer.status is :spare or @peers[at] == peer }
  claim result.size == 0 or @peers.any(peer => peer.is_awaited())
  claim if (old @peers).any(peer => peer.status is :spare) { @peers.any(peer => peer.is_awaited()) }

  needed = @needed_spares()
  var messages = List<Message>()
  for at in 0..@peers.size {
    invariant every later in at..@peers.size { @peers[later] == (old @peers)[later] }

    if @peers[at].status is :spare and needed[at] {
      prove not (old self).is_done_with(@request.message(at, :send_fingerprint))
      @peers[at].status = :awaiting_fingerprint
      messages.push(@request.message(at, :send_fingerprint))
    }
  }

  messages
}

// Has a true vote for each spare that makes up for the replicas that can no longer confirm.
fn Read.needed_spares(self) -> List<Bool> {
  proved require @is_lean and @is_short_if_idle()
  spec is_any_needed = any at, peer in @peers { peer.status is :spare and result.get(at) == true }
  claim result.size == @peers.size
  claim if is_any_needed { @has_lost_a_pick() }
  claim if @peers.any(peer => peer.status is :spare) {
    is_any_needed or @peers.any(peer => peer.is_awaited())
  }

  best = @best?.fingerprint
  may_get_newer = @peers.any(peer => peer.status is :awaiting_fingerprint | :awaiting_record(_))
  hopeful = @peers.map(peer => peer.is_hopeful(best, may_get_newer))
  spares = @peers.map(peer => peer.status is :spare)
  var needed = @request.ballot.top_up(hopeful, spares)
  prove if @request.ballot.needs_more_than(hopeful) { @has_lost_a_pick() } by {
    a_pick_is_lost(self, hopeful)
  }

  // The level may hang on a replica that reported a newer record and dropped out. Any spare could
  // have that record, even one that counts toward no unmet need.
  if needed == hopeful
      and not @peers.any(peer => peer.is_awaited())
      and spares.find(true) is some(at) {
    needed[at] = true
  }

  needed
}

// An answer may be a repeat of an earlier one, so it only ends a wait if it's what was asked for.
fn Peer.after(self, answer: Answer) -> Peer {
  claim if result.is_awaited() {
    result.status == @status and not @standing().is_ended_by(answer)
  }

  claim if @status is :absent { result.status is :absent }
  claim if result.status is :spare { result == self and answer is :failed }

  if answer is :failed {
    return if @is_awaited() { Peer { ..self, status: :absent } } else { self }
  }

  held = answer.held()
  var report = @report else Report { first: held, newest: held }
  if is_older(report.newest, held) { report.newest = held }
  status: Status = match @status {
    :awaiting_fingerprint | :spare => :idle
    :awaiting_repair(sent) if not is_older(held, sent) => :idle
    // One that has lost the record that it reported would otherwise be asked for it forever.
    :awaiting_record(_) if answer is :record(_) => if is_older(held, report.first) {
      :absent
    } else {
      :idle
    }
    else => @status
  }

  Peer { status, report }
}

fn Peer.is_awaited(self) -> Bool { @status is not (:idle | :spare | :absent) }

// Whether the read has to get this replica's record before it can end with `best`.
fn Peer.is_ahead_of(self, best: Fingerprint?) -> Bool {
  @status is not :absent and @report is some(report) and is_older(best, report.first)
}

fn Peer.needs_repair(self, best: Fingerprint) -> Bool {
  @status is :idle and @report is some(report) and is_older(report.newest, best)
}

// Whether the replica had nothing newer than `best` at first, and has nothing older now. The first
// half keeps this read from missing an earlier write, and the second keeps later reads from
// missing this record.
fn Peer.confirms(self, best: Fingerprint?) -> Bool {
  @report is some(report) and not is_older(best, report.first) and not is_older(report.newest, best)
}

// Whether the replica confirms this record, or could by answering or being repaired. What one said
// before it dropped out still counts.
fn Peer.could_confirm(self, record: Fingerprint?) -> Bool {
  if @status is :absent { @confirms(record) } else { not @is_ahead_of(record) }
}

// Whether the read may yet fetch this record from the replica. A write could bring it there at any
// time, but a replica never goes back.
fn Peer.could_send(self, record: Fingerprint?, best: Fingerprint?) -> Bool {
  match @status {
    :awaiting_fingerprint | :spare => true
    :awaiting_record(shown) => not is_older(record, shown)
    :idle => @is_ahead_of(best) and not is_older(record, @report?.newest)
    :awaiting_repair(_) | :absent => false
  }
}

// Whether a lean read has asked the replica, and needs no spare in its place yet. If it dropped out
// with a newer record than `best`, it will confirm that one should another replica send it.
fn Peer.is_hopeful(self, best: Fingerprint?, may_get_newer: Bool) -> Bool {
  @status is not (:spare | :absent)
    or @confirms(best)
    or (may_get_newer and @report is some(report) and is_older(best, report.first))
}

pub spec fn Read.opens_with(self, step: Step) -> Bool {
  step.hints.size == 0
    and @sent == step.messages
    and is_opening(step.messages, @request, @request.ballot.replicas(), @is_lean, @picked)
    and if @is_lean { @request.ballot.is_met_by(@picked) }
}

// Whether the messages just ask each of these replicas that the ballot reaches, in order: the
// first for its record, and the rest for their fingerprints. A lean read only asks those it picked.
spec fn is_opening(
  messages: [Message],
  request: Request,
  replicas: [Replica],
  is_lean: Bool,
  picked: [Text],
) -> Bool {
  asked = replicas.filter(
    replica => request.ballot.reaches(replica) and (not is_lean or picked.has(replica.name))
  )
  messages.size == asked.size and every at, message in messages {
    request.labels(message)
      and message.to == asked[at].name
      and if at == 0 { message.ask is :send_record } else { message.ask is :send_fingerprint }
  }
}

pub spec fn Read.progress(self) -> Progress {
  // Each timeout costs the read a replica, unless it was waiting for none.
  timeouts_left = @present_count() + Int(not @peers.any(peer => peer.is_awaited()))
  Progress { request: @request, standings: @peers.map(peer => peer.standing()), timeouts_left }
}

spec fn Read.present_count(self) -> Int { @peers.count(peer => peer.status is not :absent) }

// Whether each replica that stands differently than `earlier` does so because of these messages.
spec fn Read.has_asked(self, earlier: Read, messages: [Message]) -> Bool {
  @peers.size == earlier.peers.size and every at, peer in @peers {
    peer.status == earlier.peers[at].status or @progress().is_asked_in(messages, at)
  }
}

spec fn Peer.standing(self) -> Standing {
  match @status {
    :awaiting_fingerprint => :owes_fingerprint
    :awaiting_record(_) => :owes_record
    :awaiting_repair(sent) => :owes_repair(sent)
    :idle => :answered
    :spare => :unasked
    :absent => :absent
  }
}

// Whether this read came from `earlier` by a sound step, in which it was given these replies.
pub spec fn Read.follows(self, earlier: Read, replies: [Reply], step: Step) -> Bool {
  @request.continues(earlier.request, replies)
    and step.concludes_once(earlier.request, @request)
    and @is_lean == earlier.is_lean
    and @picked == earlier.picked
    and step.hints.size == 0
    and @sent == earlier.sent + step.messages
    and are_unsent(step.messages, earlier.sent)
    and if step.outcome is some(outcome) and outcome.is_success() {
      is_sound_read(outcome, @request, @request.heard)
    }
}

// Whether the read may send this step's messages, given these replies. It only turns to a spare
// before its outcome, and once it has lost a replica that it picked.
pub spec fn Read.may_send(self, step: Step, replies: [Reply]) -> Bool {
  every message in step.messages {
    is_sound_follow_up(message, @request, @request.heard + replies)
      or (@is_for_spare(message)
        and not @request.has_outcome
        and step.outcome is none
        and any at, replica in @request.ballot.replicas() {
          @has_picked(replica) and @progress().loses(at, replies)
        })
  }
}

// Whether the step sends nothing, unless a replica has dropped out or two answers differ. So
// replicas that agree only cost their opening messages.
pub spec fn Read.is_frugal(self, step: Step, replies: [Reply]) -> Bool {
  step.messages.size == 0
    or is_disputed(@request, @request.heard + replies)
    or any at, replica in @request.ballot.replicas() {
      @request.ballot.reaches(replica) and @progress().loses(at, replies)
    }
}

// Whether the request's replicas have shown it two different records, counting none as one.
spec fn is_disputed(request: Request, heard: [Reply]) -> Bool {
  any first in heard {
    any second in heard {
      request.owns(first)
        and request.owns(second)
        and first.answer is not :failed
        and second.answer is not :failed
        and first.answer.held() != second.answer.held()
    }
  }
}

spec fn was_sent_a_record(request: Request, heard: [Reply]) -> Bool {
  any reply in heard { request.owns(reply) and reply.answer is :record(_) }
}

spec fn Read.has_lost_one(self) -> Bool {
  any at, replica in @request.ballot.replicas() {
    @request.ballot.reaches(replica) and @peers.get(at)?.status is some(:absent)
  }
}

// Whether this is a lean read, and the message asks a replica within its reach, which it didn't
// pick, for a fingerprint.
spec fn Read.is_for_spare(self, message: Message) -> Bool {
  @is_lean
    and @request.labels(message)
    and message.ask is :send_fingerprint
    and not @picked.has(message.to)
    and any replica in @request.ballot.replicas() {
      replica.name == message.to and @request.ballot.reaches(replica)
    }
}

spec fn Read.has_picked(self, replica: Replica) -> Bool {
  @picked.has(replica.name) and @request.ballot.reaches(replica)
}

spec fn Read.has_lost_a_pick(self) -> Bool {
  any at, replica in @request.ballot.replicas() {
    @has_picked(replica) and @peers[at].status is :absent
  }
}

// Whether the read is waiting for someone, or else the replicas that it has left are too few.
spec fn Read.is_short_if_idle(self) -> Bool {
  @peers.any(peer => peer.is_awaited())
    or @request.ballot.needs_more_than(@peers.map(peer => peer.status is :idle))
}

spec fn Read.is_unasked(self, name: Text) -> Bool {
  any at, replica in @request.ballot.replicas() {
    replica.name == name and @peers[at].status is :spare
  }
}

// The replicas that a lean read picked are enough, so it only falls short by losing one.
proof fn a_pick_is_lost(reading: Read, votes: [Bool]) {
  require reading.is_lean and reading.request.ballot.needs_more_than(votes)
  require votes.size == reading.peers.size
  require every at, peer in reading.peers { votes[at] or peer.status is :spare | :absent }
  claim reading.has_lost_a_pick()
}

// Whether each replica that has answered, and owes nothing more, confirms the best record.
spec fn Read.is_settled(self) -> Bool {
  every peer in @peers {
    peer.status is not :idle or peer.confirms(@best?.fingerprint)
  }
}

proof fn asked_in_turn(start: Read, middle: Read, end: Read, first: [Message], second: [Message]) {
  require middle.has_asked(start, first) and end.has_asked(middle, second)
  require identical(middle.request.ballot, end.request.ballot)
  claim end.has_asked(start, first + second)
}

spec fn is_unheard(name: Text, request: Request, heard: [Reply]) -> Bool {
  every reply in heard { not request.is_answered_by(reply, name) }
}

// The result is the newest record that a replica sent, or none. Enough different replicas confirmed
// it. Each said itself that it held nothing newer, and also that it held that record or a newer
// one.
pub spec fn is_sound_read(outcome: Outcome, request: Request, heard: [Reply]) -> Bool {
  outcome.verdict is :read(record)
    and is_newest_sent(record, request, heard)
    and request.is_met_by(outcome.confirmed)
    and every name in outcome.confirmed {
      request.saw_at_most(heard, name, record?.fingerprint)
        and request.saw_at_least(heard, name, record?.fingerprint)
    }
}

// After its first messages, and spares aside, a read only turns to replicas within its reach that
// have answered. It asks one for a record that's newer than any it has been sent, or it sends the
// newest of those to one that has shown an older record.
pub spec fn is_sound_follow_up(message: Message, request: Request, heard: [Reply]) -> Bool {
  request.labels(message)
    and (any replica in request.ballot.replicas() {
      replica.name == message.to and request.ballot.reaches(replica)
    })
    and match message.ask {
      :send_fingerprint => false
      :send_record => any reply in heard {
        request.is_answered_by(reply, message.to)
          and is_newer_than_all_sent(reply.answer.held(), request, heard)
      }
      :store(record) => is_newest_sent(record, request, heard) and any reply in heard {
        request.is_answered_by(reply, message.to)
          and is_older(reply.answer.held(), record.fingerprint)
      }
    }
}

// Whether this is the newest record that the request's replicas have sent it, or none if they've
// sent none.
spec fn is_newest_sent(record: Record?, request: Request, heard: [Reply]) -> Bool {
  (record is none or any reply in heard {
    request.owns(reply) and reply.answer is :record(sent) and sent == record
  })
    and every reply in heard {
      if request.owns(reply) and reply.answer is :record(sent) {
        not is_older(record?.fingerprint, sent?.fingerprint)
      }
    }
}

spec fn is_newer_than_all_sent(held: Fingerprint?, request: Request, heard: [Reply]) -> Bool {
  held is not none and every reply in heard {
    if request.owns(reply) and reply.answer is :record(sent) { is_older(sent?.fingerprint, held) }
  }
}

spec fn Report.was_made_by(self, name: Text, request: Request) -> Bool {
  request.saw_at_most(request.heard, name, @first)
    and request.saw_at_least(request.heard, name, @newest)
    and not is_older(@newest, @first)
}

// Whether, given these further replies, each replica has either caught up or is absent. A lean read
// may also leave one that it has neither asked nor heard from.
pub spec fn Read.is_repaired_by(self, replies: [Reply]) -> Bool {
  every at, replica in @request.ballot.replicas() {
    @progress().loses(at, replies)
      or has_caught_up(replica.name, @request, @request.heard + replies)
      or (@is_lean
        and not @sent.any(message => message.to == replica.name)
        and is_unheard(replica.name, @request, @request.heard + replies))
  }
}

// Whether the replica has said that it holds every record that the request was sent, or a newer
// one.
spec fn has_caught_up(name: Text, request: Request, heard: [Reply]) -> Bool {
  every reply in heard {
    if request.owns(reply) and reply.answer is :record(sent) {
      request.saw_at_least(heard, name, sent?.fingerprint)
    }
  }
}

// Whether the messages are each for a different replica, and none has been sent before.
pub spec fn are_unsent(messages: [Message], sent: [Message]) -> Bool {
  every j, message in messages {
    not sent.has(message) and every i in 0..j { messages[i].to != message.to }
  }
}

// Whether the read is past sending this message.
spec fn Read.is_done_with(self, message: Message) -> Bool {
  every at, replica in @request.ballot.replicas() {
    if replica.name == message.to { @peers[at].is_done_with(message.ask, @best?.fingerprint) }
  }
}

spec fn Peer.is_done_with(self, ask: Ask, best: Fingerprint?) -> Bool {
  @status is :absent or match ask {
    :send_fingerprint => @status is not :spare
    :send_record =>
      @status is :awaiting_record(_) or (@report is not none and not @is_ahead_of(best))
    :store(record) => (@status is :awaiting_repair(sent) and not is_older(sent, record.fingerprint))
      or (@report is some(report) and not is_older(report.newest, record.fingerprint))
  }
}

spec fn Read.sends_anew(self, earlier: Read, messages: [Message]) -> Bool {
  are_unsent(messages, earlier.sent) and every message in messages { @is_done_with(message) }
}

// Whether the read has only sent messages since `earlier`, and has learned nothing.
spec fn Read.has_same_knowledge(self, earlier: Read) -> Bool {
  identical(@request, earlier.request)
    and @best == earlier.best
    and @sent == earlier.sent
    and @is_lean == earlier.is_lean
    and @picked == earlier.picked
    and @peers.size == earlier.peers.size
    and every at, peer in @peers {
      peer.report == earlier.peers[at].report
        and (peer.status is :absent) == (earlier.peers[at].status is :absent)
        and (peer.status is not :spare or earlier.peers[at].status is :spare)
    }
}
