// What reads and writes have in common: whom they ask, which replies are theirs, and how they end.
import ./ballots { Ballot }
import ./hints { Hint }
import ./levels { Level }
import ./messages { Ask, Message, Reply, RequestId }
import ./quotas { Shortfall }
import ./records { Fingerprint, Record, is_older }
import ./scopes { Scope }

pub type Verdict =
  | written
  // The level was met, but a replica already held this newer record, so the write loses to it.
  | superseded(Fingerprint)
  // The newest record, which may be a deletion, or none if the key was never written.
  | read(Record?)
  // These needs can't be met. A write that fails isn't undone, and may still be read later.
  | failed(List<Shortfall>)

pub Verdict is Shown {
  fn text(self) -> Text {
    match self {
      :written => "written"
      :superseded(newer) => "superseded by {describe(newer)}"
      :read(record) => "read {describe(record?.fingerprint)}"
      :failed(shortfalls) => "failed ({shortfalls.map(shortfall => "{shortfall}").join("; ")})"
    }
  }
}

// This is for logs, so it leaves out even the hash, from which a short value could be guessed.
fn describe(fingerprint: Fingerprint?) -> Text {
  found = fingerprint else return "nothing"
  "a {if found.is_deletion { "deletion" } else { "value" }} at version {found.version}"
}

// `confirmed` names the replicas that had confirmed by then, in the cluster's or move's order.
pub data Outcome { verdict: Verdict, confirmed: List<Text> }

pub Outcome is Shown {
  fn text(self) -> Text {
    names = if @confirmed.is_empty() { "no replica" } else { @confirmed.join(", ") }
    "{@verdict}, confirmed by {names}"
  }
}

pub fn Outcome.is_success(self) -> Bool { @verdict is not :failed(_) }

// What the caller has to do next for one request.
pub data Step {
  request: RequestId,
  // Send these, and if there are any, start the request's timer again.
  messages: List<Message> = [],
  // Exactly one of a request's steps has this. Its work may go on afterward.
  outcome: Outcome? = none,
  // The writes that replicas have just missed. The coordinator already keeps these in memory, and
  // lists them for a caller who wants to save them too.
  hints: List<Hint> = [],
  // The request is waiting for nothing more, so its timer can be stopped.
  is_finished: Bool = false,
}

pub type Request {
  pub readonly id: RequestId,
  pub readonly key: List<u8>,
  pub readonly ballot: Ballot,
  pub readonly has_outcome: Bool = false,
  // Every reply that it has been given.
  pub readonly heard: ProofOnly<List<Reply>> = proof_only([]),
}

pub fn Request.new(id: RequestId, key: [u8], take ballot: Ballot) -> Request {
  Request { id, key: copy key, ballot }
}

pub fn Request.size(self) -> Int { @ballot.replicas().size }

pub fn Request.name_at(self, at: Int) -> Str {
  require 0 <= at < @size()

  @ballot.replicas()[at].name
}

pub fn Request.message(self, at: Int, take ask: Ask) -> Message {
  require 0 <= at < @size()

  Message { request: @id, to: @name_at(at), key: @key, ask }
}

// Returns the position of the replica that sent the reply, or none if it isn't about this request.
pub fn Request.hear(edit self, reply: Reply) -> Int? {
  @heard = proof_only(@heard + [reply])
  if reply.request == @id and reply.key == @key { @ballot.position(reply.from) } else { none }
}

// Gives the request its one outcome, which can only be a success if `confirmed` meets the level.
pub fn Request.conclude(edit self, take verdict: Verdict, confirmed: [Bool]) -> Outcome {
  require confirmed.size == @size()
  proved require not @has_outcome
  proved require verdict is :failed(_) or @ballot.is_met_by(@ballot.voters(confirmed))
  claim @continues(old self, []) and @has_outcome
  claim result.verdict == old verdict and result.confirmed == @ballot.voters(confirmed)
  claim if result.is_success() { @is_met_by(result.confirmed) }

  @has_outcome = true
  Outcome { verdict, confirmed: @ballot.voters(confirmed) }
}

pub spec fn Request.is_new(self, scope: Scope, key: [u8], level: Level) -> Bool {
  @ballot.scope == scope
    and @ballot.level == level
    and @key == key
    and @heard.size == 0
    and not @has_outcome
}

// Whether this is the same request as `earlier`, after it was given these replies.
pub spec fn Request.continues(self, earlier: Request, replies: [Reply]) -> Bool {
  @id == earlier.id
    and @key == earlier.key
    and identical(@ballot, earlier.ballot)
    and @heard == earlier.heard + replies
}

// Whether these are different names of the request's replicas, and enough of them for the level.
pub spec fn Request.is_met_by(self, names: [Text]) -> Bool {
  @ballot.is_met_by(names)
    and (every name in names {
      any replica in @ballot.replicas() { replica.name == name }
    })
    and names.all_distinct(name => name)
}

// Whether the message carries this request's id and key.
pub spec fn Request.labels(self, message: Message) -> Bool {
  message.request == @id and message.key == @key
}

// Whether the reply is to this request, and from one of its replicas.
pub spec fn Request.owns(self, reply: Reply) -> Bool {
  reply.request == @id
    and reply.key == @key
    and any replica in @ballot.replicas() { replica.name == reply.from }
}

// Whether the reply is this replica's own word, to this request, on what it holds.
pub spec fn Request.is_answered_by(self, reply: Reply, name: Text) -> Bool {
  reply.request == @id and reply.key == @key and reply.from == name and reply.answer is not :failed
}

// Whether one of the replies showed this replica to hold the record, or a newer one.
pub spec fn Request.saw_at_least(self, heard: [Reply], name: Text, record: Fingerprint?) -> Bool {
  any reply in heard {
    @is_answered_by(reply, name) and not is_older(reply.answer.held(), record)
  }
}

// Whether one of the replies showed this replica to hold nothing newer than the record.
pub spec fn Request.saw_at_most(self, heard: [Reply], name: Text, record: Fingerprint?) -> Bool {
  any reply in heard {
    @is_answered_by(reply, name) and not is_older(record, reply.answer.held())
  }
}

// Whether a step gives the request's first outcome, if it has any, and has one by the time it ends.
internal spec fn Step.concludes_once(self, before: Request, after: Request) -> Bool {
  @request == before.id
    and after.has_outcome == (before.has_outcome or @outcome is not none)
    and not (before.has_outcome and @outcome is not none)
    and (after.has_outcome or not @is_finished)
}
