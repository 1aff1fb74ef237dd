// Checks the exact step at which a read fails, and its shortfalls. After each step, this plays out
// the kindest future for each version, and counts the replicas that would then confirm. Replies are
// late, repeated and reordered, and writes land at any time. Version 0 stands for nothing. What a
// read does after its outcome is left to failures_are_final.tests.
import quorum { Coordinator, Level, Message, Record, Reply, Shortfall, Step }
import random
import ./model { Kind, Plan }

const names: List<Text> = ["a1", "b1", "a2", "b2", "a3"]

const levels: List<Level> = [:one, :at_least(2), :quorum, :all, :local_quorum("a"), :each_quorum]

const newest_version = 4

// What a replica that holds this version answers.
fn reply_to(message: Message, version: Int) -> Reply {
  held: Record? = if version > 0 { Record(version, "x") } else { none }
  message.reply(match message.ask {
    :send_record => :record(held)
    :store(record) if record.version() > version => :fingerprint(record.fingerprint)
    :store(_) | :send_fingerprint => :fingerprint(held?.fingerprint)
  })
}

// A message that hasn't been answered, and the version that its replica had shown when it was sent.
data Debt { message: Message, shown: Int }

// An ordinary read or a handover, and what has passed between it and its replicas.
type Watch {
  coordinator: Coordinator,
  debts: Map<Text, Debt> = Map(),
  shown: Map<Text, List<Int>> = Map(),
  fetched: Int = 0,
}

fn Watch.note(edit self, step: Step) {
  for message in step.messages {
    @debts[message.to] = Debt { message, shown: @shown.get(message.to)?.max() else 0 }
  }
}

fn Watch.receive(edit self, reply: Reply) {
  version = reply.answer.held()?.version else 0
  if reply.answer is not :failed { @shown.get_or_insert(reply.from, []).push(version) }
  if reply.answer is :record(_) { @fetched = max(@fetched, version) }

  is_settled = reply.answer is :failed or match @debts.get(reply.from)?.message.ask {
    :send_record => reply.answer is :record(_)
    :store(record) => version >= record.version()
    :send_fingerprint | none => true
  }

  if is_settled { @debts.swap_remove(reply.from) }
  @note(@coordinator.receive(reply))
}

fn Watch.confirmers(self) -> List<Text> {
  names.filter(name => {
    @shown.get(name) is some(versions) and versions[0] <= @fetched <= (versions.max() else 0)
  })
}

// Who confirms in the end, if this version reaches each replica that still owes an answer, and any
// that would send a newer record fails instead.
fn Watch.play_out(take self, version: Int) -> List<Text> {
  while @debts.values().first() is some(debt) {
    @receive(
      if debt.message.ask is :send_record and debt.shown > version {
        debt.message.reply(:failed)
      } else {
        reply_to(debt.message, max(debt.shown, version))
      }
    )
  }

  @confirmers()
}

// The needs that no future meets, each with the most that any future gives it.
fn Watch.shortfalls(self, plan: Plan, level: Level) -> List<Shortfall> {
  futures = List.filled_by(newest_version + 2, version => @play_out(version))
  var shortfalls = plan.shortfalls(level, [])
  for edit short in shortfalls {
    for confirmers in futures {
      short.available = max(short.available, plan.count(short.side, short.need, confirmers))
    }
  }

  shortfalls.filter(short => short.available < short.need.count)
}

fn check_read(edit rng: random.Rng, plan: Plan, level: Level) {
  var coordinator = Coordinator(1)
  var step = plan.begin(edit coordinator, "k", none, level)

  // The futures are those of a twin that has the same replies, but has already asked any spares.
  var twin = Watch { coordinator: Coordinator(1) }
  twin.note(Plan { ..plan, is_lean: false }.begin(edit twin.coordinator, "k", none, level))

  var held = Map.of(names, name => (name, rng.below(newest_version)))
  var sent = List<Message>(), replies = List<Reply>()
  while step.outcome is none {
    expect twin.shortfalls(plan, level) == []
    sent.extend(step.messages)
    for message in step.messages + sent.filter(_ => rng.chance(0.1)) {
      if rng.chance(0.3) { held[message.to] = min(held[message.to] + 1, newest_version) }
      reply = reply_to(message, held[message.to])
      held[message.to] = reply.answer.held()?.version else 0
      is_refused = rng.chance(if message.ask is :send_record { 0.5 } else { 0.1 })
      replies.push(if is_refused { message.reply(:failed) } else { reply })
    }

    if replies.is_empty() or rng.chance(0.08) {
      step = coordinator.time_out(step.request)
      for debt in twin.debts.values() {
        if sent.has(debt.message) { twin.receive(debt.message.reply(:failed)) }
      }
    } else {
      reply = replies.swap_remove(rng.below(replies.size))
      step = coordinator.receive(reply)
      twin.receive(reply)
    }
  }

  if step.outcome?.verdict is :failed(shortfalls) {
    expect not shortfalls.is_empty() and shortfalls == twin.shortfalls(plan, level)
    expect not step.messages.any(message => message.ask is :send_fingerprint)
  }

  expect step.outcome?.confirmed == plan.everyone().filter(name => twin.confirmers().has(name))
}

test "any read fails just when no future meets one of its needs, and counts the best future" (
  seed: Int,
) {
  var rng = random.new(seed)
  move = Plan.draw_with(edit rng, names, in_old: ["a1", "a3"], in_new: ["a2", "a3"])
  for kind in [Kind.on_old, :on_move, :handover] {
    for level in levels {
      is_lean = kind is not :handover and rng.chance(0.5)
      check_read(edit rng, Plan { ..move, kind, is_lean }, level)
    }
  }
}
