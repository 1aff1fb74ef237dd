// Checks whom every kind of request asks, when it ends and which hints it leaves, one reply at a
// time. The replicas hold nothing, so each one's first answer settles it, and the model can predict
// every step. Reads of replicas that disagree are in the two failures_are_*.tests.
import quorum { Ask, Coordinator, Level, MemoryReplica, Outcome, Record, Verdict }
import random
import ./model { Kind, Plan }

const names: List<Text> = ["a1", "a2", "a3", "a4", "b1", "b2", "b3", "c1"]

const levels: List<Level> = [
  :one,
  :at_least(4),
  :quorum,
  :all,
  :local_one("c"),
  :local_quorum("b"),
  :each_quorum,
  :per_zone([("b", 1), ("a", 2)]),
]

fn is_in_zones(name: Str, level: Level) -> Bool {
  match level {
    :one | :at_least(_) | :quorum | :all | :each_quorum => true
    :local_one(zone) | :local_quorum(zone) => name.starts_with(zone)
    :per_zone(counts) => counts.any(wanted => name.starts_with(wanted.0))
  }
}

fn check_request(edit rng: random.Rng, plan: Plan, writes: Record?, level: Level) {
  var coordinator = Coordinator(1)
  if not plan.accepts(level) {
    expect plan.begin(edit coordinator, "k", writes, level) fails :too_few_replicas(_)
    expect coordinator.unfinished().is_empty()
    return
  }

  start = plan.begin(edit coordinator, "k", writes, level)
  reached = plan.everyone().filter(name => {
    writes is not none
      or is_in_zones(name, level)
      or (plan.kind is :handover and plan.joiners().has(name))
  })

  asked = if plan.is_lean { plan.pick(level, [], plan.everyone()) } else { reached }
  expect start.messages.map(message => message.to) == asked
  var spares = reached.filter(name => not asked.has(name))

  var waiting = copy start.messages, answered = List<Text>(), hinted = List<Text>()
  var has_outcome = false
  rng.shuffle(edit waiting)
  while waiting.pop() is some(message) {
    step = match rng.below(12) {
      0 => {
        waiting.clear()
        coordinator.time_out(start.request)
      }
      1..=2 => coordinator.receive(message.reply(:failed))
      else => {
        answered.push(message.to)
        var replica = MemoryReplica()
        coordinator.receive(replica.handle(message))
      }
    }

    hopeful = answered + waiting.map(other => other.to)
    shortfalls = plan.shortfalls(level, hopeful + spares)
    verdict: Verdict? = if plan.is_met(level, answered) {
      if writes is none { Verdict.read(none) } else { Verdict.written }
    } else if shortfalls.is_empty() {
      none
    } else {
      Verdict.failed(shortfalls)
    }

    if verdict is some(due) and not has_outcome {
      confirmed = reached.filter(name => answered.has(name))
      expect step.outcome == Outcome { verdict: due, confirmed }
      has_outcome = true
    } else {
      expect step.outcome is none
    }

    stand_ins = if has_outcome { [] } else { plan.pick(level, hopeful, spares) }
    expect step.messages.map(sent => (sent.to, sent.ask))
      == stand_ins.map(name => (name, Ask.send_fingerprint))
    spares.retain(name => not stand_ins.has(name))
    for sent in step.messages { waiting.insert(rng.below(waiting.size + 1), sent) }

    expect step.is_finished == waiting.is_empty()
    hinted.extend(step.hints.map(hint => hint.to))
  }

  expect has_outcome
  expect hinted.sorted()
    == asked.filter(name => writes is not none and not answered.has(name)).sorted()
}

test "a request on any move asks, ends and leaves hints just as the model says" (seed: Int) {
  var rng = random.new(seed)
  move = Plan.draw(edit rng, names)
  for level in levels {
    check_request(edit rng, move, Record(1, "x"), level)
    for kind in Kind.all { check_request(edit rng, Plan { ..move, kind }, none, level) }
  }
}

test "a lean read picks its replicas and its spares just as the model says" (seed: Int) {
  var rng = random.new(seed)
  move = Plan.draw(edit rng, names)
  for level in levels {
    for kind in [Kind.on_old, :on_move] {
      check_request(edit rng, Plan { ..move, kind, is_lean: true }, none, level)
    }
  }
}
