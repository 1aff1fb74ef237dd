// Checks a read's failure against what happens next. This follows a read of real replicas past its
// outcome to its end, and the fetches and repairs that it goes on with must never make up for a
// shortfall. No reply is late, since one of those can undo any failure. The exact step at which a
// read fails is left to failures_are_on_time.tests, which stops at the outcome.
import quorum { Level, Outcome, Record, Reply }
import random
import ./helpers { Bench }
import ./model { Kind, Plan }

const names: List<Text> = ["a1", "b1", "a2", "b2", "a3"]

const levels: List<Level> = [:one, :quorum, :all, :local_quorum("a"), :each_quorum]

fn version_in(reply: Reply) -> Int { reply.answer.held()?.version else 0 }

// The replicas that have shown both nothing newer and nothing older than the newest record sent.
fn vouchers(answers: [Reply]) -> List<Text> {
  newest = answers.filter(reply => reply.answer is :record(_)).map(version_in).max() else 0
  names.filter(name => {
    versions = answers.filter(reply => reply.from == name).map(version_in)
    versions.any(version => version <= newest) and versions.any(version => version >= newest)
  })
}

fn check_failing_read(edit rng: random.Rng, plan: Plan, level: Level) {
  var bench = Bench(names.join(" "))
  for name in names {
    if rng.chance(0.9) { bench.plant(name, Record(1 + rng.below(2), "x")) }
  }

  var step = plan.begin(edit bench.coordinator, "k", none, level), outcome: Outcome? = none
  bench.in_flight.extend(step.messages)
  var answers = List<Reply>(), never_answered = List<Text>()
  while not step.is_finished {
    asked = bench.in_flight.map(message => message.to)
    name = asked[rng.below(asked.size)]
    var lost = List<Text>()
    match rng.below(10) {
      0 => {
        lost = asked
        bench.in_flight.clear()
        step = bench.time_out(step.request)
      }
      1..=2 => {
        lost = [name]
        step = bench.refuse(name)
      }
      else => {
        if rng.chance(0.1) { bench.plant(name, Record(3, "x")) }
        reply = bench.reply_of(name)
        answers.push(reply)
        step = bench.receive(reply)
      }
    }

    if step.outcome is some(given) {
      outcome = given
      expect given.confirmed.all(confirmer => vouchers(answers).has(confirmer))
    }

    // A failure doesn't come too soon: no shortfall is made up for afterward.
    if outcome?.verdict is :failed(shortfalls) {
      expect not shortfalls.is_empty()
      for short in shortfalls {
        expect plan.count(short.side, short.need, vouchers(answers))
          <= short.available
          < short.need.count
      }
    }

    // Nor is it put off once too many replicas have dropped out without a word.
    never_answered.extend(lost.filter(gone => not answers.any(reply => reply.from == gone)))
    rest = names.filter(other => not never_answered.has(other))
    if not plan.is_met(level, rest) { expect outcome?.is_success() == false }
  }

  expect outcome is not none
}

test "a read on a cluster only fails once its level can't be met" (seed: Int) {
  var rng = random.new(seed)
  plan = Plan { before: names, after: names, kind: :on_old }
  for level in levels { check_failing_read(edit rng, plan, level) }
}

test "a read on a move, or a handover, only fails once its level can't be met" (seed: Int) {
  var rng = random.new(seed)
  move = Plan.draw_with(edit rng, names, in_old: ["a1"], in_new: ["a2"])
  for kind in [Kind.on_move, :handover] {
    for level in levels { check_failing_read(edit rng, Plan { ..move, kind }, level) }
  }
}

test "a lean read, on a cluster or a move, only fails once its level can't be met" (seed: Int) {
  var rng = random.new(seed)
  move = Plan.draw_with(edit rng, names, in_old: ["a1"], in_new: ["a2"])
  for level in levels {
    check_failing_read(
      edit rng,
      Plan { before: names, after: names, kind: :on_old, is_lean: true },
      level,
    )
    check_failing_read(edit rng, Plan { ..move, is_lean: true }, level)
  }
}
