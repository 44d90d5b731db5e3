// The words and times on the flaggers' card.
import fields
import ./cycle { Cycle, Phase, Span, is_in_lane }
import ./job { End, WaitLimit, truck_space }
import ./queues
import ./units { duration, seconds_in, seconds_on, stopwatch }

pub fn phase_name(phase: Phase) -> Text {
  match phase {
    :flowing(end) => "{end.letter} flows"
    :clearing(_) => "Lane empties"
  }
}

pub fn paddle(phase: Phase, end: End) -> Str {
  if phase == :flowing(end) { "SLOW" } else { "STOP" }
}

pub data Step { start: Text, finish: Text, phase: Text, a: Text, b: Text }
pub Step is fields.Fields

// How long a step lasts, for a flagger who goes by what's written.
spec fn Step.lasts(self) -> Int { seconds_on(@finish) - seconds_on(@start) }

pub fn steps(plan: Cycle) -> List<Step> {
  // The steps run from 0:00 to the end of the cycle, and each starts as the last one finishes.
  claim result.size == 4
  claim seconds_on(result[0].start) == 0 and seconds_on(result[3].finish) == plan.seconds
  claim every i in 1..4 {
    seconds_on(result[i].start) == seconds_on(result[i - 1].finish)
  }

  // Each end shows SLOW for just its own turn.
  claim result[0].a == "SLOW" and result[0].b == "STOP" and result[0].lasts() == plan.turns.a
  claim result[2].a == "STOP" and result[2].b == "SLOW" and result[2].lasts() == plan.turns.b

  // After each turn, both show STOP for long enough to get a truck out, and then for the margin.
  claim every stop in [result[1], result[3]] {
    stop.a == "STOP"
      and stop.b == "STOP"
      and (stop.lasts() - plan.job.margin) * plan.job.speed
        >= (plan.job.length + truck_space) * 3600
  }

  // With rounding, every time is a multiple of 5 s.
  claim if plan.job.is_rounded() {
    every row in result {
      seconds_on(row.start) % 5 == 0 and seconds_on(row.finish) % 5 == 0
    }
  }

  plan.spans().map(step)
}

fn step(span: Span) -> Step {
  Step {
    start: stopwatch(span.start),
    finish: stopwatch(span.finish()),
    phase: phase_name(span.phase),
    a: paddle(span.phase, :a),
    b: paddle(span.phase, :b),
  }
}

// How long a turn may last in all, if it's held for a queue, how long both ends then show STOP, and
// the limit on waiting that holding it can break.
pub data Hold { rounded_longest_turn: Text, all_stop: Text, wait_limit: WaitLimit? }

// Over capacity a queue never goes, so no turn is held.
pub fn hold(plan: Cycle) -> Hold? {
  claim (result is none) == not plan.keeps_up()
  claim if result is some(written) {
    seconds_on(written.rounded_longest_turn) == plan.job.rounded_longest_turn()
      and seconds_in(written.all_stop) == steps(plan)[1].lasts()
      and seconds_in(written.all_stop) == steps(plan)[3].lasts()
      and written.wait_limit == plan.job.wait_limit
  }

  // Rounding never lets a turn be held past the longest that was entered.
  claim if result is some(written) {
    seconds_on(written.rounded_longest_turn) <= plan.job.longest_turn
  }

  claim if result is some(written) and plan.job.is_rounded() {
    seconds_on(written.rounded_longest_turn) % 5 == 0 and seconds_in(written.all_stop) % 5 == 0
  }

  if not plan.keeps_up() { return none }
  Hold {
    rounded_longest_turn: stopwatch(plan.job.rounded_longest_turn()),
    all_stop: duration(plan.job.clearance()),
    wait_limit: plan.job.wait_limit,
  }
}

// Waits, queues and outcomes are worked out from these three times, and they're the card's own.
pub proof fn figures_follow_the_card(plan: Cycle, end: End) {
  spec rows = steps(plan)
  spec slow = rows[if end == :a { 0 } else { 2 }].lasts()
  spec whole = seconds_on(rows[3].finish)
  claim plan.seconds == whole
  claim queues.moving_seconds(plan, end) == slow - plan.job.start_up
  claim queues.held_seconds(plan, end) == whole - slow + plan.job.start_up
}

// When a turn starts and ends, for flaggers who go by what's written. Turns count from A's first,
// and each is held for its `held_ms`, so every later time comes later by as much.
spec fn slow_ms(rows: [Step], held_ms: [Size], turn: Int) -> Int {
  written = turn / 2 * seconds_on(rows[3].finish) + seconds_on(rows[turn % 2 * 2].start)
  written * 1000 + held_ms[..turn].sum()
}

spec fn stop_ms(rows: [Step], held_ms: [Size], turn: Int) -> Int {
  slow_ms(rows, held_ms, turn) + rows[turn % 2 * 2].lasts() * 1000 + held_ms[turn]
}

// The card gives two ways to tell when the next turn starts, and they agree. One is its time in the
// table, made later, and the other is to count from when the paddle really turns.
pub proof fn holding_keeps_the_whole_stop(plan: Cycle, held_ms: [Size], turn: Int) {
  require 0 <= turn < held_ms.size

  spec rows = steps(plan)
  spec stopped_ms = slow_ms(rows, held_ms, turn + 1) - stop_ms(rows, held_ms, turn)
  claim stopped_ms == plan.job.clearance() * 1000
  claim if hold(plan) is some(written) { stopped_ms == seconds_in(written.all_stop) * 1000 }
}

// Take a vehicle that was let in during one turn, and another from any later turn. However long any
// turns were held, the first has been out of the lane for the safety margin before the second goes.
pub proof fn held_turns_keep_vehicles_apart(
  plan: Cycle,
  held_ms: [Size],
  first_turn: Int,
  second_turn: Int,
  first_ms: Int,
  now_ms: Int,
) {
  spec rows = steps(plan)

  require 0 <= first_turn < second_turn <= held_ms.size
  require first_ms <= stop_ms(rows, held_ms, first_turn) and is_in_lane(plan.job, first_ms, now_ms)

  claim now_ms + plan.job.margin * 1000 < slow_ms(rows, held_ms, second_turn)

  holding_keeps_the_whole_stop(plan, held_ms, second_turn - 1)
  if first_turn < second_turn - 1 {
    held_turns_keep_vehicles_apart(plan, held_ms, first_turn, second_turn - 1, first_ms, now_ms)
  }
}
