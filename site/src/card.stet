// The words and times on the flaggers' card.
import fields
import ./cycle { Cycle, Phase, Span }
import ./job { End, truck_space }
import ./units { duration, seconds_on, stopwatch }

pub fn phase_name(phase: Phase) -> Text {
  match phase {
    :flowing(end) => "{end.letter} flows"
    :clearing(_) => "Lane empties"
  }
}

pub fn paddle(phase: Phase, end: End) -> Str {
  if phase == :flowing(end) { "SLOW" } else { "STOP" }
}

pub data Step { start: Text, finish: Text, phase: Text, a: Text, b: Text }
pub Step is fields.Fields

// How long a step lasts, for a flagger who goes by what's written.
spec fn Step.lasts(self) -> Int { seconds_on(@finish) - seconds_on(@start) }

pub fn steps(plan: Cycle) -> List<Step> {
  // The steps run from 0:00 to the end of the cycle, and each starts as the last one finishes.
  claim result.size == 4
  claim seconds_on(result[0].start) == 0 and seconds_on(result[3].finish) == plan.seconds
  claim every i in 1..4 {
    seconds_on(result[i].start) == seconds_on(result[i - 1].finish)
  }

  // Each end shows SLOW for just its own turn.
  claim result[0].a == "SLOW" and result[0].b == "STOP" and result[0].lasts() == plan.turns.a
  claim result[2].a == "STOP" and result[2].b == "SLOW" and result[2].lasts() == plan.turns.b

  // After each turn, both show STOP for long enough to get a truck out, and then for the margin.
  claim every stop in [result[1], result[3]] {
    stop.a == "STOP"
      and stop.b == "STOP"
      and (stop.lasts() - plan.job.margin) * plan.job.speed
        >= (plan.job.length + truck_space) * 3600
  }

  plan.spans().map(step)
}

fn step(span: Span) -> Step {
  Step {
    start: stopwatch(span.start),
    finish: stopwatch(span.finish()),
    phase: phase_name(span.phase),
    a: paddle(span.phase, :a),
    b: paddle(span.phase, :b),
  }
}

// How long a turn may last in all, if it's held for a queue, and how long both ends then show STOP.
pub data Hold { longest_turn: Text, all_stop: Text }

// Over capacity a queue never goes, so no turn is held.
pub fn hold(plan: Cycle) -> Hold? {
  if not plan.keeps_up() { return none }
  Hold { longest_turn: stopwatch(plan.job.longest_turn), all_stop: duration(plan.job.clearance()) }
}
