// Every way that an obstacle is put into words, and the other words that panels share.
import ./cycle { Cycle }
import ./day { Period }
import ./job { End, Job, max_length, min_length }
import ./limit { Limit }
import ./queues
import ./units { Units, duration, time_of_day }
import ./verdict { Obstacle }

pub data VerdictWords { finding: Text, detail: Text }

// For the top of the page. It alone names both junctions, and gives the wait that's too long.
pub fn fields_verdict(plan: Cycle, obstacle: Obstacle?) -> VerdictWords {
  still_empties = "Both queues still empty at every turn."
  match obstacle {
    none => {
      promise = plan.job.wait_limit.map(it => " Nobody waits over {it} min if no turn is held.")
      VerdictWords {
        finding: "This closure keeps up.",
        detail: "Both queues empty at every turn.{promise else ""}",
      }
    }
    some(:junction(_)) => {
      blocked = End.all.filter(end => verdict.blocks_junction(plan, end)).map(end => end.letter)
      VerdictWords {
        finding: "The queue can block the junction behind {blocked.join(" and behind ")}.",
        detail: still_empties,
      }
    }
    some(:wait(end)) => {
      wait = duration(queues.held_seconds(plan, end))
      VerdictWords {
        finding: "The wait at {end.letter} is over the limit, at {wait}.",
        detail: still_empties,
      }
    }
    some(:capacity) => {
      rounding = if plan.job.is_rounded() { " with times rounded to 5 s" } else { "" }
      VerdictWords {
        finding: "Demand exceeds capacity.",
        detail: "No turns of up to {plan.job.rounded_longest_turn()} s keep up{rounding}, "
          + "so there’s no steady waiting time.",
      }
    }
  }
}

// For the shift's verdict, after the hour at which it first fails.
pub fn why_shift_fails(obstacle: Obstacle) -> Text {
  match obstacle {
    :capacity => "Demand exceeds capacity."
    :junction(end) => "The queue can block the junction behind {end.letter}."
    :wait(end) => "The wait at {end.letter} is over the limit."
  }
}

// For an hour in the day's chart or the shift's table.
pub fn hour_label(obstacle: Obstacle) -> Text {
  match obstacle {
    :capacity => "Over capacity"
    :junction(end) => "Can block the junction behind {end.letter}"
    :wait(end) => "Wait too long at {end.letter}"
  }
}

// For a row of "If the traffic is different".
pub fn traffic_level_label(obstacle: Obstacle) -> Text {
  if obstacle is :junction(_) { "Can block a junction" } else { hour_label(obstacle) }
}

// For the sentence beside a longest closure.
pub fn why_no_longer(current: Job, longest: Limit, units: Units) -> Text {
  shortest = units.rounded_up(min_length)
  match longest {
    :up_to(_, :junction(end)) =>
      "Any longer, and a surge in the queue at {end.letter} would block its junction."
    :up_to(_, :wait(end)) => "Any longer, and the wait at {end.letter} would be over the limit."
    :up_to(_, :capacity) if current.has_junction() =>
      "Any longer, and demand would exceed capacity. Up to here, no queue blocks a junction."
    :up_to(_, :capacity) => "Any longer, and demand would exceed capacity. Enter a junction to keep the queue clear of it."
    :nothing_fits(:junction(end)) => "Even at {shortest}, a surge in the queue at {end.letter} would block its junction. Try a quieter hour."
    :nothing_fits(:wait(end)) =>
      "Even at {shortest}, the wait at {end.letter} would be over the limit. Try a quieter hour."
    :nothing_fits(:capacity) =>
      "Even at {shortest}, demand would exceed capacity. Try a quieter hour."
    :anything_fits => "Every length that this page can plan will work."
  }
}

pub fn longest_figure(longest: Limit, units: Units) -> Text {
  match longest {
    :nothing_fits(_) => "None"
    :up_to(length, _) => units.rounded_down(length)
    :anything_fits => "At least {units.rounded_down(max_length)}"
  }
}

pub fn period_name(period: Period) -> Text {
  "{time_of_day(period.start)} to {time_of_day(period.finish())} ({period.hours} h)"
}
