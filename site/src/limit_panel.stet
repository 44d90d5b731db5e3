// The longest closure, and what stops it from being longer.
import ./job { End, Job, max_length, min_length }
import ./limit { Limit, Obstacle }
import ./limit_chart { LimitChart }
import ./units { Units }
import ./worksheet

pub view LimitPanel(current: Job, longest: Limit, units: Units) {
  <section class="panel" id="limit">
    <header>
      <h2>"Longest closure"</h2>
      <p>
        "Working backward from the junctions"
        if current.wait_limit is not none { " and the wait allowed" }
      </p>
    </header>
    <div class="answer">
      <strong>{headline(longest, units)}</strong>
      <p>{explanation(current, longest, units)}</p>
      if longest is :up_to(length, _) {
        <button
          class="primary screen-only"
          disabled={length == current.length}
          on.click={worksheet.set_length(length)}
        >
          "Use this length"
        </button>
      }
    </div>
    <MeasureAgain current={current} longest={longest}/>
    if longest != :nothing_fits(:capacity) {
      <LimitChart current={current} longest={longest} units={units}/>
    }
  </section>
}

// A longer closure moves its flaggers out, and the page can't know which way.
pub view MeasureAgain(current: Job, longest: Limit) {
  if has_junction(current) and longest is not :nothing_fits(_) {
    <p>
      "This keeps each junction as far behind its flagger as you entered. "
      "If a flagger moves toward one, measure again."
    </p>
  }
}

fn has_junction(current: Job) -> Bool { End.all.any(end => current.junction(end) is not none) }

pub fn headline(longest: Limit, units: Units) -> Text {
  match longest {
    :nothing_fits(_) => "None"
    :up_to(length, _) => units.rounded_down(length)
    :anything_fits => "At least {units.rounded_down(max_length)}"
  }
}

pub fn explanation(current: Job, longest: Limit, units: Units) -> Text {
  shortest = units.rounded_up(min_length)
  match longest {
    :up_to(_, :junction(end)) =>
      "Any longer, and a surge in the queue at {end.letter} would block its junction."
    :up_to(_, :wait(end)) => "Any longer, and the wait at {end.letter} would be over the limit."
    :up_to(_, :capacity) if has_junction(current) =>
      "Any longer, and demand would exceed capacity. Up to here, no queue blocks a junction."
    :up_to(_, :capacity) => "Any longer, and demand would exceed capacity. Enter a junction to keep the queue clear of it."
    :nothing_fits(:junction(end)) => "Even at {shortest}, a surge in the queue at {end.letter} would block its junction. Try a quieter hour."
    :nothing_fits(:wait(end)) =>
      "Even at {shortest}, the wait at {end.letter} would be over the limit. Try a quieter hour."
    :nothing_fits(:capacity) =>
      "Even at {shortest}, demand would exceed capacity. Try a quieter hour."
    :anything_fits => "Every length that this page can plan will work."
  }
}
