// The longest closure, and what stops it from being longer.
import ./job { Job }
import ./limit { Limit }
import ./limit_chart { LimitChart }
import ./units { Units }
import ./wording { longest_figure, why_no_longer }
import ./worksheet

pub view LimitPanel(current: Job, longest: Limit, units: Units) {
  <section class="panel" id="limit">
    <header>
      <h2>"Longest closure"</h2>
      <p>
        "Working backward from the junctions"
        if current.wait_limit is not none { " and the wait allowed" }
      </p>
    </header>
    <div class="answer">
      <strong>{longest_figure(longest, units)}</strong>
      <p>{why_no_longer(current, longest, units)}</p>
      if longest is :up_to(length, _) {
        <button
          class="primary screen-only"
          disabled={length == current.length}
          on.click={worksheet.set_length(length)}
        >
          "Use this length"
        </button>
      }
    </div>
    <MeasureAgain current={current} longest={longest}/>
    if longest != :nothing_fits(:capacity) {
      <LimitChart current={current} longest={longest} units={units}/>
    }
  </section>
}

// A longer closure moves its flaggers out, and the page can't know which way.
pub view MeasureAgain(current: Job, longest: Limit) {
  if current.has_junction() and longest is not :nothing_fits(_) {
    <p>
      "This keeps each junction as far behind its flagger as you entered. "
      "If a flagger moves toward one, measure again."
    </p>
  }
}
