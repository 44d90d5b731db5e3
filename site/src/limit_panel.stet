// The longest closure, and what stops it from being longer.
import ./job { Job }
import ./limit { Limit }
import ./limit_answer { LimitAnswer }
import ./limit_chart { LimitChart }
import ./units { Units }
import ./wording { longest_figure }

pub view LimitPanel(current: Job, longest: Limit, units: Units) {
  <section class="panel" id="limit">
    <header>
      <h2>"Longest closure"</h2>
      <p>
        "Working backward from the junctions"
        if current.wait_limit is not none { " and the wait allowed" }
      </p>
    </header>
    <LimitAnswer
      current={current}
      longest={longest}
      units={units}
      button_label="Use this length"
      is_primary={true}
    >
      <strong>{longest_figure(longest, units)}</strong>
    </LimitAnswer>
    if longest != :nothing_fits(:capacity) {
      <LimitChart current={current} longest={longest} units={units}/>
    }
  </section>
}
