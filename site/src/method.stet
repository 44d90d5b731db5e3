// How the figures are reached, so that someone can check them by hand.
import ./entries { Field, rounding_label }
import ./job { Job, car_space, truck_space }
import ./units { Units }

pub view Method(current: Job, units: Units) {
  live headway = (F64(current.headway_ms()) / 1000.0).to_fixed(3)

  <section class="panel" id="method">
    <h2>"How it’s worked out"</h2>
    <dl class="steps">
      <div>
        <dt>"Emptying the lane"</dt>
        <dd>
          "The last vehicle in has to cover the closure and a truck’s space, "
          "{units.exactly(current.length + truck_space)} in all. That’s rounded up to "
          "{current.crossing()} s, and then the safety margin is added."
          if current.clearance_added() > 0 {
            " That makes {current.crossing() + current.margin} s, which is raised to "
            "{current.clearance()} s, the next multiple of 5 s. Rounding down would cut the margin."
          } else if current.is_rounded() {
            " That makes {current.clearance()} s, which is already a multiple of 5 s."
          }
        </dd>
      </div>
      <div>
        <dt>"Flowing"</dt>
        <dd>
          "After the start-up delay, a vehicle passes every {@headway} s: its following gap, plus the "
          "time to cover its own space. The turns are the shortest that pass a whole cycle’s traffic. "
          "If none can, the busier end gets the longest turn, and the other a share in proportion."
          if current.is_rounded() {
            " Turns are multiples of 5 s, from {current.rounded_shortest_turn()} s to "
            "{current.rounded_longest_turn()} s, so that share is raised to one."
          }
        </dd>
      </div>
      <div>
        <dt>"Queuing"</dt>
        <dd>
          "A car takes up {units.exactly(car_space)} and a truck {units.exactly(truck_space)}. "
          "A queue counts all who stop, even after its front has moved off. "
          "If there are trucks, one vehicle of each queue counts as a truck, and the others take "
          "the average space of {units.exactly(current.spacing())}. "
          "A surge is {current.surge_percent}% longer."
        </dd>
      </div>
    </dl>
    <p class="note">
      "These are estimates for planning. They take traffic to arrive evenly and to keep one speed, "
      "with no side roads or work vehicles in the closure. Within capacity, the waits and queues "
      "count on flaggers clearing each queue. Your road authority’s rules come first."
    </p>
  </section>
}

// On paper this stands in for the form, and has the assumptions too.
pub view PrintedFigures(current: Job, units: Units) {
  <section class="panel print-only" id="entered">
    <dl class="figures">
      for field in Field.all {
        text = field.written(current, units)
        <div>
          <dt>{field.label}</dt>
          <dd>
            gap = if field.kind == :hour { "" } else { " " }
            if text.is_empty() { "None" } else { "{text}{gap}{field.unit_name(units)}" }
          </dd>
        </div>
      }
      <div>
        <dt>{rounding_label}</dt>
        <dd>
          {if current.is_rounded() { "On" } else { "Off" }}
        </dd>
      </div>
    </dl>
  </section>
}
