// A chart of how the queues lengthen with the closure.
import ./job { End, Job, Length, max_length, min_length }
import ./limit { Limit }
import ./plot { Point, percent }
import ./queues
import ./units { Units }

const sample_count = 160

data Sample { length: Length, reach_a: Int, reach_b: Int }

// `width` is the longest closure on the chart, and `height` is the longest queue. The samples stop
// where demand comes to exceed capacity.
data Chart { width: Int, height: Int, capacity_limit: Int, samples: List<Sample> }

fn Chart.new(current: Job, longest: Limit) -> Chart {
  width = min(max(longest.last_allowed(), current.length) * 3 / 2, max_length)
  unrestricted = Job { ..current, junction_a: none, junction_b: none, wait_limit: none }
  capacity_limit = min(limit.longest_closure(unrestricted).last_allowed(), width)
  samples = List.filled_by(sample_count + 1, i => {
    sample(current, min_length + (capacity_limit - min_length) * i / sample_count)
  })

  last = samples[sample_count]
  reach = max(max(last.reach_a, last.reach_b), min_length)
  near_junctions = End.all.filter_map(end => current.junction(end)).filter(it => it <= 3 * reach)
  Chart { width, height: max(reach, near_junctions.max() else 0) * 9 / 8, capacity_limit, samples }
}

fn sample(current: Job, length: Length) -> Sample {
  plan = limit.cycle_at(current, length)
  Sample { length, reach_a: queues.surge_reach(plan, :a), reach_b: queues.surge_reach(plan, :b) }
}

fn Chart.x(self, length: Int) -> F64 { percent(length, @width) }

fn Chart.y(self, reach: Int) -> F64 { 100.0 - percent(reach, @height) }

fn Chart.curve(self, end: End) -> Text {
  plot.line(@samples.map(it => Point {
    x: @x(it.length),
    y: @y(if end == :a { it.reach_a } else { it.reach_b }),
  }))
}

// Some length of closure has to keep up with the traffic, or there's nothing to draw.
pub view LimitChart(current: Job, longest: Limit, units: Units) {
  live chart = Chart(current, longest)

  <p class="note">
    "Queue in a surge ({units.length_name}), by closure length ({units.length_name})"
  </p>
  <div class="axes">
    <div class="plot chart">
      <svg
        viewBox="0 0 100 100"
        preserveAspectRatio="none"
        role="img"
        aria-label="A chart of each end’s queue against the closure’s length."
      >
        <rect class="fits" width={@chart.x(longest.last_allowed())} height="100"/>
        <rect class="overloaded" x={@chart.x(@chart.capacity_limit)} width="100" height="100"/>
        <path class="entered" d="M{@chart.x(current.length)},0 V100"/>
        for end in End.all {
          <g class="end-{end.name}">
            <path class="curve" d={@chart.curve(end)}/>
            if current.junction(end) is some(distance) {
              <path class="junction" d="M0,{@chart.y(distance)} H100"/>
            }
          </g>
        }
      </svg>
      for reach in plot.ticks(@chart.height / units.length, 8) {
        <span class="tick left" style.top="{@chart.y(reach * units.length)}%">
          {reach.with_commas()}
        </span>
      }
      for length in plot.ticks(@chart.width / units.length, 6) {
        <span class="tick below" style.left="{@chart.x(length * units.length)}%">
          {length.with_commas()}
        </span>
      }
    </div>
  </div>
  <ul class="legend">
    for end in End.all {
      <li class="end-{end.name}">"Queue at {end.letter}"</li>
      if current.junction(end) is some(distance) and distance <= @chart.height {
        <li class="key-dashed end-{end.name}">"Its junction"</li>
      }
    }
    <li class="key-entered">"Your closure"</li>
    if longest.last_allowed() > 0 { <li class="key-fits">"Lengths that work"</li> }
    if @chart.capacity_limit < @chart.width { <li class="key-overloaded">"Over capacity"</li> }
  </ul>
}
