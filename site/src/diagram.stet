// The time and distance diagram.
import ./job { End }
import ./plot
import ./queues
import ./scene { Leg, Scene }
import ./units { Units, stopwatch }

pub view Diagram(scene: Scene, units: Units) {
  <div class="plot diagram">
    <svg
      viewBox="0 0 100 100"
      preserveAspectRatio="none"
      role="img"
      aria-label="A time and distance diagram. Groups from A and B cross the closure in turn, while a queue forms behind the other flagger."
    >
      <rect
        class="closure"
        x={scene.across(:a, 0)}
        width={scene.across(:b, 0) - scene.across(:a, 0)}
        height="100"
      />
      for seconds in time_ticks(scene) { <path class="grid" d="M0,{down(scene, seconds)} H100"/> }
      for end in End.all { <Traffic scene={scene} end={end}/> }
      for end in End.all { <Landmarks scene={scene} end={end}/> }
    </svg>
    for seconds in time_ticks(scene) {
      <span class="tick left" style.top="{down(scene, seconds)}%">{stopwatch(seconds)}</span>
    }
    <DistanceAxis scene={scene} units={units}/>
  </div>
}

view Traffic(scene: Scene, end: End) {
  <g class="end-{end.name}">
    <path class="band" d={scene.bands(end)}/>
    <path class="standing" d={scene.standing(end)}/>
    for leg in Leg.all { <path class="trips {leg.name}" d={scene.lines(end, leg)}/> }
  </g>
}

view Landmarks(scene: Scene, end: End) {
  <g class="end-{end.name}">
    <path class="held" d="M{scene.across(end, 0)},0 V100"/>
    <path class="open" d={scene.openings(end)}/>
    if queues.outlook(scene.cycle, end) is :steady(queue) and queue.vehicles > 0 {
      <path class="surge" d="M{scene.across(end, -queue.surge_reach)},0 V100"/>
    }
    if scene.junction(end) is some(x) { <path class="junction" d="M{x},0 V100"/> }
  </g>
}

// Distances are measured back from each flagger, as a queue is.
view DistanceAxis(scene: Scene, units: Units) {
  live step = plot.round_step(scene.width() / units.length, 14)
  live length = scene.cycle.job.length

  <strong class="tick below" style.left="{scene.across(:a, @length / 2)}%">
    {units.exactly(@length)}
  </strong>
  for end in End.all {
    for i, distance in plot.multiples(@step, scene.approach(end).extent / units.length) key i {
      <span
        class="tick below"
        class.wide-only={i % 2 == 0}
        style.left="{scene.across(end, -distance * units.length)}%"
      >
        {distance.with_commas()}
      </span>
    }
  }
}

pub view Legend(scene: Scene) {
  <ul class="legend">
    <li class="key-line">
      if scene.line_stride == 1 { "One vehicle" } else { "One vehicle in {scene.line_stride}" }
    </li>
    <li class="key-standing">"Standing queue"</li>
    <li class="key-held">"STOP"</li>
    <li class="key-open">"SLOW"</li>
    if scene.cycle.keeps_up() { <li class="key-dotted">"Queue in a surge"</li> }
    if End.all.any(end => scene.junction(end) is not none) {
      <li class="key-dashed">"Junction"</li>
    }
  </ul>
}

fn time_ticks(scene: Scene) -> List<Int> {
  seconds = scene.span_ms / 1000
  step = if seconds <= 300 { 30 } else { 60 * plot.round_step(seconds / 60, 10) }
  [0] + plot.multiples(step, seconds)
}

fn down(scene: Scene, seconds: Int) -> F64 { scene.down(scene.start_ms + seconds * 1000) }
