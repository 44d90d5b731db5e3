// The road from above at one moment, which is a slice through the diagram below it.
import ./card { paddle }
import ./job { End }
import ./scene { Scene, Vehicle }

// The middle of each lane, in pixels from the top. The works close end A's lane.
const open_lane = 66.0
const closed_lane = 90.0

// The part of the closure, at each end, in which A's traffic changes lanes.
const taper = 0.13

const cone_count = 19

// The percent of the picture that a flagger's letter needs beside them, on the narrowest phone.
const letter_room = 20.0

pub view Road(scene: Scene, time_ms: Int) {
  <svg
    class="road"
    role="img"
    aria-label="The road from above, with flagger A on the left and B on the right."
  >
    <Pavement scene={scene}/>
    for end in End.all {
      <g class="end-{end.name}">
        for vehicle in scene.vehicles(end, time_ms) { <Body vehicle={vehicle} end={end}/> }
        <Flagger
          end={end}
          x={scene.across(end, 0)}
          shows={paddle(scene.cycle.span_at(time_ms).phase, end)}
        />
      </g>
    }
  </svg>
}

view Pavement(scene: Scene) {
  live left = scene.across(:a, 0)
  live width = scene.across(:b, 0) - @left

  for end in End.all {
    x = scene.junction(end) else continue
    <svg x="{x}%">
      <path
        class="asphalt"
        d="M-22,53 q10,0 10,-10 V22 h24 V43 q0,10 10,10 V103 q-10,0 -10,10 V134 h-24 V113 q0,-10 -10,-10 Z"
      />
      <path class="center-line" d="M0,22 V48 M0,108 V134"/>
      // The name leans inward, on the side of the road that has no flagger.
      (name_x, name_y) = if end == :a { (12, 15) } else { (-12, 149) }
      <text class="name" x={name_x} y={name_y}>"Junction"</text>
    </svg>
  }
  <rect class="asphalt" y="52" width="100%" height="52"/>
  <line class="center-line" x2="{@left}%" y1="78" y2="78"/>
  <line class="center-line" x1="{@left + @width}%" x2="100%" y1="78" y2="78"/>
  <rect
    class="works"
    x="{@left + @width * 0.24}%"
    y="85"
    width="{@width * 0.52}%"
    height="15"
    rx="3"
  />
  for cone in 1..=cone_count {
    along = F64(cone) / F64(cone_count + 1)
    <circle
      class="cone"
      cx="{@left + @width * along}%"
      cy={102.0 - 23.0 * sidestep(along, 0.05)}
      r="2.4"
    />
  }
}

// How far across to the open lane something has moved, from 0 to 1, at a point along the closure.
fn sidestep(along: F64, delay: F64) -> F64 {
  ((min(along, 1.0 - along) - delay) / taper).clamp(0.0, 1.0)
}

view Body(vehicle: Vehicle, end: End) {
  live height = if vehicle.is_truck { 10.0 } else { 6.0 }
  live shift = if end == :a { sidestep(vehicle.along, 0.0) } else { 1.0 }

  <rect
    class="vehicle"
    x="{vehicle.left}%"
    y={closed_lane + (open_lane - closed_lane) * @shift - @height / 2.0}
    width="{vehicle.width}%"
    height={@height}
    rx={if vehicle.is_truck { 1 } else { 2 }}
  />
}

// Each flagger stands on the near side of the traffic that they stop.
view Flagger(end: End, x: F64, shows: Str) {
  // The letter goes behind its flagger, unless the edge of the picture is in the way.
  live is_letter_on_left = if end == :a { x >= letter_room } else { x > 100.0 - letter_room }

  <svg x="{x}%" y={if end == :a { 129 } else { 27 }}>
    <path
      class="paddle"
      class.slow={shows == "SLOW"}
      d="M-8,-20 h16 l12,12 v16 l-12,12 h-16 l-12,-12 v-16 Z"
    />
    <text class="word" y="4">{shows}</text>
    <text class="letter" x={if @is_letter_on_left { -34 } else { 34 }} y="7">
      {end.letter}
    </text>
  </svg>
}
