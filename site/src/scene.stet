// The stretch of road and time that's drawn, and where each thing falls in it. End A is on the
// left, and time runs down.
import ./cycle { Cycle }
import ./job { End, Job, truck_space }
import ./plot { Point, percent }
import ./queues
import ./trips { Trip, travel_ms }

// With more vehicles than these from one end, only some of them are followed or given a line.
const most_followed = 900
const most_lines = 90

// The traffic from one end, and how much of the road behind its flagger is in view.
pub data Approach { end: End, extent: Int, trips: List<Trip>, stride: Int }

pub data Scene {
  cycle: Cycle,
  start_ms: Int,
  span_ms: Int,
  line_stride: Int,
  a: Approach,
  b: Approach,
}

// A steady closure is shown once it's under way. One that's over capacity is shown from the start,
// and for longer, so that its queues can be seen to grow.
pub fn Scene.new(cycle: Cycle) -> Scene {
  cycle_ms = cycle.seconds * 1000
  finish_ms = 3 * cycle_ms
  start_ms = if cycle.keeps_up() { cycle_ms } else { 0 }
  vehicles = max(cycle.job.volume_a, cycle.job.volume_b) * (finish_ms - start_ms) / job.hour_ms + 1
  stride = vehicles.ceil_div(most_followed)
  Scene {
    cycle,
    start_ms,
    span_ms: finish_ms - start_ms,
    line_stride: stride * vehicles.ceil_div(stride * most_lines),
    a: approach(cycle, :a, finish_ms, stride),
    b: approach(cycle, :b, finish_ms, stride),
  }
}

fn approach(cycle: Cycle, end: End, finish_ms: Int, stride: Int) -> Approach {
  needed = max(furthest_back(cycle, end, finish_ms, stride), cycle.job.length / 4) + truck_space

  // A junction that's far beyond the queue would squeeze everything else, so it's left out.
  junction = cycle.job.junction(end) else 0
  shown = if junction <= 3 * needed { max(junction, needed) } else { needed }
  extent = shown + shown / 8
  until_ms = finish_ms + travel_ms(cycle.job, extent)
  Approach { end, extent, trips: trips.follow(cycle, end, until_ms, stride: stride), stride }
}

fn furthest_back(cycle: Cycle, end: End, finish_ms: Int, stride: Int) -> Int {
  if cycle.keeps_up() { return queues.surge_reach(cycle, end) }
  first_stops = trips.follow(cycle, end, finish_ms, stride: stride)
    .filter_map(trip => trip.stops.first()?.behind_flagger)
  first_stops.max() else 0
}

pub fn Scene.approach(self, end: End) -> read Approach {
  if end == :a { @a } else { @b }
}

pub fn Scene.width(self) -> Int { @a.extent + @cycle.job.length + @b.extent }

// Where something is that has gone `distance` past an end's flagger, in that end's direction.
pub fn Scene.across(self, end: End, distance: Int) -> F64 {
  from_edge = percent(@approach(end).extent + distance, @width())
  if end == :a { from_edge } else { 100.0 - from_edge }
}

pub fn Scene.down(self, time_ms: Int) -> F64 { percent(time_ms - @start_ms, @span_ms) }

fn Scene.point(self, end: End, distance: Int, time_ms: Int) -> Point {
  Point { x: @across(end, distance), y: @down(time_ms) }
}

pub fn Scene.junction(self, end: End) -> F64? {
  distance = try @cycle.job.junction(end)
  if distance <= @approach(end).extent { @across(end, -distance) } else { none }
}

// The times at which each of an end's turns starts and finishes.
fn Scene.turns(self, end: End) -> List<(Int, Int)> {
  List.filled_by(@span_ms / (@cycle.seconds * 1000), turn => {
    base_ms = @start_ms + turn * @cycle.seconds * 1000
    (base_ms + @cycle.opens(end) * 1000, base_ms + @cycle.closes(end) * 1000)
  })
}

// The times at which an end's flagger shows SLOW, as a path.
pub fn Scene.openings(self, end: End) -> Text {
  @turns(end)
    .map(((opens, closes)) => plot.line([@point(end, 0, opens), @point(end, 0, closes)]))
    .join("")
}

// The parts of the lane that belong to an end's groups of vehicles, as a path.
pub fn Scene.bands(self, end: End) -> Text {
  length = @cycle.job.length
  crossing_ms = travel_ms(@cycle.job, length)
  bands = @turns(end).map(((opens, closes)) => plot.shape([
    @point(end, 0, opens),
    @point(end, length, opens + crossing_ms),
    @point(end, length, closes + crossing_ms),
    @point(end, 0, closes),
  ]))
  bands.join("")
}

// The road that an end's stopped vehicles take up, as a path.
pub fn Scene.standing(self, end: End) -> Text {
  depth = @approach(end).stride * @cycle.job.spacing()
  var path = ""
  for trip in @approach(end).trips {
    for stop in trip.stops {
      if stop.until_ms <= @start_ms { continue }
      (front, back) = (-stop.behind_flagger, -stop.behind_flagger - depth)
      path.add(plot.shape([
        @point(end, front, stop.from_ms),
        @point(end, back, stop.from_ms),
        @point(end, back, stop.until_ms),
        @point(end, front, stop.until_ms),
      ]))
    }
  }

  path
}

pub type Leg = arriving | crossing | leaving

// One leg of each vehicle's trip, as a path.
pub fn Scene.lines(self, end: End, leg: Leg) -> Text {
  var path = ""
  for trip in @approach(end).trips {
    if trip.number % @line_stride != 0 { continue }
    times = @corner_times(trip, leg).map(time => time.clamp(@start_ms, @start_ms + @span_ms))
    if times.first() == times.last() { continue }
    path.add(plot.line(times.map(time => @point(end, trip.position(@cycle.job, time), time))))
  }

  path
}

fn Scene.corner_times(self, trip: Trip, leg: Leg) -> List<Int> {
  out_of_sight_ms = travel_ms(@cycle.job, @width())
  left_ms = trip.entered_ms + travel_ms(@cycle.job, @cycle.job.length)
  match leg {
    :arriving => {
      corners = trip.stops.flat_map(stop => [stop.from_ms, stop.until_ms]) + [trip.entered_ms]
      [corners[0] - out_of_sight_ms] + corners
    }
    :crossing => [trip.entered_ms, left_ms]
    :leaving => [left_ms, left_ms + out_of_sight_ms]
  }
}
