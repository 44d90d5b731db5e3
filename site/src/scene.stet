// The stretch of road and time that's drawn, and where each thing falls in it. End A is on the
// left, and time runs down.
import ./cycle { Cycle }
import ./job { End, hour_ms, max_length, truck_space }
import ./plot { Point, percent }
import ./queues
import ./trips { Trip, travel_ms }

// With more vehicles than these from one end, only some of them are followed or given a line.
const most_followed = 900
const most_lines = 110

// The traffic from one end, and how much of the road behind its flagger is in view.
pub data Approach { extent: Int, trips: List<Trip> }

pub data Scene {
  cycle: Cycle,
  start_ms: Int,
  span_ms: Int,
  stride: Int,
  line_stride: Int,
  a: Approach,
  b: Approach,
}

// A steady closure is shown once it's under way. One that's over capacity is shown from the start,
// and for longer, so that its queues can be seen to grow.
pub fn Scene.new(cycle: Cycle) -> Scene {
  finish_ms = 3 * cycle.seconds * 1000
  start_ms = if cycle.keeps_up() { cycle.seconds * 1000 } else { 0 }
  (extent_a, extent_b) = (extent(cycle, :a, finish_ms), extent(cycle, :b, finish_ms))

  // A vehicle comes into view well before it's due at its flagger.
  until_ms = finish_ms + travel_ms(cycle.job, max(extent_a, extent_b))
  vehicles = max(cycle.job.volume_a, cycle.job.volume_b) * (until_ms - start_ms) / hour_ms + 1
  stride = vehicles.ceil_div(most_followed)
  Scene {
    cycle,
    start_ms,
    span_ms: finish_ms - start_ms,
    stride,
    line_stride: stride * vehicles.ceil_div(stride * most_lines),
    a: Approach { extent: extent_a, trips: trips.follow(cycle, :a, until_ms, stride: stride) },
    b: Approach { extent: extent_b, trips: trips.follow(cycle, :b, until_ms, stride: stride) },
  }
}

fn extent(cycle: Cycle, end: End, finish_ms: Int) -> Int {
  needed = max(furthest_back(cycle, end, finish_ms), cycle.job.length / 4) + truck_space

  // A junction that's far beyond the queue would squeeze everything else, so it's left out.
  junction = cycle.job.junction(end) else 0
  shown = if junction <= 3 * needed { max(junction, needed) } else { needed }
  shown + shown / 8
}

// A queue that keeps growing may run off the edge.
fn furthest_back(cycle: Cycle, end: End, finish_ms: Int) -> Int {
  if cycle.keeps_up() { return queues.surge_reach(cycle, end) }
  sample = trips.follow(cycle, end, finish_ms, stride: cycle.job.volume(end) / 100 + 1)
  furthest = sample.filter_map(trip => trip.stops.first()?.behind_flagger).max() else 0
  min(furthest, max_length)
}

pub fn Scene.approach(self, end: End) -> read Approach {
  if end == :a { @a } else { @b }
}

pub fn Scene.width(self) -> Int { @a.extent + @cycle.job.length + @b.extent }

// Where something is that has gone `distance` past an end's flagger, in that end's direction.
pub fn Scene.across(self, end: End, distance: Int) -> F64 {
  from_edge = percent(@approach(end).extent + distance, @width())
  if end == :a { from_edge } else { 100.0 - from_edge }
}

pub fn Scene.down(self, time_ms: Int) -> F64 { percent(time_ms - @start_ms, @span_ms) }

fn Scene.point(self, end: End, distance: Int, time_ms: Int) -> Point {
  Point { x: @across(end, distance), y: @down(time_ms) }
}

pub fn Scene.junction(self, end: End) -> F64? {
  distance = try @cycle.job.junction(end)
  if distance <= @approach(end).extent { @across(end, -distance) } else { none }
}

// `along` is 0 where the vehicle enters the closure, and 1 where it leaves.
pub data Vehicle { key number: Int, is_truck: Bool, left: F64, width: F64, along: F64 }

// The vehicles from one end that are in view. Each has the average space, and a truck fills more of
// it.
pub fn Scene.vehicles(self, end: End, time_ms: Int) -> List<Vehicle> {
  space = percent(@cycle.job.spacing(), @width())
  var found = List<Vehicle>()
  for trip in @approach(end).trips {
    position = trip.position(@cycle.job, time_ms)
    is_truck = trip.is_truck(@cycle.job)
    width = space * if is_truck { 0.92 } else { 0.8 }
    left = @across(end, position) - if end == :a { width } else { 0.0 }
    if left <= -width or left >= 100.0 { continue }
    along = F64(position) / F64(@cycle.job.length)
    found.push(Vehicle { number: trip.number, is_truck, left, width, along })
  }

  found
}

// The times at which each of an end's turns starts and finishes.
fn Scene.turns(self, end: End) -> List<(Int, Int)> {
  List.filled_by(@span_ms / (@cycle.seconds * 1000), turn => {
    base_ms = @start_ms + turn * @cycle.seconds * 1000
    (base_ms + @cycle.opens(end) * 1000, base_ms + @cycle.closes(end) * 1000)
  })
}

// The times at which an end's flagger shows SLOW, as a path.
pub fn Scene.openings(self, end: End) -> Text {
  @turns(end)
    .map(((opens, closes)) => plot.line([@point(end, 0, opens), @point(end, 0, closes)]))
    .join("")
}

// The parts of the lane that belong to an end's groups of vehicles, as a path.
pub fn Scene.bands(self, end: End) -> Text {
  length = @cycle.job.length
  crossing_ms = travel_ms(@cycle.job, length)
  bands = @turns(end).map(((opens, closes)) => plot.shape([
    @point(end, 0, opens),
    @point(end, length, opens + crossing_ms),
    @point(end, length, closes + crossing_ms),
    @point(end, 0, closes),
  ]))
  bands.join("")
}

// The road that an end's stopped vehicles take up, as a path.
pub fn Scene.standing(self, end: End) -> Text {
  depth = @stride * @cycle.job.spacing()
  var path = ""
  for trip in @approach(end).trips {
    for stop in trip.stops {
      if stop.until_ms <= @start_ms or stop.from_ms >= @start_ms + @span_ms { continue }
      (front, back) = (-stop.behind_flagger, -stop.behind_flagger - depth)
      path.add(plot.shape([
        @point(end, front, stop.from_ms),
        @point(end, back, stop.from_ms),
        @point(end, back, stop.until_ms),
        @point(end, front, stop.until_ms),
      ]))
    }
  }

  path
}

pub type Leg = arriving | crossing | leaving

// One leg of each vehicle's trip, as a path.
pub fn Scene.lines(self, end: End, leg: Leg) -> Text {
  var path = ""
  for trip in @approach(end).trips {
    if trip.number % @line_stride != 0 { continue }
    times = @corner_times(trip, leg).map(time => time.clamp(@start_ms, @start_ms + @span_ms))
    if times.first() == times.last() { continue }
    path.add(plot.line(times.map(time => @point(end, trip.position(@cycle.job, time), time))))
  }

  path
}

fn Scene.corner_times(self, trip: Trip, leg: Leg) -> List<Int> {
  out_of_sight_ms = travel_ms(@cycle.job, @width())
  left_ms = trip.entered_ms + travel_ms(@cycle.job, @cycle.job.length)
  match leg {
    :arriving => {
      corners = trip.stops.flat_map(stop => [stop.from_ms, stop.until_ms]) + [trip.entered_ms]
      [corners[0] - out_of_sight_ms] + corners
    }
    :crossing => [trip.entered_ms, left_ms]
    :leaving => [left_ms, left_ms + out_of_sight_ms]
  }
}
