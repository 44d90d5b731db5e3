// What a contractor knows about a closure, and what follows from that alone.
//
// Distances are in microns, because a tenth of a foot and a tenth of a meter are both whole numbers
// of them. So the rules need no floats, and give the same answers in either system of units.

import json { Json }

pub const meter = 1_000_000
pub const kilometer = 1000 * meter
pub const foot = 304_800
pub const mile = 5280 * foot
pub const hour_ms = 3_600_000

// The road that a stopped vehicle takes up, with the gap behind it.
pub const car_space = 25 * foot
pub const truck_space = 75 * foot

pub const min_length = 10 * meter
pub const max_length = 10 * kilometer

pub type Length = Int where min_length <= it <= max_length

// The distance covered in an hour.
pub type Speed = Int where 5 * kilometer <= it <= 120 * kilometer
pub type Volume = Int where 0 <= it <= 3000  // Vehicles an hour.
pub type Hour = Int where 0 <= it <= 23
pub type Percent = Int where 0 <= it <= 100
pub type Gap = Int where 5 <= it <= 100       // Tenths of a second.
pub type WaitLimit = Int where 1 <= it <= 60  // Minutes.

// These are in seconds. Their ranges keep the start-up inside the shortest turn, and the shortest
// turn inside the longest, whichever of them is changed.
pub type Margin = Int where 0 <= it <= 120
pub type StartUp = Int where 0 <= it <= 9
pub type ShortestTurn = Int where 10 <= it <= 60
pub type LongestTurn = Int where 60 <= it <= 900

// The seconds that flagging times can be rounded to.
pub const round_seconds = 5
pub type Rounding = Int where it == round_seconds

pub table End | letter: Str {
  a           | "A"
  b           | "B"
}

pub fn End.other(self) -> End {
  if self == :a { :b } else { :a }
}

// The defaults are the example that the page opens with, less its junctions.
pub data Job {
  length: Length = 800 * foot,
  speed: Speed = 25 * mile,
  truck_percent: Percent = 10,
  volume_a: Volume = 420,
  volume_b: Volume = 300,
  // How far behind each flagger the nearest junction is.
  junction_a: Length? = none,
  junction_b: Length? = none,
  // How long both ends stay stopped after the lane should have emptied.
  margin: Margin = 5,
  // How long the first driver takes to move off.
  start_up: StartUp = 3,
  // These two are as they were entered, before any rounding.
  shortest_turn: ShortestTurn = 10,
  longest_turn: LongestTurn = 180,
  // How long each later driver takes to follow the vehicle ahead.
  car_gap: Gap = 16,
  truck_gap: Gap = 25,
  // How much longer than usual a queue may be, and still have to clear its junction.
  surge_percent: Percent = 50,
  // The longest that the permit lets anyone wait.
  wait_limit: WaitLimit? = none,
  // The hours at which the lane closes, and opens again.
  shift_start: Hour? = none,
  shift_end: Hour? = none,
  // What each phase lasts a multiple of. A Bool would be written in every link, and so would make
  // the older ones inexact.
  rounding: Rounding? = none,
}

pub Job is Json

pub fn Job.volume(self, end: End) -> Volume {
  if end == :a { @volume_a } else { @volume_b }
}

pub fn Job.junction(self, end: End) -> Length? {
  if end == :a { @junction_a } else { @junction_b }
}

pub fn Job.has_junction(self) -> Bool { End.all.any(end => @junction(end) is not none) }

// The road that the average vehicle takes up in a queue.
pub fn Job.spacing(self) -> Int {
  claim car_space <= result <= truck_space
  claim result * 100 == truck_space * @truck_percent + car_space * (100 - @truck_percent)

  car_space + (truck_space - car_space) / 100 * @truck_percent
}

// The road that a queue takes up. A short one can't count on the average, so if there are any
// trucks, one of its vehicles is taken to be one.
pub fn Job.queue_length(self, vehicles: Int) -> Int {
  require 0 <= vehicles <= Int.max_value() / truck_space
  claim never panics
  claim if vehicles == 0 or @truck_percent == 0 {
    result == vehicles * car_space
  } else {
    result == truck_space + (vehicles - 1) * @spacing()
  }

  if vehicles == 0 { 0 } else { @largest_space() + (vehicles - 1) * @spacing() }
}

// The most vehicles whose queue ends within `distance`.
pub fn Job.vehicles_within(self, distance: Int) -> Int {
  require 0 <= distance <= max_length
  claim 0 <= result <= distance / car_space
  claim @queue_length(result) <= distance < @queue_length(result + 1)

  if distance < @largest_space() { 0 } else { 1 + (distance - @largest_space()) / @spacing() }
}

fn Job.largest_space(self) -> Int {
  if @truck_percent > 0 { truck_space } else { car_space }
}

// The time between vehicles as a queue passes the flagger. Each driver reacts to the one ahead, and
// then has one vehicle's space to make up, so trucks and low speeds both cost capacity.
pub fn Job.headway_ms(self) -> Int {
  claim 500 <= result <= 30_000

  // It's the average following gap, and just long enough more to cover one space.
  spec driving_ms = result - (@car_gap * 100 + (@truck_gap - @car_gap) * @truck_percent)
  claim (driving_ms - 1) * @speed < @spacing() * hour_ms <= driving_ms * @speed

  // Tenths of a second, weighted by percentages, add up to milliseconds.
  reaction_ms = @truck_gap * @truck_percent + @car_gap * (100 - @truck_percent)
  reaction_ms + (@spacing() * hour_ms).ceil_div(@speed)
}

// The seconds that the lane takes to empty. The last vehicle in could always be a truck, and its
// tail has to get out too.
pub fn Job.crossing(self) -> Int {
  claim (result - 1) * @speed < (@length + truck_space) * 3600 <= result * @speed
  claim 1 <= result <= 7300

  ((@length + truck_space) * 3600).ceil_div(@speed)
}

// The seconds for which both ends are stopped after each turn. The nearest round time may be a
// shorter one, but that would cut into the margin, or into the crossing itself.
pub fn Job.clearance(self) -> Int {
  claim never panics

  spec needed = @crossing() + @margin
  claim if @is_rounded() {
    result % 5 == 0 and needed <= result < needed + 5
  } else {
    result == needed
  }

  @round_up(@crossing() + @margin)
}

// The seconds that rounding adds to each STOP.
pub fn Job.clearance_added(self) -> Int { @clearance() - @crossing() - @margin }

pub fn Job.is_rounded(self) -> Bool { @rounding is not none }

// The seconds from one time that flaggers can be given to the next.
pub fn Job.time_step(self) -> Int { @rounding else 1 }

pub fn Job.is_on_step(self, seconds: Int) -> Bool {
  not @is_rounded() or seconds % round_seconds == 0
}

pub fn Job.round_up(self, seconds: Int) -> Int {
  if @is_rounded() { seconds.ceil_div(round_seconds) * round_seconds } else { seconds }
}

// The shortest and longest turns that flaggers can be given. With rounding off, they're the ones
// that were entered. Both ranges have 60 s in them, so rounding always leaves a turn to give.
pub fn Job.rounded_shortest_turn(self) -> ShortestTurn { @round_up(@shortest_turn) }

pub fn Job.rounded_longest_turn(self) -> LongestTurn {
  claim if @is_rounded() {
    result % 5 == 0 and result <= @longest_turn < result + 5
  } else {
    result == @longest_turn
  }

  if @is_rounded() { @longest_turn - @longest_turn % round_seconds } else { @longest_turn }
}
