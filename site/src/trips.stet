// Follows single vehicles through the closure, for the drawings.
//
// This is Newell's model: a vehicle is either stopped or at full speed, and repeats the moves of
// the one ahead. It doesn't use the formulas for waits and queues, so the tests hold each to the
// other.
import ./cycle { Cycle }
import ./job { End, Job, hour_ms }
import ./queues { moving_seconds }

pub data Stop { behind_flagger: Int, from_ms: Int, until_ms: Int }

// `due_ms` is when the vehicle would have passed its flagger, if nothing had held it up.
pub data Trip { number: Int, due_ms: Int, entered_ms: Int, stops: List<Stop> }

// The first vehicle to go in one turn.
data Leader { number: Int, entered_ms: Int }

// The whole hours are taken out first, so that a very long queue can't overflow.
pub fn travel_ms(job: Job, distance: Int) -> Int {
  distance / job.speed * hour_ms + distance % job.speed * hour_ms / job.speed
}

fn traveled(job: Job, time_ms: Int) -> Int { job.speed / 3600 * time_ms / 1000 }

// Spreads the trucks evenly through the traffic.
pub fn Trip.is_truck(self, job: Job) -> Bool {
  (@number + 5) * job.truck_percent % 100 < job.truck_percent
}

// How far past its flagger the vehicle's front is.
pub fn Trip.position(self, job: Job, time_ms: Int) -> Int {
  match @stops.first_where(stop => time_ms <= stop.until_ms) {
    some(next) => -next.behind_flagger - traveled(job, max(next.from_ms - time_ms, 0))
    none => traveled(job, time_ms - @entered_ms)
  }
}

// The trips start from an empty queue, as this end's last turn before time zero finishes.
pub fn first_held_ms(cycle: Cycle, end: End) -> Int { (cycle.closes(end) - cycle.seconds) * 1000 }

// Every `stride`th vehicle that's due by `until_ms`. Stops that start after then may be left out.
pub fn follow(cycle: Cycle, end: End, until_ms: Int, stride: Int = 1) -> List<Trip> {
  require stride >= 1

  // Nobody passes a flagger who's showing STOP.
  claim every trip in result { cycle.span_at(trip.entered_ms).phase == :flowing(end) }

  // With a stride of one, nobody is left out.
  spec arrivals = (until_ms - first_held_ms(cycle, end)) * cycle.job.volume(end) / hour_ms
  claim if stride == 1 { result.size == max(arrivals, 0) }

  (volume, headway_ms) = (cycle.job.volume(end), cycle.job.headway_ms())
  start_ms = first_held_ms(cycle, end)
  var trips = List<Trip>(), leaders = List<Leader>(), next_free_ms = 0
  for number in 0..(until_ms - start_ms) * volume / hour_ms {
    due_ms = start_ms + (number + 1) * hour_ms / volume
    slot_ms = max(moving_time(cycle, end, due_ms), next_free_ms)
    next_free_ms = slot_ms + headway_ms
    entered_ms = clock_time(cycle, end, slot_ms)

    if leads_a_turn(cycle, leaders, entered_ms, until_ms) {
      leaders.push(Leader { number, entered_ms })
    }

    if number % stride == 0 {
      stops = stops_behind(leaders, cycle.job, number, due_ms)
      trips.push(Trip { number, due_ms, entered_ms, stops })
    }
  }

  trips
}

// Reads a stopwatch that only runs while this end's traffic moves. On it, a queue is served without
// a break, so each vehicle simply goes one headway after the last.
fn moving_time(cycle: Cycle, end: End, time_ms: Int) -> Int {
  (cycle_ms, turn_ms) = (cycle.seconds * 1000, moving_seconds(cycle, end) * 1000)
  elapsed_ms = time_ms - first_held_ms(cycle, end)
  elapsed_ms / cycle_ms * turn_ms + max(elapsed_ms % cycle_ms - (cycle_ms - turn_ms), 0)
}

// The time at which that stopwatch moves on from `moving_ms`.
fn clock_time(cycle: Cycle, end: End, moving_ms: Int) -> Int {
  claim cycle.span_at(result).phase == :flowing(end)

  turn_ms = moving_seconds(cycle, end) * 1000
  within_ms = (cycle.opens(end) + cycle.job.start_up) * 1000 + moving_ms.floor_mod(turn_ms)
  moving_ms.floor_div(turn_ms) * (cycle.seconds * 1000) + within_ms
}

// A long queue can take thousands of turns to go, so only one leader past `until_ms` counts.
fn leads_a_turn(cycle: Cycle, leaders: [Leader], entered_ms: Int, until_ms: Int) -> Bool {
  last = leaders.last() else return true
  cycle_ms = cycle.seconds * 1000
  last.entered_ms <= until_ms and last.entered_ms / cycle_ms < entered_ms / cycle_ms
}

// A vehicle stops once for each turn whose queue is still standing when it gets there.
fn stops_behind(leaders: [Leader], job: Job, number: Int, due_ms: Int) -> List<Stop> {
  var stops = List<Stop>(), expected_ms = due_ms
  for leader in leaders {
    place = number - leader.number
    released_ms = leader.entered_ms + place * job.headway_ms()
    if released_ms <= expected_ms { continue }

    // Both of those times are at the flagger, and the vehicle is some way back from there.
    behind_flagger = place * job.spacing()
    early_ms = travel_ms(job, behind_flagger)
    stops.push(Stop {
      behind_flagger,
      from_ms: expected_ms - early_ms,
      until_ms: released_ms - early_ms,
    })

    expected_ms = released_ms
  }

  stops
}
