// What a cycle means for the drivers at each end. Traffic is taken to arrive at an even rate.
import ./cycle { Cycle }
import ./job { End, Job, Length, car_space, hour_ms, max_length, truck_space }
import ./turns { load_ms }

// A queue that empties at every turn. Waits are in seconds, and `reach` is how far behind the
// flagger it ends.
pub data Steady {
  average_wait: Int,
  longest_wait: Int,
  vehicles: Int,
  reach: Int,
  surge_reach: Int,
}

// A queue at a closure that's over capacity. It has no waiting time, so none can be shown. The
// quieter end may still keep up, and then its rates are zero.
pub data Growth { vehicles_an_hour: Int, length_an_hour: Int?, seconds_to_junction: Int? }

pub type Outlook = steady(Steady) | overloaded(Growth)

pub fn outlook(cycle: Cycle, end: End) -> Outlook {
  // Neither end is given a waiting time if either has more traffic than it can pass.
  claim (result is :overloaded(_)) == any at: End { cycle.job.volume(at) > capacity(cycle, at) }
  claim if result is :overloaded(found) {
    found.vehicles_an_hour == max(cycle.job.volume(end) - capacity(cycle, end), 0)
      and found.length_an_hour == length_an_hour(cycle, end)
      and found.seconds_to_junction == seconds_to_junction(cycle, end)
  }

  claim if result is :steady(found) {
    found.average_wait == average_wait(cycle, end)
      and found.longest_wait == held_seconds(cycle, end)
      and found.vehicles == stopped_vehicles(cycle, end)
      and found.reach == cycle.job.queue_length(found.vehicles)
      and found.surge_reach == surge_reach(cycle, end)
  }

  if cycle.keeps_up() { :steady(steady(cycle, end)) } else { :overloaded(growth(cycle, end)) }
}

// The seconds of each cycle in which vehicles pass this end's flagger.
pub fn moving_seconds(cycle: Cycle, end: End) -> Int { cycle.turns.at(end) - cycle.job.start_up }

pub fn held_seconds(cycle: Cycle, end: End) -> Int {
  // An end is held from when it's shown STOP until the first driver of its next turn moves off.
  claim cycle.closes(end) + result == cycle.seconds + cycle.opens(end) + cycle.job.start_up

  // The proofs that waits and queues can't overflow need this spelled out.
  claim 0 < result < cycle.seconds

  cycle.seconds - moving_seconds(cycle, end)
}

// The most vehicles an hour that this end's turns can pass.
pub fn capacity(cycle: Cycle, end: End) -> Int {
  spec each_takes = cycle.job.headway_ms() * cycle.seconds
  claim result * each_takes <= moving_seconds(cycle, end) * hour_ms < (result + 1) * each_takes
  claim (cycle.job.volume(end) <= result) == cycle.turns.serve(cycle.job, end)

  moving_seconds(cycle, end) * hour_ms / (cycle.job.headway_ms() * cycle.seconds)
}

// Whether the first `count` vehicles after STOP can have gone by the time that they've all come.
spec fn has_caught_up(cycle: Cycle, end: End, count: Int) -> Bool {
  gone_ms = held_seconds(cycle, end) * 1000 + count * cycle.job.headway_ms()
  cycle.job.volume(end) * gone_ms <= count * hour_ms
}

// How many vehicles have to stop in each cycle. That's more than arrive while the end is held,
// because others go on joining the back of the queue while its front moves off.
pub fn stopped_vehicles(cycle: Cycle, end: End) -> Int {
  require cycle.keeps_up()
  claim never panics

  // Vehicles go on stopping until those that leave have caught up with those that come.
  claim has_caught_up(cycle, end, result) and not has_caught_up(cycle, end, result - 1)

  // No more stop than arrive in one cycle, which is why a queue's length can't overflow.
  claim (result - 1) * 3600 < cycle.job.volume(end) * cycle.seconds

  arrivals = cycle.job.volume(end) * held_seconds(cycle, end) * 1000
  spare_ms = hour_ms - load_ms(cycle.job, end)

  // An end that keeps up has time to spare, and its queue is gone within the cycle.
  prove spare_ms > 0 and held_seconds(cycle, end) * hour_ms <= cycle.seconds * spare_ms
  arrivals.ceil_div(spare_ms)
}

// Whether `count` vehicles can stand within `distance`, with the surge allowance on top. If there
// are any trucks, one of the vehicles has to be able to be one.
pub spec fn fit_in_surge(job: Job, count: Int, distance: Int) -> Bool {
  truck_extra = if job.truck_percent > 0 and count > 0 { truck_space - job.spacing() } else { 0 }
  (count * job.spacing() + truck_extra) * (100 + job.surge_percent) <= distance * 100
}

// How far back the queue reaches, with the allowance for surges.
pub fn surge_reach(cycle: Cycle, end: End) -> Int {
  require cycle.keeps_up()
  claim never panics

  // It's the space of all who stop, and the surge allowance on top, rounded up to a micron.
  spec usual = cycle.job.queue_length(stopped_vehicles(cycle, end))
  claim (result - usual - 1) * 100 < usual * cycle.job.surge_percent <= (result - usual) * 100

  // Less than one vehicle comes each second, so the sums below can't overflow.
  prove stopped_vehicles(cycle, end) <= cycle.seconds
  reach = cycle.job.queue_length(stopped_vehicles(cycle, end))
  (reach * (100 + cycle.job.surge_percent)).ceil_div(100)
}

// With the same traffic, an end that's held for less time has no longer a queue.
pub proof fn shorter_hold_shortens_queue(short: Cycle, long: Cycle, end: End) {
  require short.keeps_up() and long.keeps_up()
  require short.job == Job { ..long.job, length: short.job.length }
  require short.seconds - short.turns.at(end) <= long.seconds - long.turns.at(end)
  claim surge_reach(short, end) <= surge_reach(long, end)

  prove load_ms(short.job, end) == load_ms(long.job, end)

  // Fewer arrive during the shorter hold.
  proof mul_monotonic(held_seconds(short, end), held_seconds(long, end), long.job.volume(end))
  prove stopped_vehicles(short, end) <= stopped_vehicles(long, end)
}

fn steady(cycle: Cycle, end: End) -> Steady {
  require cycle.keeps_up()

  vehicles = stopped_vehicles(cycle, end)
  Steady {
    average_wait: average_wait(cycle, end),
    longest_wait: held_seconds(cycle, end),
    vehicles,
    reach: cycle.job.queue_length(vehicles),
    surge_reach: surge_reach(cycle, end),
  }
}

// This is Webster's uniform delay, to the nearest second.
fn average_wait(cycle: Cycle, end: End) -> Int {
  require cycle.keeps_up()
  claim never panics

  // A queue stands for `queued / whole` of the cycle, and those who come to it wait half the hold.
  spec hold = held_seconds(cycle, end)
  spec queued = hold * hour_ms
  spec whole = cycle.seconds * (hour_ms - cycle.job.volume(end) * cycle.job.headway_ms())
  claim (2 * result - 1) * whole <= queued * hold < (2 * result + 1) * whole

  held = held_seconds(cycle, end)
  divisor = 2 * cycle.seconds * (hour_ms - load_ms(cycle.job, end))
  (held * held * hour_ms + divisor / 2) / divisor
}

fn growth(cycle: Cycle, end: End) -> Growth {
  Growth {
    vehicles_an_hour: excess(cycle, end),
    length_an_hour: length_an_hour(cycle, end),
    seconds_to_junction: seconds_to_junction(cycle, end),
  }
}

fn excess(cycle: Cycle, end: End) -> Int { max(cycle.job.volume(end) - capacity(cycle, end), 0) }

// How far the back of the queue moves in an hour, on average, or none if that's further than the
// traffic drives. Past there it soon has no limit, since traffic comes as densely as it queues.
fn length_an_hour(cycle: Cycle, end: End) -> Int? {
  // It lengthens just when it gains vehicles, and by no less than their space.
  claim (result == 0) == (cycle.job.volume(end) <= capacity(cycle, end))
  claim if result is some(length) { length >= excess(cycle, end) * cycle.job.spacing() }

  job = cycle.job

  // Each turn sends a stretch of moving traffic back through the queue, so the excess stands in
  // just the share of it that's held. At the worst, everyone who comes has to stand.
  spread = (excess(cycle, end) * job.spacing() * cycle.seconds).ceil_div(held_seconds(cycle, end))
  added = min(spread, job.volume(end) * job.spacing())
  if 2 * added > job.speed { return none }

  // An hour's traffic joins in less than an hour, because the queue comes to meet it.
  joining_ms = hour_ms - (added * hour_ms).ceil_div(job.speed)
  (added * hour_ms).ceil_div(joining_ms)
}

// Whether more than `room` vehicles stop for the turn that comes after `turn_count` full ones. They
// do if the last that fits is due before those ahead of it can have gone.
spec fn overflows(cycle: Cycle, end: End, room: Int, turn_count: Int) -> Bool {
  moving_ms = turn_count * moving_seconds(cycle, end) * 1000 + room * cycle.job.headway_ms()
  held_ms = (turn_count + 1) * held_seconds(cycle, end) * 1000
  moving_ms * hour_ms < load_ms(cycle.job, end) * (moving_ms + held_ms)
}

// How many vehicles go in `turn_count` full turns, counting one that has only started to.
spec fn let_through(cycle: Cycle, end: End, turn_count: Int) -> Int {
  headway_ms = cycle.job.headway_ms()
  (turn_count * moving_seconds(cycle, end) * 1000 + headway_ms - 1) / headway_ms
}

// Whether an end's `number`th vehicle is `distance` from its flagger within a second of `seconds`.
// One that's nearer than that from the start counts as zero.
spec fn passes_at(job: Job, end: End, number: Int, distance: Int, seconds: Int) -> Bool {
  // Vehicles come `speed / volume` apart, so both of these are multiplied by the volume.
  to_cover = max(number * job.speed - distance * job.volume(end), 0)
  an_hour = job.speed * job.volume(end)
  (seconds - 1) * an_hour < to_cover * 3600 < (seconds + 1) * an_hour
}

// The longest that a queue may usually be, if it has to end within `distance` in a surge.
fn usual_room(job: Job, distance: Length) -> Int {
  claim result * (100 + job.surge_percent) <= distance * 100
  claim (result + 1) * (100 + job.surge_percent) > distance * 100

  distance * 100 / (100 + job.surge_percent)
}

// How long after this end is first held a surge in its queue can block its junction, if it ever
// can.
fn seconds_to_junction(cycle: Cycle, end: End) -> Int? {
  claim never panics

  // A growing queue always has a time, if there's a junction for it to reach.
  claim if cycle.job.volume(end) > capacity(cycle, end) {
    (result is none) == (cycle.job.junction(end) is none)
  }

  // It's when the last vehicle that fits goes by, in the first turn whose queue is too long.
  claim match cycle.job.junction(end) {
    none => result is none
    some(distance) => {
      clear = usual_room(cycle.job, distance)
      fitting = cycle.job.vehicles_within(clear)
      match turns_until_overflow(cycle, end, fitting) {
        none => result is none
        some(count) => result is some(seconds)
          and passes_at(cycle.job, end, let_through(cycle, end, count) + fitting, clear, seconds)
      }
    }
  }

  job = cycle.job
  reach = usual_room(job, try job.junction(end))
  if job.volume(end) == 0 { return none }

  room = job.vehicles_within(reach)
  turn_count = try turns_until_overflow(cycle, end, room)
  gone_through = (turn_count * moving_seconds(cycle, end) * 1000).ceil_div(job.headway_ms())
  passing_time(job, end, gone_through + room, reach)
}

// A queue that would block its junction at a closure that keeps up is no safer over capacity. If
// more than `count` vehicles stop in the first queue, and a surge in that many wouldn't fit, then
// the warning is for no later than they come.
pub proof fn overload_hides_no_blocked_junction(cycle: Cycle, end: End, count: Size) {
  spec job = cycle.job

  require not has_caught_up(cycle, end, count)
  require job.junction(end) is some(distance) and not fit_in_surge(job, count + 1, distance)

  claim seconds_to_junction(cycle, end) is some(seconds)
    and seconds * job.volume(end) <= count * 3600

  if job.junction(end) is some(junction) {
    fitting = job.vehicles_within(usual_room(job, junction))

    // Those fit in a surge, and so would any fewer.
    prove fit_in_surge(job, fitting, junction)
    prove fitting <= count

    // Fewer vehicles have had less time to catch up.
    spare_ms = hour_ms - load_ms(job, end)
    if spare_ms >= 0 { mul_monotonic(fitting, count, spare_ms) }
    prove not has_caught_up(cycle, end, fitting)
    prove turns_until_overflow(cycle, end, fitting) == 0
  }
}

fn passing_time(job: Job, end: End, number: Int, distance: Int) -> Int {
  require 0 <= distance <= max_length
  require job.volume(end) > 0 and 0 <= number <= Int.max_value() / 3600
  claim never panics
  claim passes_at(job, end, number, distance, result)

  (due, early) = (number * 3600 / job.volume(end), distance * 3600 / job.speed)

  // Each is rounded down by less than a second, so their difference is out by less than one.
  spec an_hour = job.speed * job.volume(end)
  prove due * an_hour <= number * 3600 * job.speed < (due + 1) * an_hour
  max(due - early, 0)
}

// How many turns go by before more than `room` vehicles have to stop for the next. This is the sum
// in `stopped_vehicles`, with what each turn leaves behind added in, and multiplied out so that it
// stays in whole numbers.
fn turns_until_overflow(cycle: Cycle, end: End, room: Int) -> Int? {
  require 0 <= room <= max_length / car_space
  claim never panics
  claim if result is some(first) { first >= 0 and overflows(cycle, end, room, first) }
  claim every count: Int {
    if count >= 0 and overflows(cycle, end, room, count) {
      result is some(first) and first <= count
    }
  }

  // Even the slowest growth gives a count that can be turned into a time without overflow.
  claim if result is some(first) { first <= 150_000_000_000 }

  load = load_ms(cycle.job, end)
  space = room * cycle.job.headway_ms() * (hour_ms - load)
  first_queue = load * held_seconds(cycle, end) * 1000
  left_each_turn = (load * cycle.seconds - moving_seconds(cycle, end) * hour_ms) * 1000

  if first_queue > space { return 0 }
  if left_each_turn <= 0 { return none }
  (space - first_queue) / left_each_turn + 1
}
