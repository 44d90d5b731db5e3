// Works backward, from the traffic and the junctions to the longest closure that they allow.
import ./cycle { Cycle }
import ./job { End, Job, Length, max_length, min_length }
import ./queues

// Why a closure is too long.
pub type Obstacle = capacity | junction(End)

pub type Limit = nothing_fits(Obstacle) | up_to(Length, Obstacle) | anything_fits

pub fn Limit.allows(self, length: Length) -> Bool {
  match self {
    :nothing_fits(_) => false
    :up_to(longest, _) => length <= longest
    :anything_fits => true
  }
}

pub fn blocks_junction(cycle: Cycle, end: End) -> Bool {
  require cycle.keeps_up()

  cycle.job.junction(end) is some(distance) and queues.surge_reach(cycle, end) > distance
}

spec fn has_room(cycle: Cycle, end: End) -> Bool {
  distance = cycle.job.junction(end) else return true
  cycle.keeps_up() and queues.surge_reach(cycle, end) <= distance
}

pub fn obstacle(cycle: Cycle) -> Obstacle? {
  claim (result == :capacity) == not cycle.keeps_up()
  claim if result is some(:junction(end)) { not has_room(cycle, end) }
  claim if result is none {
    every end: End { has_room(cycle, end) }
  }

  if not cycle.keeps_up() { return :capacity }
  if blocks_junction(cycle, :a) { return :junction(:a) }
  if blocks_junction(cycle, :b) { return :junction(:b) }
  none
}

pub fn cycle_at(job: Job, length: Length) -> Cycle { Cycle(Job { ..job, length }) }

spec fn works(job: Job, length: Length) -> Bool { obstacle(cycle_at(job, length)) is none }

pub fn longest_closure(job: Job) -> Limit {
  // Every closure up to the answer works, and none that's longer does.
  claim every length: Length { result.allows(length) == works(job, length) }

  prove every short: Length {
    every long: Length {
      if short <= long and works(job, long) { works(job, short) }
    }
  } by {
    shorter_closures_work(job, short, long)
  }

  if obstacle(cycle_at(job, min_length)) is some(reason) { return :nothing_fits(reason) }
  var reason = obstacle(cycle_at(job, max_length)) else return :anything_fits
  var fits: Length = min_length, too_long: Length = max_length
  while too_long - fits > 1 {
    invariant works(job, fits) and obstacle(cycle_at(job, too_long)) == reason

    middle = (fits + too_long) / 2
    if obstacle(cycle_at(job, middle)) is some(found) {
      (too_long, reason) = (middle, found)
    } else {
      fits = middle
    }
  }

  :up_to(fits, reason)
}

// A length in whole feet or meters, for someone to measure out.
pub fn round_down(length: Length, unit: Int) -> Length {
  require unit >= 1
  claim length - unit < result <= length

  max(length - length % unit, min_length)
}

// This is why halving finds the answer, although turns and queues are rounded along the way.
proof fn shorter_closures_work(job: Job, short: Length, long: Length) {
  claim if short <= long and works(job, long) { works(job, short) }

  if short <= long and works(job, long) {
    (shorter, longer) = (cycle_at(job, short), cycle_at(job, long))
    prove shorter.job.clearance() <= longer.job.clearance()
    prove longer.turns.keep_up(shorter.job)
    queues.shorter_hold_shortens_queue(shorter, longer, :a)
    queues.shorter_hold_shortens_queue(shorter, longer, :b)
  }
}
