// Works backward, from the traffic, the junctions and the limit on waiting to the longest closure
// that they allow.
import ./cycle { Cycle }
import ./job { End, Job, Length, max_length, min_length }
import ./queues
import ./turns
import ./units { Units }
import ./verdict { Obstacle, has_room, is_within_limit, obstacle }

pub type Limit = nothing_fits(Obstacle) | up_to(Length, Obstacle) | anything_fits

pub fn Limit.allows(self, length: Length) -> Bool {
  match self {
    :nothing_fits(_) => false
    :up_to(longest, _) => length <= longest
    :anything_fits => true
  }
}

pub fn Limit.last_allowed(self) -> Int {
  match self {
    :nothing_fits(_) => 0
    :up_to(length, _) => length
    :anything_fits => max_length
  }
}

pub fn cycle_at(job: Job, length: Length) -> Cycle { Cycle(Job { ..job, length }) }

spec fn works(job: Job, length: Length) -> Bool { obstacle(cycle_at(job, length)) is none }

pub fn longest_closure(job: Job) -> Limit {
  // Every closure up to the answer works, and none that's longer does.
  claim every length: Length { result.allows(length) == works(job, length) }

  // The obstacle is the one at the first length that's refused.
  claim if result is :up_to(longest, named) {
    longest < max_length and obstacle(cycle_at(job, longest + 1)) == named
  }

  claim if result is :nothing_fits(named) { obstacle(cycle_at(job, min_length)) == named }

  prove every short: Length {
    every long: Length {
      if short <= long and works(job, long) { works(job, short) }
    }
  } by {
    shorter_closures_work(job, short, long)
  }

  if obstacle(cycle_at(job, min_length)) is some(reason) { return :nothing_fits(reason) }
  var reason = obstacle(cycle_at(job, max_length)) else return :anything_fits
  var fits: Length = min_length, too_long: Length = max_length
  while too_long - fits > 1 {
    invariant works(job, fits) and obstacle(cycle_at(job, too_long)) == reason

    middle = (fits + too_long) / 2
    if obstacle(cycle_at(job, middle)) is some(found) {
      (too_long, reason) = (middle, found)
    } else {
      fits = middle
    }
  }

  :up_to(fits, reason)
}

// The longest closure in whole feet or meters, for someone to measure out. This is what's shown.
pub fn longest_whole_closure(job: Job, units: Units) -> Limit {
  claim never panics

  // Every closure up to the answer works, and no whole length that's longer does.
  claim if result is :up_to(longest, _) { longest % units.length == 0 }
  claim every length: Length {
    if result.allows(length) { works(job, length) }
  }

  claim every length: Length {
    if length % units.length == 0 and works(job, length) { result.allows(length) }
  }

  // The obstacle is the one at the first whole length that's refused, or at the end of the range.
  claim if result is :up_to(longest, reason) {
    obstacle(cycle_at(job, min(longest + units.length, max_length))) == reason
  }

  claim if result is :nothing_fits(reason) {
    obstacle(cycle_at(job, min_length.ceil_div(units.length) * units.length)) == reason
  }

  exact = match longest_closure(job) {
    :nothing_fits(_) => min_length - 1
    :up_to(length, _) => length
    :anything_fits => return :anything_fits
  }

  whole = exact - exact % units.length
  reason = obstacle(cycle_at(job, min(whole + units.length, max_length)))
    else panic("no longer closure works")
  if whole < min_length { :nothing_fits(reason) } else { :up_to(whole, reason) }
}

// This is why halving finds the answer, although turns and queues are rounded along the way.
proof fn shorter_closures_work(job: Job, short: Length, long: Length) {
  claim if short <= long and works(job, long) { works(job, short) }

  if short <= long {
    lengthening_cures_nothing(job, short, long, :a)
    lengthening_cures_nothing(job, short, long, :b)
  }
}

// What stops one closure stops every longer one, so the page can say "any longer".
pub proof fn lengthening_cures_nothing(job: Job, short: Length, long: Length, end: End) {
  require short <= long

  spec shorter = cycle_at(job, short)
  spec longer = cycle_at(job, long)
  claim if not shorter.keeps_up() { not longer.keeps_up() }
  claim if not has_room(shorter, end) { not has_room(longer, end) }
  claim if not is_within_limit(shorter, end) { not is_within_limit(longer, end) }

  if longer.keeps_up() {
    turns.quicker_clearing_keeps_up(longer.turns, shorter.job, longer.job)
    queues.shorter_hold_shortens_queue(shorter, longer, end)
  }
}
