// A day of hourly counts, and the hours of it in which the lane can close.
import json { Json }
import ./cycle { Cycle }
import ./job { End, Hour, Job, Volume }
import ./limit { Obstacle }

// The vehicles that come from each end in an hour.
pub data Count { a: Volume, b: Volume }

pub fn Count.at(self, end: End) -> Volume {
  if end == :a { @a } else { @b }
}

// An hour's count is at its own place, if it has one.
pub data Day { counts: [Count?; 24] = [none; 24] }
pub Day is Json

pub fn Day.is_empty(self) -> Bool { @counts.all(count => count is none) }

// The job with this count in its traffic fields.
pub fn Count.entered(self, job: Job) -> Job { Job { ..job, volume_a: @a, volume_b: @b } }

pub type Outcome = no_count | works | stopped_by(Obstacle)

pub fn Day.outcome(self, job: Job, hour: Hour) -> Outcome {
  claim (result == :no_count) == (@counts[hour] is none)
  claim (result == :works) == works_alone(job, self, hour)

  count = @counts[hour] else return :no_count
  :stopped_by(limit.obstacle(Cycle(count.entered(job))) else return :works)
}

// Whether an hour has a count, and the verdict would be good with that in the traffic fields.
spec fn works_alone(job: Job, day: Day, hour: Hour) -> Bool {
  count = day.counts[hour] else return false
  limit.obstacle(Cycle(Job { ..job, volume_a: count.a, volume_b: count.b })) is none
}

// Some hours on end, which may cross midnight.
pub data Period { start: Hour, hours: Int } where 1 <= hours <= 24

pub fn Period.hour_at(self, offset: Int) -> Hour { (@start + offset).floor_mod(24) }

pub fn Period.finish(self) -> Hour { @hour_at(@hours) }

pub spec fn Period.has(self, hour: Hour) -> Bool {
  @start <= hour < @start + @hours or hour + 24 < @start + @hours
}

pub fn Day.windows(self, job: Job) -> List<Period> {
  // An hour is in a window exactly when it has a count, and works when that's typed in alone.
  claim every hour: Hour {
    (any window in result { window.has(hour) }) == works_alone(job, self, hour)
  }

  // No window could start sooner or finish later.
  claim every window in result {
    window.hours == 24
      or not (works_alone(job, self, window.hour_at(-1)) or works_alone(job, self, window.finish()))
  }

  // The longest comes first, and then the earliest start.
  claim every i in 1..result.size {
    (-result[i - 1].hours, result[i - 1].start) <= (-result[i].hours, result[i].start)
  }

  found = runs(List.filled_by(24, hour => @outcome(job, hour) == :works))
  found.sorted_by(window => (-window.hours, window.start))
}

// The unbroken runs of working hours, in the order that they start.
fn runs(is_working: [Bool]) -> List<Period> {
  require is_working.size == 24

  if is_working.all(it => it) { return [Period { start: 0, hours: 24 }] }
  var found = List<Period>()
  for start in 0..24 {
    if not is_working[start] or is_working[(start + 23) % 24] { continue }
    var hours = 1
    while is_working[(start + hours) % 24] { hours += 1 }
    found.push(Period { start, hours })
  }

  found
}
