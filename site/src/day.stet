// A day of hourly counts, and the hours of it in which the lane can close.
import json { Json }
import ./cycle { Cycle }
import ./job { End, Hour, Job, Volume }
import ./verdict { Obstacle }

// The vehicles that come from each end in an hour.
pub data Count { a: Volume, b: Volume }

pub fn Count.at(self, end: End) -> Volume {
  if end == :a { @a } else { @b }
}

// An hour with its count, as a pasted line gives it or a shift works it.
pub data Slot { hour: Hour, count: Count }

// An hour's count is at its own place, if it has one.
pub data Day { counts: [Count?; 24] = [none; 24] }
pub Day is Json

pub fn Day.is_empty(self) -> Bool { @counts.all(count => count is none) }

// The job with this count in its traffic fields.
pub fn Count.entered(self, job: Job) -> Job { Job { ..job, volume_a: @a, volume_b: @b } }

pub type Outcome = no_count | works | stopped_by(Obstacle)

pub fn Day.outcome(self, job: Job, hour: Hour) -> Outcome {
  claim (result == :no_count) == (@counts[hour] is none)
  claim (result == :works) == works_alone(job, self, hour)

  count = @counts[hour] else return :no_count
  :stopped_by(verdict.obstacle(Cycle(count.entered(job))) else return :works)
}

// Whether an hour has a count, and the verdict would be good with that in the traffic fields.
spec fn works_alone(job: Job, day: Day, hour: Hour) -> Bool {
  count = day.counts[hour] else return false
  verdict.obstacle(Cycle(Job { ..job, volume_a: count.a, volume_b: count.b })) is none
}

// Some hours on end, which may cross midnight.
pub data Period { start: Hour, hours: Int } where 1 <= hours <= 24

pub fn Period.hour_at(self, offset: Int) -> Hour { (@start + offset).floor_mod(24) }

pub fn Period.finish(self) -> Hour { @hour_at(@hours) }

pub spec fn Period.has(self, hour: Hour) -> Bool {
  @start <= hour < @start + @hours or hour + 24 < @start + @hours
}

pub fn Day.windows(self, job: Job) -> List<Period> {
  // An hour is in a window exactly when it has a count, and works when that's typed in alone.
  claim every hour: Hour {
    (any window in result { window.has(hour) }) == works_alone(job, self, hour)
  }

  // No window could start sooner or finish later.
  claim every window in result {
    window.hours == 24
      or not (works_alone(job, self, window.hour_at(-1)) or works_alone(job, self, window.finish()))
  }

  // The longest comes first, and then the earliest start.
  claim every i in 1..result.size {
    (-result[i - 1].hours, result[i - 1].start) <= (-result[i].hours, result[i].start)
  }

  found = runs(List.filled_by(24, hour => @outcome(job, hour) == :works))
  found.sorted_by(window => (-window.hours, window.start))
}

// Whether every hour of a period works, and the hours on either side of it don't.
spec fn is_run(is_working: [Bool], run: Period) -> Bool {
  (every hour: Hour {
    if run.has(hour) { is_working[hour] }
  }) and (run.hours == 24 or not (is_working[run.hour_at(-1)] or is_working[run.finish()]))
}

// The unbroken runs of working hours, in the order that they start.
fn runs(is_working: [Bool]) -> List<Period> {
  require is_working.size == 24
  claim every run in result { is_run(is_working, run) }
  claim every hour: Hour {
    if is_working[hour] {
      any run in result { run.has(hour) }
    }
  }

  break_at = is_working.find(false) else return [Period { start: 0, hours: 24 }]
  var found = List<Period>()
  for start in 0..24 {
    invariant every run in found { is_run(is_working, run) }
    invariant every hour in 0..start { has_run_if_first(is_working, found, hour) }

    if not is_working[start] or is_working[(start + 23) % 24] { continue }
    var hours = 1
    while is_working[(start + hours) % 24] {
      invariant 1 <= hours <= 23
      invariant every hour: Hour {
        if Period { start, hours }.has(hour) { is_working[hour] }
      }

      hours += 1
    }

    found.push(Period { start, hours })
  }

  prove every hour: Hour {
    if is_working[hour] {
      any run in found { run.has(hour) }
    }
  } by {
    runs_cover(is_working, found, break_at, hour)
  }

  found
}

spec fn has_run_if_first(is_working: [Bool], found: [Period], hour: Int) -> Bool {
  if is_working[hour] and not is_working[(hour + 23) % 24] {
    any run in found { run.start == hour }
  } else {
    true
  }
}

// A working hour starts a run, or else it's in the same run as the hour before. Going back like
// that has to stop by `break_at`, which doesn't work.
proof fn runs_cover(is_working: [Bool], found: [Period], break_at: Hour, hour: Hour) {
  require is_working.size == 24 and not is_working[break_at]
  require every run in found { is_run(is_working, run) }
  require every first in 0..24 { has_run_if_first(is_working, found, first) }
  decreases (hour - break_at + 24) % 24
  claim if is_working[hour] {
    any run in found { run.has(hour) }
  }

  if is_working[hour] { runs_cover(is_working, found, break_at, (hour + 23) % 24) }
}
