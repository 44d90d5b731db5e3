// Whether a closure can stay for a whole shift, and how long it can then be.
import ./cycle { Cycle }
import ./day { Day, Period, Slot }
import ./job { Hour, Job, Length }
import ./limit { Limit }
import ./units { Units }
import ./verdict { Obstacle }

// The slots are in the order that they're worked.
pub data Shift { job: Job, slots: List<Slot> } where 1 <= slots.size <= 24

pub type Draft = needs_hours | needs_counts(List<Hour>) | ready(Shift)

pub fn period(job: Job) -> Period? {
  claim (result is none) == (job.shift_start is none or job.shift_end is none)
  claim if result is some(found) {
    job.shift_start == found.start and job.shift_end == found.finish()
  }

  (start, end) = (try job.shift_start, try job.shift_end)
  Period { start, hours: if end > start { end - start } else { end + 24 - start } }
}

pub fn draft(job: Job, day: Day) -> Draft {
  claim (result == :needs_hours) == (period(job) is none)

  // A shift has each of its hours in turn, with that hour's own count.
  claim if result is :ready(shift) {
    shift.job == job
      and period(job) is some(worked)
      and shift.slots.size == worked.hours
      and every i, slot in shift.slots {
        slot.hour == worked.hour_at(i) and day.counts[slot.hour] == slot.count
      }
  }

  claim if result is :needs_counts(missing) {
    not missing.is_empty()
      and period(job) is some(worked)
      and every hour in missing { worked.has(hour) and day.counts[hour] is none }
  }

  worked = period(job) else return :needs_hours
  var slots = List<Slot>(), missing = List<Hour>()
  for offset in 0..worked.hours {
    invariant slots.size + missing.size == offset
    invariant if missing.is_empty() {
      every i, slot in slots {
        slot.hour == worked.hour_at(i) and day.counts[slot.hour] == slot.count
      }
    }

    hour = worked.hour_at(offset)
    if day.counts[hour] is some(count) {
      slots.push(Slot { hour, count })
    } else {
      missing.push(hour)
    }
  }

  if missing.is_empty() { :ready(Shift { job, slots }) } else { :needs_counts(missing) }
}

// Whether the closure works in this hour alone, at some length.
spec fn works(job: Job, slot: Slot, length: Length) -> Bool {
  verdict.obstacle(Cycle(Job { ..job, volume_a: slot.count.a, volume_b: slot.count.b, length }))
    is none
}

pub data Failure { hour: Hour, obstacle: Obstacle }

// No queue is left over before this hour, so it can be judged alone.
pub fn Shift.first_failure(self) -> Failure? {
  claim (result is none) == every slot in @slots { works(@job, slot, @job.length) }
  claim if result is some(found) {
    any i, slot in @slots {
      slot.hour == found.hour
        and verdict.obstacle(Cycle(slot.count.entered(@job))) == found.obstacle
        and every earlier in 0..i { works(@job, @slots[earlier], @job.length) }
    }
  }

  for slot in @slots {
    obstacle = verdict.obstacle(Cycle(slot.count.entered(@job))) else continue
    return Failure { hour: slot.hour, obstacle }
  }

  none
}

pub data Longest { limit: Limit, set_by: Hour }

pub fn Shift.longest_closure(self, units: Units) -> Longest {
  // Every closure up to the answer works in every hour, and no whole length that's longer does.
  claim every length: Length {
    if result.limit.allows(length) {
      every slot in @slots { works(@job, slot, length) }
    }
  }

  claim every length: Length {
    if length % units.length == 0 and not result.limit.allows(length) {
      any slot in @slots { not works(@job, slot, length) }
    }
  }

  // It's the answer for the hour that's named, and every earlier hour allows more.
  claim any i, slot in @slots {
    result == alone(@job, slot, units) and every earlier in 0..i {
      alone(@job, @slots[earlier], units).limit.last_allowed() > result.limit.last_allowed()
    }
  }

  var least = alone(@job, @slots[0], units)
  for i in 1..@slots.size {
    next = alone(@job, @slots[i], units)
    if next.limit.last_allowed() < least.limit.last_allowed() { least = next }
  }

  least
}

fn alone(job: Job, slot: Slot, units: Units) -> Longest {
  Longest { limit: limit.longest_whole_closure(slot.count.entered(job), units), set_by: slot.hour }
}
