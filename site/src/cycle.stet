// The four phases that the flaggers repeat, and the proof that they keep opposing traffic apart.
// Times count from the moment that end A first starts to flow.
import ./job { End, Job, hour_ms, truck_space }
import ./turns { Turns }

// While an end is clearing, both ends are stopped and its last vehicles are leaving the lane.
pub type Phase = flowing(End) | clearing(End)

// A phase and its place in the cycle, in seconds.
pub data Span { phase: Phase, start: Int, seconds: Int }

pub fn Span.finish(self) -> Int { @start + @seconds }

pub type Cycle { pub readonly job: Job, pub readonly turns: Turns, pub readonly seconds: Int }
  claim @turns.are_allowed(@job)
  claim @seconds == @turns.a + @turns.b + 2 * @job.clearance()

pub fn Cycle.new(job: Job) -> Cycle {
  claim never panics
  claim result.job == job

  // If any allowed turns would keep up, then these do, and they're no longer.
  claim every other: Turns {
    if other.keep_up(job) {
      result.keeps_up() and result.turns.a <= other.a and result.turns.b <= other.b
    }
  }

  claim result.keeps_up() or result.turns == turns.stretched(job)

  chosen = turns.shortest(job) else turns.stretched(job)
  Cycle { job, turns: chosen, seconds: chosen.a + chosen.b + 2 * job.clearance() }
}

pub fn Cycle.keeps_up(self) -> Bool { @turns.keep_up(@job) }

// The second of the cycle at which an end starts to flow.
pub fn Cycle.opens(self, end: End) -> Int {
  if end == :a { 0 } else { @turns.a + @job.clearance() }
}

pub fn Cycle.closes(self, end: End) -> Int { @opens(end) + @turns.at(end) }

pub fn Cycle.spans(self) -> List<Span> {
  // The phases add up exactly to the cycle, with no gap or overlap.
  claim result.sum(span => span.seconds) == @seconds
  claim result.size == 4 and result[0].start == 0
  claim every i in 1..4 {
    result[i].start == result[i - 1].start + result[i - 1].seconds
  }

  claim every span in result { span.seconds >= 1 }

  [
    Span { phase: :flowing(:a), start: @opens(:a), seconds: @turns.a },
    Span { phase: :clearing(:a), start: @closes(:a), seconds: @job.clearance() },
    Span { phase: :flowing(:b), start: @opens(:b), seconds: @turns.b },
    Span { phase: :clearing(:b), start: @closes(:b), seconds: @job.clearance() },
  ]
}

pub fn Cycle.span_at(self, time_ms: Int) -> Span {
  claim @spans().has(result)
  claim result.start * 1000 <= time_ms.floor_mod(@seconds * 1000) < result.finish() * 1000

  within_ms = time_ms.floor_mod(@seconds * 1000)
  @spans().first_where(span => within_ms < span.finish() * 1000)
    else panic("the spans fill the cycle")
}

// Whether any part of a truck that passed its flagger at `entered_ms` is in the lane. This goes by
// distance and speed alone, so that it can't share a mistake with `Job.clearance`.
pub spec fn is_in_lane(job: Job, entered_ms: Int, now_ms: Int) -> Bool {
  entered_ms <= now_ms and (now_ms - entered_ms) * job.speed < (job.length + truck_space) * hour_ms
}

// Take any two vehicles that were let in from opposite ends, in any cycles. They're never in the
// lane together, nor even within the safety margin of each other.
pub proof fn opposing_vehicles_never_meet(
  cycle: Cycle,
  end: End,
  first_ms: Int,
  second_ms: Int,
  now_ms: Int,
) {
  require cycle.span_at(first_ms).phase == :flowing(end)
  require cycle.span_at(second_ms).phase == :flowing(end.other())
  require first_ms <= second_ms
  claim not (is_in_lane(cycle.job, first_ms, now_ms) and is_in_lane(cycle.job, second_ms, now_ms))
  claim if is_in_lane(cycle.job, first_ms, now_ms) { now_ms + cycle.job.margin * 1000 < second_ms }

  at_least_as_far_apart(first_ms, second_ms, cycle.seconds * 1000)
  prove second_ms - first_ms > cycle.job.clearance() * 1000
}

// Two times are at least as far apart as it is round the cycle from one to the other.
proof fn at_least_as_far_apart(first: Int, second: Int, period: Int) {
  require first <= second and period > 0

  spec ahead = second.floor_mod(period) - first.floor_mod(period)
  claim second - first >= if ahead >= 0 { ahead } else { ahead + period }
}
