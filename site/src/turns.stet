// Chooses how long each end flows.
import ./job { End, Job, hour_ms }

// How long each end flows, in seconds.
pub data Turns { a: Int, b: Int } where 10 <= a <= 900 and 10 <= b <= 900

pub fn Turns.at(self, end: End) -> Int {
  if end == :a { @a } else { @b }
}

pub fn Turns.are_allowed(self, job: Job) -> Bool { is_allowed(job, @a) and is_allowed(job, @b) }

fn is_allowed(job: Job, turn: Int) -> Bool {
  // Any whole second will do, or with rounding any multiple of 5 s.
  spec is_in_range = job.shortest_turn <= turn <= job.longest_turn
  claim result == if job.is_rounded() { is_in_range and turn % 5 == 0 } else { is_in_range }

  job.shortest_turn <= turn <= job.longest_turn and job.is_on_step(turn)
}

// How much of each hour an end's traffic takes to pass its flagger.
pub fn load_ms(job: Job, end: End) -> Int { job.volume(end) * job.headway_ms() }

// Whether one turn lets through all that arrives at this end in a cycle.
pub fn Turns.serve(self, job: Job, end: End) -> Bool {
  cycle = @a + @b + 2 * job.clearance()
  load_ms(job, end) * cycle <= (@at(end) - job.start_up) * hour_ms
}

pub fn Turns.keep_up(self, job: Job) -> Bool {
  @are_allowed(job) and @serve(job, :a) and @serve(job, :b)
}

// Turns that keep up still do if the lane empties sooner, since less arrives in each cycle.
pub proof fn quicker_clearing_keeps_up(turns: Turns, short: Job, long: Job) {
  require short == Job { ..long, length: short.length }
  require short.clearance() <= long.clearance() and turns.keep_up(long)
  claim turns.keep_up(short)
}

// The shortest turns that keep up with both ends, if any do. A second more for one end is a second
// more of queuing at the other, so the two are raised until neither needs more.
pub fn shortest(job: Job) -> Turns? {
  claim never panics
  claim terminates
  claim if result is some(found) { found.keep_up(job) }
  claim every other: Turns {
    if other.keep_up(job) {
      result is some(found) and found.a <= other.a and found.b <= other.b
    }
  }

  (step, longest) = (job.time_step(), job.rounded_longest_turn())
  var turns = Turns { a: job.rounded_shortest_turn(), b: job.rounded_shortest_turn() }
  loop {
    decreases 2 * job.longest_turn - turns.a - turns.b
    invariant turns.are_allowed(job)
    invariant every other: Turns {
      if other.keep_up(job) { turns.a <= other.a and turns.b <= other.b }
    }

    if not turns.serve(job, :a) {
      if turns.a == longest { return none }
      turns.a += step
    } else if not turns.serve(job, :b) {
      if turns.b == longest { return none }
      turns.b += step
    } else {
      return turns
    }
  }
}

// The turns for when none keep up. The busier end gets the longest that's allowed, and the other
// gets a share in proportion to its traffic.
pub fn stretched(job: Job) -> Turns {
  claim result.are_allowed(job)
  claim every end: End { is_fair_share(job, end, result.at(end)) }

  Turns { a: share(job, :a), b: share(job, :b) }
}

// Whether a turn gives each of an end's vehicles as much time as the busier end's get, and isn't a
// step longer than that needs.
spec fn is_fair_share(job: Job, end: End, turn: Int) -> Bool {
  (own, opposing) = (job.volume(end), job.volume(end.other()))
  if own >= opposing { return turn == job.rounded_longest_turn() }
  spare = (turn - job.start_up) * opposing - (job.rounded_longest_turn() - job.start_up) * own
  step = if job.is_rounded() { 5 } else { 1 }
  spare >= 0 and (spare < step * opposing or turn - step < job.shortest_turn)
}

fn share(job: Job, end: End) -> Int {
  claim never panics
  claim is_allowed(job, result)

  (own, opposing) = (job.volume(end), job.volume(end.other()))
  if own >= opposing { return job.rounded_longest_turn() }
  moving = ((job.rounded_longest_turn() - job.start_up) * own).ceil_div(opposing)
  job.round_up(max(job.start_up + moving, job.shortest_turn))
}
