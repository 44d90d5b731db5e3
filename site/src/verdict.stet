// Whether a closure works, and if it doesn't, the first thing that stops it.
import ./cycle { Cycle }
import ./job { End, Job, WaitLimit, truck_space }
import ./queues

// Why a closure doesn't work. The page's words for it are all in wording.stet.
pub type Obstacle = capacity | junction(End) | wait(End)

pub fn blocks_junction(cycle: Cycle, end: End) -> Bool {
  require cycle.keeps_up()
  claim result == not has_room(cycle, end)

  // A junction is clear just when all who stop fit, with a truck among them, and a surge on top.
  claim if cycle.job.junction(end) is some(distance) {
    result == not queues.fit_in_surge(cycle.job, queues.stopped_vehicles(cycle, end), distance)
  }

  // However thin the traffic is, a junction that one truck would block is never called clear.
  spec has_trucks = cycle.job.truck_percent > 0 and cycle.job.volume(end) > 0
  claim if has_trucks and cycle.job.junction(end) is some(distance) and distance < truck_space {
    result
  }

  cycle.job.junction(end) is some(distance) and queues.surge_reach(cycle, end) > distance
}

pub spec fn has_room(cycle: Cycle, end: End) -> Bool {
  distance = cycle.job.junction(end) else return true
  cycle.keeps_up() and queues.surge_reach(cycle, end) <= distance
}

fn waits_too_long(cycle: Cycle, end: End) -> Bool {
  require cycle.keeps_up()
  claim result == not is_within_limit(cycle, end)

  minutes = cycle.job.wait_limit else return false
  cycle.job.volume(end) > 0 and queues.held_seconds(cycle, end) > minutes * 60
}

// This goes by the longest wait that the page shows. Nobody waits at an end with no traffic.
pub spec fn is_within_limit(cycle: Cycle, end: End) -> Bool {
  minutes = cycle.job.wait_limit else return true
  cycle.job.volume(end) == 0
    or (queues.outlook(cycle, end) is :steady(queue) and queue.longest_wait <= minutes * 60)
}

spec fn meets(cycle: Cycle, kind: Obstacle) -> Bool {
  match kind {
    :capacity => not cycle.keeps_up()
    :junction(end) => not has_room(cycle, end)
    :wait(end) => not is_within_limit(cycle, end)
  }
}

pub fn obstacle(cycle: Cycle) -> Obstacle? {
  claim (result == :capacity) == not cycle.keeps_up()
  claim if result is some(named) { meets(cycle, named) }
  claim if result is none {
    every end: End { has_room(cycle, end) and is_within_limit(cycle, end) }
  }

  // It's the first of capacity, junction A, junction B, the wait at A and the wait at B.
  claim if result is some(:junction(:b) | :wait(_)) { has_room(cycle, :a) }
  claim if result is some(:wait(_)) { has_room(cycle, :b) }
  claim if result == :wait(:b) { is_within_limit(cycle, :a) }

  // Where a closure works, no driver is shown STOP for longer than the permit allows.
  claim if result is none and cycle.job.wait_limit is some(minutes) {
    every end: End {
      cycle.job.volume(end) == 0 or cycle.seconds - cycle.turns.at(end) <= minutes * 60
    }
  }

  if not cycle.keeps_up() { return :capacity }
  if blocks_junction(cycle, :a) { return :junction(:a) }
  if blocks_junction(cycle, :b) { return :junction(:b) }
  if waits_too_long(cycle, :a) { return :wait(:a) }
  if waits_too_long(cycle, :b) { return :wait(:b) }
  none
}

pub proof fn wait_limit_never_changes_turns(job: Job, wait_limit: WaitLimit?) {
  claim Cycle(Job { ..job, wait_limit }).turns == Cycle(job).turns
}
