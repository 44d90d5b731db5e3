// Plans a shift's hours in turn, each with the vehicles that the one before has left.
import ./cycle { Cycle }
import ./day { Count }
import ./job { End, Job, Volume }
import ./queues
import ./shift { Shift }
import ./verdict { Obstacle }

pub const no_queue = Count { a: 0, b: 0 }

// An hour that starts with `carried` vehicles. Its cycle is for those and its own count together.
pub data Stage { carried: Count, cycle: Cycle }

// What's left at each end when the hour is over.
pub fn Stage.left(self) -> Count {
  claim (result == no_queue) == @cycle.keeps_up()
  claim every end: End {
    result.at(end) == max(@cycle.job.volume(end) - queues.capacity(@cycle, end), 0)
  }

  Count { a: growth(@cycle, :a), b: growth(@cycle, :b) }
}

fn growth(cycle: Cycle, end: End) -> Volume {
  if queues.outlook(cycle, end) is :overloaded(queue) { queue.vehicles_an_hour } else { 0 }
}

// What can become of an hour in a shift.
pub type HourKind =
  | works
  | stopped_by(Obstacle)
  | clearing  // It starts with a queue left over, and leaves none.
  | too_much  // It has no stage, since its sum or an earlier one passes 3,000.

// Whether its queues empty at every turn, so that it has a waiting time and its turns can be held.
pub table is_steady(kind: HourKind) -> Bool {
  :works                    => true
  :stopped_by(:junction(_)) => true
  :stopped_by(:wait(_))     => true
  :stopped_by(:capacity)    => false
  :clearing                 => false
  :too_much                 => false
}

pub fn Stage.kind(self) -> HourKind {
  claim result != :too_much
  claim (result == :clearing) == (@carried != no_queue and @left() == no_queue)
  claim (result == :works) == (@carried == no_queue and verdict.obstacle(@cycle) is none)
  claim is_steady(result) == (@carried == no_queue and @left() == no_queue)

  if @carried != no_queue and @cycle.keeps_up() { return :clearing }
  :stopped_by(verdict.obstacle(@cycle) else return :works)
}

spec fn left_before(stages: [Stage], index: Int) -> Count {
  if index == 0 { no_queue } else { stages[index - 1].left() }
}

// There's a stage for each hour, until one has too much traffic to plan.
pub fn stages(shift: Shift) -> List<Stage> {
  claim 1 <= result.size <= shift.slots.size

  // A shift starts with no queue, and no vehicle is lost or made up between its hours.
  claim every i, stage in result {
    stage.carried == left_before(result, i)
      and is_planned_for(stage, shift.job, shift.slots[i].count)
  }

  // The planning stops only where a sum passes 3,000.
  claim if result.size < shift.slots.size {
    any end: End {
      shift.slots[result.size].count.at(end) + left_before(result, result.size).at(end) > 3000
    }
  }

  var found = List<Stage>(), carried = no_queue
  for at, slot in shift.slots {
    invariant found.size == at and carried == left_before(found, at)
    invariant every i, stage in found { stage.carried == left_before(found, i) }
    invariant every i, stage in found { is_planned_for(stage, shift.job, shift.slots[i].count) }

    a = Volume.of(slot.count.a + carried.a) else break
    b = Volume.of(slot.count.b + carried.b) else break
    stage = Stage { carried, cycle: Cycle(Count { a, b }.entered(shift.job)) }
    carried = stage.left()
    found.push(stage)
  }

  found
}

// Whether a stage has the job's usual cycle for an hour's count and the vehicles carried into it.
spec fn is_planned_for(stage: Stage, job: Job, count: Count) -> Bool {
  planned = stage.cycle.job
  planned.volume_a == count.a + stage.carried.a
    and planned.volume_b == count.b + stage.carried.b
    and stage.cycle == Cycle(Job { ..job, volume_a: planned.volume_a, volume_b: planned.volume_b })
}
