// The words and times in the flaggers' table for a shift.
import fields
import ./card { Hold }
import ./day { Count }
import ./job { End, Hour, truck_space }
import ./leftovers { Stage, no_queue, stages }
import ./limit
import ./queues
import ./shift { Shift }
import ./units { duration, in_seconds, seconds_in, seconds_on, time_of_day }

pub const hold_turns = "Hold for a queue"
pub const end_turns = "End on time"
pub const working = "Works"
const clearing = "Clearing a queue"
pub const too_much = "Too much traffic to plan"
const no_figure = "—"

// The defaults are for an hour that can't be planned.
pub data Row {
  hour: Text,
  traffic: Text = no_figure,
  turn_a: Text = no_figure,
  turn_b: Text = no_figure,
  all_stop: Text = no_figure,
  flaggers: Text = end_turns,
  wait_a: Text = no_figure,
  wait_b: Text = no_figure,
  outcome: Text = too_much,
  left: Text = "Not known",
}

pub Row is fields.Fields

spec fn Row.is_round(self) -> Bool {
  seconds_in(@turn_a) % 5 == 0 and seconds_in(@turn_b) % 5 == 0 and seconds_in(@all_stop) % 5 == 0
}

pub fn rows(shift: Shift) -> List<Row> {
  spec planned = stages(shift)
  claim result.size == shift.slots.size

  // An hour that starts or ends with a queue left over never has a waiting time, or a held turn.
  claim every i, row in result {
    if i >= planned.size or planned[i].carried != no_queue or planned[i].left() != no_queue {
      row.wait_a == no_figure and row.wait_b == no_figure and row.flaggers == end_turns
    }
  }

  // Whichever hour's times are in use, both ends show STOP for long enough to get a truck out, and
  // then for the margin.
  claim every i in 0..planned.size {
    (seconds_in(result[i].all_stop) - shift.job.margin) * shift.job.speed
      >= (shift.job.length + truck_space) * 3600
  }

  // With rounding, every turn and STOP is a multiple of 5 s.
  claim if shift.job.is_rounded() {
    every i in 0..planned.size { result[i].is_round() }
  }

  claim every i, row in result {
    if i < planned.size {
      row == planned_row(shift.slots[i].hour, planned[i])
    } else {
      row.outcome == too_much
        and row.turn_a == no_figure
        and row.turn_b == no_figure
        and row.all_stop == no_figure
    }
  }

  found = stages(shift)
  List.filled_by(shift.slots.size, i => {
    hour = shift.slots[i].hour
    if i < found.size { planned_row(hour, found[i]) } else { Row { hour: time_of_day(hour) } }
  })
}

// The times for a held turn, which are the same in every hour that has them.
pub fn hold(shift: Shift) -> Hold? {
  claim if result is none {
    every row in rows(shift) { row.flaggers == end_turns }
  }

  claim if result is some(written) {
    seconds_on(written.longest_turn) == shift.job.greatest_turn()
      and seconds_in(written.all_stop) == shift.job.clearance()
      and written.wait_limit == shift.job.wait_limit
  }

  claim if result is some(written) and shift.job.is_rounded() {
    seconds_on(written.longest_turn) % 5 == 0 and seconds_in(written.all_stop) % 5 == 0
  }

  card.hold((try stages(shift).first_where(is_steady)).cycle)
}

fn planned_row(hour: Hour, stage: Stage) -> Row {
  claim seconds_in(result.turn_a) == stage.cycle.turns.a
  claim seconds_in(result.turn_b) == stage.cycle.turns.b
  claim seconds_in(result.all_stop) == stage.cycle.job.clearance()
  claim (result.outcome == clearing) == (stage.carried != no_queue and stage.left() == no_queue)
  claim (result.outcome == working)
    == (stage.carried == no_queue and limit.obstacle(stage.cycle) is none)

  // Any other hour holds its turns, and has the longest wait of each end that has traffic.
  claim if stage.carried == no_queue and stage.left() == no_queue {
    result.flaggers == hold_turns and every end: End {
      stage.cycle.job.volume(end) == 0
        or seconds_in(if end == :a { result.wait_a } else { result.wait_b })
          == queues.held_seconds(stage.cycle, end)
    }
  }

  cycle = stage.cycle
  Row {
    hour: time_of_day(hour),
    traffic: at_each_end(Count { a: cycle.job.volume_a, b: cycle.job.volume_b }),
    turn_a: in_seconds(cycle.turns.a),
    turn_b: in_seconds(cycle.turns.b),
    all_stop: duration(cycle.job.clearance()),
    flaggers: if is_steady(stage) { hold_turns } else { end_turns },
    wait_a: longest_wait(stage, :a),
    wait_b: longest_wait(stage, :b),
    outcome: outcome(stage),
    left: if stage.left() == no_queue { "None" } else { at_each_end(stage.left()) },
  }
}

fn is_steady(stage: Stage) -> Bool { stage.carried == no_queue and stage.cycle.keeps_up() }

fn longest_wait(stage: Stage, end: End) -> Text {
  if not is_steady(stage) { return no_figure }
  if stage.cycle.job.volume(end) == 0 { return "No traffic" }
  duration(queues.held_seconds(stage.cycle, end))
}

fn outcome(stage: Stage) -> Text {
  if stage.carried != no_queue and stage.cycle.keeps_up() { return clearing }
  obstacle = limit.obstacle(stage.cycle) else return working
  obstacle.label()
}

fn at_each_end(vehicles: Count) -> Text {
  "{vehicles.a.with_commas()} at A,\n{vehicles.b.with_commas()} at B"
}
