// The words and times in the flaggers' table for a shift.
import fields
import ./card { Hold }
import ./cycle { Cycle }
import ./day { Count }
import ./job { End, Hour, truck_space }
import ./leftovers { HourKind, Stage, is_steady, no_queue, stages }
import ./queues
import ./shift { Shift }
import ./units { duration, in_seconds, seconds_in, seconds_on, time_of_day }
import ./verdict
import ./wording { hour_label }

pub const hold_turns = "Hold for a queue"
pub const end_turns = "End on time"
const no_figure = "—"

// An hour's kind, and the text of each of its cells. The page goes by the kind, and only shows the
// text.
pub data Row {
  kind: HourKind,
  hour: Text,
  traffic: Text,
  turn_a: Text,
  turn_b: Text,
  all_stop: Text,
  flaggers: Text,
  wait_a: Text,
  wait_b: Text,
  outcome: Text,
  left: Text,
}

pub Row is fields.Fields

spec fn Row.is_round(self) -> Bool {
  seconds_in(@turn_a) % 5 == 0 and seconds_in(@turn_b) % 5 == 0 and seconds_in(@all_stop) % 5 == 0
}

pub fn rows(shift: Shift) -> List<Row> {
  spec planned = stages(shift)
  claim result.size == shift.slots.size

  // An hour that starts or ends with a queue left over never has a waiting time, or a held turn.
  claim every i, row in result {
    if i >= planned.size or planned[i].carried != no_queue or planned[i].left() != no_queue {
      row.wait_a == no_figure and row.wait_b == no_figure and row.flaggers == end_turns
    }
  }

  // The instructions under the table go by each hour's kind, so its mark has to agree with that.
  claim every row in result { (row.flaggers == hold_turns) == is_steady(row.kind) }

  // Whichever hour's times are in use, both ends show STOP for long enough to get a truck out, and
  // then for the margin.
  claim every i in 0..planned.size {
    (seconds_in(result[i].all_stop) - shift.job.margin) * shift.job.speed
      >= (shift.job.length + truck_space) * 3600
  }

  // With rounding, every turn and STOP is a multiple of 5 s.
  claim if shift.job.is_rounded() {
    every i in 0..planned.size { result[i].is_round() }
  }

  claim every i, row in result {
    if i < planned.size {
      row == planned_row(shift.slots[i].hour, planned[i])
    } else {
      row.kind == :too_much
        and row.outcome == "Too much traffic to plan"
        and row.turn_a == no_figure
        and row.turn_b == no_figure
        and row.all_stop == no_figure
    }
  }

  found = stages(shift)
  List.filled_by(shift.slots.size, i => {
    hour = shift.slots[i].hour
    if i < found.size { planned_row(hour, found[i]) } else { unplanned_row(hour) }
  })
}

// The times for a held turn, which are the same in every hour that has them.
pub fn hold(shift: Shift) -> Hold? {
  claim if result is none {
    every row in rows(shift) { row.flaggers == end_turns }
  }

  claim if result is some(written) {
    seconds_on(written.rounded_longest_turn) == shift.job.rounded_longest_turn()
      and seconds_in(written.all_stop) == shift.job.clearance()
      and written.wait_limit == shift.job.wait_limit
  }

  claim if result is some(written) and shift.job.is_rounded() {
    seconds_on(written.rounded_longest_turn) % 5 == 0 and seconds_in(written.all_stop) % 5 == 0
  }

  card.hold((try stages(shift).first_where(stage => is_steady(stage.kind()))).cycle)
}

fn planned_row(hour: Hour, stage: Stage) -> Row {
  claim seconds_in(result.turn_a) == stage.cycle.turns.a
  claim seconds_in(result.turn_b) == stage.cycle.turns.b
  claim seconds_in(result.all_stop) == stage.cycle.job.clearance()
  claim result.kind == stage.kind()
  claim (result.outcome == "Clearing a queue")
    == (stage.carried != no_queue and stage.left() == no_queue)
  claim (result.outcome == "Works")
    == (stage.carried == no_queue and verdict.obstacle(stage.cycle) is none)

  // An hour with no queue left over holds its turns, and has the longest wait of each end that has
  // traffic.
  claim if stage.carried == no_queue and stage.left() == no_queue {
    result.flaggers == hold_turns and every end: End {
      stage.cycle.job.volume(end) == 0
        or seconds_in(if end == :a { result.wait_a } else { result.wait_b })
          == queues.held_seconds(stage.cycle, end)
    }
  }

  (cycle, kind) = (stage.cycle, stage.kind())
  Row {
    kind,
    hour: time_of_day(hour),
    traffic: at_each_end(Count { a: cycle.job.volume_a, b: cycle.job.volume_b }),
    turn_a: in_seconds(cycle.turns.a),
    turn_b: in_seconds(cycle.turns.b),
    all_stop: duration(cycle.job.clearance()),
    flaggers: if is_steady(kind) { hold_turns } else { end_turns },
    wait_a: longest_wait(kind, cycle, :a),
    wait_b: longest_wait(kind, cycle, :b),
    outcome: outcome(kind),
    left: if stage.left() == no_queue { "None" } else { at_each_end(stage.left()) },
  }
}

fn unplanned_row(hour: Hour) -> Row {
  Row {
    kind: :too_much,
    hour: time_of_day(hour),
    traffic: no_figure,
    turn_a: no_figure,
    turn_b: no_figure,
    all_stop: no_figure,
    flaggers: end_turns,
    wait_a: no_figure,
    wait_b: no_figure,
    outcome: outcome(:too_much),
    left: "Not known",
  }
}

pub fn outcome(kind: HourKind) -> Text {
  match kind {
    :works => "Works"
    :stopped_by(obstacle) => hour_label(obstacle)
    :clearing => "Clearing a queue"
    :too_much => "Too much traffic to plan"
  }
}

fn longest_wait(kind: HourKind, cycle: Cycle, end: End) -> Text {
  if not is_steady(kind) { return no_figure }
  if cycle.job.volume(end) == 0 { return "No traffic" }
  duration(queues.held_seconds(cycle, end))
}

fn at_each_end(vehicles: Count) -> Text {
  "{vehicles.a.with_commas()} at A,\n{vehicles.b.with_commas()} at B"
}
