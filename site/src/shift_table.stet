// The table that the flaggers follow through a shift.
import extra/data_table
import ./instructions { ClockWarning, HowToHold }
import ./leftovers { is_steady }
import ./shift { Shift }
import ./shift_card { end_turns, hold_turns, outcome }

pub view ShiftTable(planned: Shift) {
  live columns = [
    data_table.column("hour", "Hour", sortable: false),
    data_table.column("traffic", "Planned for", sortable: false),
    data_table.column("turn_a", "A flows", sortable: false),
    data_table.column("turn_b", "B flows", sortable: false),
    data_table.column("all_stop", "Both STOP", sortable: false),
    data_table.column("flaggers", "Turns", sortable: false),
    data_table.column("wait_a", "Longest wait at A", sortable: false),
    data_table.column("wait_b", "Longest wait at B", sortable: false),
    data_table.column("outcome", "Outcome", sortable: false),
    data_table.column("left", "Vehicles left over", sortable: false),
  ]
  live rows = shift_card.rows(planned)
  live hours = data_table.table(@rows, row => row.hour, @columns)

  <section class="panel" id="shift-table">
    <header>
      <h2>"The flaggers’ table for the shift"</h2><p>"Both ends show STOP after each turn"</p>
    </header>
    <data_table.Table table={@hours} label="Hours of the shift" class="in-pane">
      view cell(row, field) {
        <span
          class.hour={field == "hour"}
          class.unbroken={field is "traffic" | "turn_a" | "turn_b" | "all_stop" | "left"}
          class.bad={field == "outcome" and row.kind != :works}
        >
          {@hours.cell_text(row, field)}
        </span>
      }
    </data_table.Table>
    <p>
      "During the shift, use these times in place of the card’s. "
      <strong>"Change to the next hour’s times only as A turns to SLOW."</strong>
    </p>
    if shift_card.hold(planned) is some(hold) {
      <HowToHold
        hold={hold}
        lead="In an hour marked “{hold_turns}”, if vehicles are still queued when your turn ends, "
        delayed="turn"
      />
    }
    if @rows.any(row => row.kind == :too_much) {
      <p>
        <strong>"In an hour marked “{outcome(:too_much)}”, "</strong>
        "keep to the last times above it, and end turns on time."
      </p>
    }
    if @rows.any(row => not is_steady(row.kind)) {
      <p>
        <strong>"In an hour marked “{end_turns}”, "</strong>
        "end each turn on time, even with vehicles waiting."
      </p>
      <p class="note">
        "An hour is planned for its counts and the vehicles left over from the hour before. "
        "One that starts or ends with any left over has no waiting time."
      </p>
    }
    <ClockWarning/>
  </section>
}
