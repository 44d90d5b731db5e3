// The same closure in lighter and heavier traffic, since a count is only ever of one hour.
import fields
import extra/data_table
import ./cycle { Cycle }
import ./job { Job, Volume }
import ./limit
import ./units { Units }
import ./verdict
import ./wording { longest_figure, traffic_level_label }

table Level    | percent: Int | label: Str {
  half         | 50           | "Half"
  lighter      | 75           | "25% less"
  entered      | 100          | "As entered"
  heavier      | 125          | "25% more"
  much_heavier | 150          | "50% more"
  double       | 200          | "Double"
}

data Row { traffic: Text, turns: Text, cycle: Text, outcome: Text, longest: Text, works: Bool }
Row is fields.Fields

// There's no row for more traffic than could be entered.
fn row_for(current: Job, level: Level, units: Units) -> Row? {
  scaled = Job {
    ..current,
    volume_a: try Volume.of((current.volume_a * level.percent).ceil_div(100)),
    volume_b: try Volume.of((current.volume_b * level.percent).ceil_div(100)),
  }

  plan = Cycle(scaled)
  obstacle = verdict.obstacle(plan)
  Row {
    traffic: level.label,
    turns: "{plan.turns.a} s, {plan.turns.b} s",
    cycle: "{plan.seconds} s",
    outcome: obstacle.map(traffic_level_label) else "Keeps up",
    longest: longest_figure(limit.longest_whole_closure(scaled, units), units),
    works: obstacle is none,
  }
}

pub view WhatIf(current: Job, units: Units) {
  live columns = [
    data_table.column("traffic", "Traffic", sortable: false),
    data_table.column("turns", "A and B flow", sortable: false),
    data_table.column("cycle", "Cycle", sortable: false),
    data_table.column("outcome", "Your closure", sortable: false),
    data_table.column("longest", "Longest closure", sortable: false, numeric: true),
  ]
  live rows = Level.all.filter_map(level => row_for(current, level, units))
  live levels = data_table.table(@rows, row => row.traffic, @columns)

  <section class="panel" id="what-if">
    <header><h2>"If the traffic is different"</h2><p>"Both ends change together"</p></header>
    <data_table.Table table={@levels} label="Other levels of traffic">
      view cell(row, field) {
        <span
          class.entered={row.traffic == Level.entered.label}
          class={
            if field != "outcome" {
              ""
            } else if row.works {
              "status success"
            } else {
              "status danger"
            }
          }
        >
          {@levels.cell_text(row, field)}
        </span>
      }
    </data_table.Table>
  </section>
}
