// The cycle as a bar, and as a table for the flaggers to follow.
import extra/data_table
import ./card { phase_name }
import ./cycle { Cycle, Phase }
import ./instructions { ClockWarning, HowToHold }
import ./units { stopwatch }

pub view CycleBar(plan: Cycle) {
  <section class="panel" id="timing">
    <header>
      <h2>"Flagging times"</h2>
      <p>"One cycle takes " <strong>"{plan.seconds} s"</strong> " ({stopwatch(plan.seconds)})"</p>
    </header>
    <div class="bar" aria-hidden="true">
      for i, span in plan.spans() key i {
        <div class={tone(span.phase)} style.flex-grow={span.seconds}></div>
      }
    </div>
    <dl class="figures phases">
      for i, span in plan.spans() key i {
        <div class={tone(span.phase)}>
          <dt>{phase_name(span.phase)}</dt><dd>"{span.seconds} s"</dd>
        </div>
      }
    </dl>
    <p class="note">
      "The lane takes {plan.job.crossing()} s to empty, and both ends stay stopped for "
      "{plan.job.margin} s more as a safety margin."
      if plan.job.clearance_added() > 0 {
        " Rounding up adds {plan.job.clearance_added()} s, which makes {plan.job.clearance()} s."
      }
    </p>
  </section>
}

table tone(phase: Phase) -> Literal {
  :flowing(:a) => "end-a"
  :flowing(:b) => "end-b"
  :clearing(_) => "all-stopped"
}

pub view FlaggerCard(plan: Cycle) {
  live columns = [
    data_table.column("phase", "Phase", sortable: false),
    data_table.column("start", "From", sortable: false),
    data_table.column("finish", "Until", sortable: false),
    data_table.column("a", "A shows", sortable: false),
    data_table.column("b", "B shows", sortable: false),
  ]
  live steps = data_table.table(card.steps(plan), row => row.start, @columns)

  <section class="panel" id="card">
    <header><h2>"The flaggers’ card"</h2><p>"Start a stopwatch as A turns to SLOW"</p></header>
    <data_table.Table table={@steps} label="Phases" cards={false}>
      view cell(row, field) {
        text = @steps.cell_text(row, field)
        <span class.slow={text == "SLOW"} class.stop={text == "STOP"}>{text}</span>
      }
    </data_table.Table>
    if card.hold(plan) is some(hold) {
      <HowToHold
        hold={hold}
        lead="If vehicles are still queued when your turn ends, "
        delayed="time on the card"
      />
    } else {
      <p><strong>"End each turn on time, "</strong> "even with vehicles waiting."</p>
    }
    <ClockWarning/>
  </section>
}
