// Whether the shift works, and its longest closure.
import ./banner { Banner }
import ./counts
import ./day { Day }
import ./entries { Field }
import ./job { Job }
import ./limit_answer { LimitAnswer }
import ./shift { Draft, Failure, Shift }
import ./shift_table { ShiftTable }
import ./units { Units, time_of_day }
import ./wording { longest_figure, period_name, why_shift_fails }

const hour_fields: List<Field> = [:shift_start, :shift_end]

pub view ShiftPanel(current: Job, day: Day, draft: Draft, units: Units) {
  live blank = hour_fields.filter(field => field.amount(current) is none)

  <section class="panel" class.screen-only={@blank == hour_fields} id="shift">
    <header>
      <h2>"The shift"</h2>
      if shift.period(current) is some(period) { <p>{period_name(period)}</p> }
    </header>
    match draft {
      :needs_hours => {
        labels = @blank.map(field => field.label) + if day.is_empty() { [counts.label] } else { [] }
        <p class="note missing">
          "Enter {listed(labels.map(label => "“{label}”"))} to plan a shift."
        </p>
      }
      :needs_counts(hours) => <p class="missing">
        "{listed(hours.map(time_of_day))} {if hours.size == 1 { "has" } else { "have" }} no count."
      </p>
      :ready(ready) => {
        <p class="shift-verdict" role="status"><ShiftVerdict failure={ready.first_failure()}/></p>
        <ShiftLimit planned={ready} units={units}/>
      }
    }
  </section>
  if draft is :ready(ready) { <ShiftTable planned={ready}/> }
}

fn listed(items: [Text]) -> Text {
  require not items.is_empty()

  last = items.size - 1
  if last == 0 { items[0] } else { "{items[..last].join(", ")} and {items[last]}" }
}

// The shift's verdict again, for the top of the page. A screen reader announces the panel's.
pub view ShiftBanner(planned: Shift) {
  live failure = planned.first_failure()

  <Banner is_bad={@failure is not none}>
    <p>
      if shift.period(planned.job) is some(period) {
        <small>"For the shift, {period_name(period)}: "</small>
      }
      <ShiftVerdict failure={@failure}/>
    </p>
    <a class="screen-only" href="#shift">"See the shift"</a>
  </Banner>
}

view ShiftVerdict(failure: Failure?) {
  if failure is some(first) {
    <strong class="bad">"This shift first fails at {time_of_day(first.hour)}. "</strong>
    {why_shift_fails(first.obstacle)}
  } else {
    <strong class="good">"This shift works."</strong>
  }
}

view ShiftLimit(planned: Shift, units: Units) {
  live longest = planned.longest_closure(units)

  <LimitAnswer
    current={planned.job}
    longest={@longest.limit}
    units={units}
    button_label="Use the shift’s length"
    set_by={@longest.set_by}
  >
    <dl class="figures">
      <div><dt>"Its longest closure"</dt><dd>{longest_figure(@longest.limit, units)}</dd></div>
    </dl>
  </LimitAnswer>
}
