// The day's counts as a chart, and the hours in which the lane can close.
import icons { Icon }
import ./day { Count, Day, Outcome, Period }
import ./job { End, Job }
import ./plot { percent }
import ./units { time_of_day }
import ./wording { hour_label, period_name }
import ./worksheet

pub view DayPanel(current: Job, day: Day) {
  <section class="panel" class.screen-only={day.is_empty()} id="day">
    <header><h2>"When the lane can close"</h2><p>"Each hour is judged alone"</p></header>
    if day.is_empty() {
      <p class="note">"Paste “Hourly counts” to find the hours that work."</p>
    } else {
      <Windows windows={day.windows(current)}/>
      <DayChart current={current} day={day}/>
    }
  </section>
}

view Windows(windows: List<Period>) {
  <ul class="windows" aria-label="Windows">
    if windows.is_empty() { <li class="none">"No hour works"</li> }
    for window in windows key window.start {
      <li>
        if window.hours == 24 { "All day" } else { {period_name(window)} }
      </li>
    }
  </ul>
}

view DayChart(current: Job, day: Day) {
  live busiest = day.counts.filter_map(count => count.map(it => max(it.a, it.b))).max() else 0

  <ol class="hours" aria-label="A chart of each hour’s counts, with its outcome">
    for hour in 0..24 {
      count = day.counts[hour]
      <li class.chosen={count is some(it) and it.entered(current) == current}>
        if count is some(given) {
          <button
            class="plain hour"
            aria-label="Choose {time_of_day(hour)}"
            on.click={worksheet.set_traffic(given)}
          >
            {time_of_day(hour)}
          </button>
          <Bars count={given} scale={max(@busiest, 1)}/>
        } else {
          <span class="hour">{time_of_day(hour)}</span>
        }
        <Mark outcome={day.outcome(current, hour)}/>
      </li>
    }
  </ol>
  <p class="note">
    "The bars are the vehicles an hour from A and from B. "
    <span class="screen-only">"Choose an hour to put its counts in the traffic fields."</span>
  </p>
}

view Bars(count: Count, scale: Int) {
  <div class="bars">
    for end in End.all {
      volume = count.at(end)
      <span class="volume end-{end.name}">"{end.letter} {volume.with_commas()}"</span>
      <span class="length end-{end.name}" style.width="{percent(volume, scale)}%"></span>
    }
  </div>
}

view Mark(outcome: Outcome) {
  match outcome {
    :no_count => <span class="outcome muted"><Icon name={icons.minus}/>"No count"</span>
    :works => <span class="outcome good"><Icon name={icons.circle_check}/>"Works"</span>
    :stopped_by(obstacle) => <span class="outcome bad">
      <Icon name={icons.triangle_alert}/>{hour_label(obstacle)}
    </span>
  }
}
