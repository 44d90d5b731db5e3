import icons { Icon }
import widgets/toasts
import ./address
import ./day_panel { DayPanel }
import ./form { JobForm, UnitSwitch }
import ./limit_panel { LimitPanel }
import ./method { Method, PrintedFigures }
import ./queue_panel { Queues, Verdict }
import ./sharing { CopyLink, DamagedLink }
import ./shift_panel { ShiftBanner, ShiftPanel }
import ./timing_panel { CycleBar, FlaggerCard }
import ./traffic_panel { TrafficPanel }
import ./what_if { WhatIf }
import ./wording { longest_figure }
import ./worksheet

view Page() {
  <div>
    <Masthead/>
    <main class="worksheet">
      <JobForm/>
      <div class="answers">
        if worksheet.are_figures_confirmed {
          if worksheet.refused_labels.first() is some(label) {
            <p class="panel unfinished" role="status">"Check “{label}” to see the plan."</p>
          }
          <Results/>
        } else {
          <DamagedLink/>
        }
      </div>
    </main>
    <toasts.ToastList/>
    // A damaged address stays as it came, or a reload would take the example for the person's job.
    if worksheet.are_figures_confirmed {
      <address.KeepCurrent contents={worksheet.address_contents}/>
    }
  </div>
}

view Masthead() {
  <header class="masthead dark">
    <span class="sign"><Icon name={icons.arrow_down_up}/></span>
    <hgroup>
      <h1>"One Lane, Two Queues"</h1>
      <p>"Flagging times, waits and queues for traffic that takes turns"</p>
    </hgroup>
    <div class="row tools">
      <UnitSwitch/>
      <CopyLink/>
      <button disabled={not worksheet.has_plan} on.click={Window.print()}>
        <Icon name={icons.printer}/>"Print"
      </button>
    </div>
  </header>
}

// While a field can't be read, the plan is for some earlier figure, so nobody may see it. Its
// panels keep their places, or the page would jump about as a number is typed.
view Results() {
  live plan = worksheet.plan
  live units = worksheet.shown_units
  live draft = worksheet.shift_draft

  <div class="results" class.outdated={worksheet.is_anything_refused}>
    <PrintedFigures current={worksheet.current} units={@units}/>
    <div class="verdicts">
      <Verdict plan={@plan} is_beside_shift={@draft is :ready(_)}>
        <a href="#limit">"Longest closure: {longest_figure(worksheet.longest, @units)}"</a>
      </Verdict>
      if @draft is :ready(ready) { <ShiftBanner planned={ready}/> }
    </div>
    <CycleBar plan={@plan}/>
    <Queues plan={@plan} units={@units}/>
    <TrafficPanel plan={@plan} units={@units}/>
    <LimitPanel current={worksheet.current} longest={worksheet.longest} units={@units}/>
    <WhatIf current={worksheet.current} units={@units}/>
    <FlaggerCard plan={@plan}/>
    <DayPanel current={worksheet.current} day={worksheet.current_day}/>
    <ShiftPanel
      current={worksheet.current}
      day={worksheet.current_day}
      draft={@draft}
      units={@units}
    />
    <Method current={worksheet.current} units={@units}/>
  </div>
}
