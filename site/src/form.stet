// The fields in which a job is entered.
import ./counts
import ./entries { Field, advice, rounding_label }
import ./job { End }
import ./slider { Slider }
import ./units { Units }
import ./worksheet

const assumptions: List<Field> = [
  :margin, :surge, :shortest_turn, :longest_turn, :car_gap, :truck_gap, :start_up,
]

pub view JobForm() {
  <form class="panel" aria-label="The job" on.submit={}>
    <fieldset>
      <legend>"The closure"</legend>
      <Entry field={:length}/>
      <Entry field={:speed}/>
      <small class="hint">
        "Measure from flagger to flagger, and use the slowest vehicle’s speed."
      </small>
    </fieldset>
    <fieldset>
      <legend>"The traffic"</legend>
      for end in End.all { <Entry field={Field.volume(end)}/> }
      <Entry field={:trucks}/>
    </fieldset>
    <fieldset>
      <legend>"Nearby junctions"</legend>
      for end in End.all { <Entry field={Field.junction(end)} placeholder="None"/> }
      <small class="hint">"Measure back from the flagger. Leave it blank if there’s none."</small>
    </fieldset>
    <fieldset>
      <legend>"The permit"</legend>
      <Entry field={:wait_limit} placeholder="None"/>
    </fieldset>
    <fieldset>
      <legend>"The flaggers"</legend>
      <RoundingSwitch/>
    </fieldset>
    <fieldset>
      <legend>"The day"</legend>
      <CountsEntry/>
      <Entry field={:shift_start} placeholder="None"/>
      <Entry field={:shift_end} placeholder="None"/>
      <small class="hint">
        "A shift may cross midnight, and equal hours mean all 24. "
        if not worksheet.current_day.is_empty() { <a href="#day">"See the day and the shift"</a> }
      </small>
    </fieldset>
    <details>
      <summary>"Assumptions"</summary>
      <fieldset aria-label="Assumed figures">
        for field in assumptions { <Entry field={field}/> }
      </fieldset>
    </details>
  </form>
}

view Entry(field: Field, placeholder: Str = "") {
  live is_wrong = worksheet.refused_fields.has(field)

  <div class="entry">
    <label>
      {field.label}
      <span class="input">
        <input
          inputmode="decimal"
          autocomplete="off"
          placeholder={placeholder}
          aria-label={field.label}
          aria-invalid={@is_wrong}
          aria-describedby="unit-{field.name} advice-{field.name}"
          value={worksheet.text_of(field)}
          on.input={worksheet.enter(field, value)}
        />
        <span id="unit-{field.name}" class="unit">{field.unit_name(worksheet.shown_units)}</span>
      </span>
    </label>
    <FieldSlider field={field} units={worksheet.shown_units}/>
    if @is_wrong {
      <small id="advice-{field.name}" class="danger">{advice(field, worksheet.shown_units)}</small>
    }
  </div>
}

view RoundingSwitch() {
  <label class="rounding">
    <input
      type="checkbox"
      role="switch"
      checked={worksheet.current.is_rounded()}
      on.change={worksheet.set_rounding(checked)}
    />
    {rounding_label}
  </label>
}

view CountsEntry() {
  <div class="entry counts">
    <label>
      {counts.label}
      <textarea
        wrap="off"
        spellcheck="false"
        placeholder="7:00  560  380"
        aria-label={counts.label}
        aria-invalid={worksheet.counts_refusal is not none}
        aria-describedby="advice-counts hint-counts"
        value={worksheet.counts_text}
        on.input={worksheet.enter_counts(value)}
      ></textarea>
    </label>
    if worksheet.counts_refusal is some(refusal) {
      <small id="advice-counts" class="danger">{refusal.advice()}</small>
    }
    <small id="hint-counts" class="hint">
      "Paste a line for each hour: the hour, then the counts from A and B."
    </small>
  </div>
}

// The least, the most and the step of each slider. A figure beyond these can still be typed.
table usual_range(field: Field, units: Units) -> (Int, Int, Int)? {
  :length                | :us     => (50, 5000, 50)
  :length                | :metric => (20, 1500, 10)
  :speed                 | :us     => (5, 55, 1)
  :speed                 | :metric => (10, 90, 1)
  :volume_a or :volume_b | _       => (0, 1200, 10)
  :trucks                | _       => (0, 100, 1)
  _                      | _       => none
}

view FieldSlider(field: Field, units: Units) {
  (least, most, step) = usual_range(field, units) else return
  amount = field.amount(worksheet.current) else return

  <Slider
    class="screen-only"
    key={units.name}
    aria-label="Adjust {field.label}"
    min={least}
    max={most}
    step={step}
    position={amount / field.unit(units)}
    on.slide={worksheet.enter(field, value.with_commas())}
  />
}

pub view UnitSwitch() {
  <div class="segmented" role="group" aria-label="Units">
    for choice in Units.all {
      <button aria-pressed={choice == worksheet.shown_units} on.click={worksheet.show_in(choice)}>
        {choice.label}
      </button>
    }
  </div>
}
