// Plays the traffic on the road, with a line that marks the same moment on the diagram.
import icons { Icon }
import ./card { phase_name }
import ./cycle { Cycle }
import ./diagram { Diagram, Legend }
import ./road { Road }
import ./scene { Scene }
import ./slider { Slider }
import ./trips { travel_ms }
import ./units { Units, stopwatch }

// Time is sped up so that a vehicle takes about this long to cross the picture.
const crossing_view_ms = 8000

pub view TrafficPanel(plan: Cycle, units: Units) {
  var is_playing = not Window.matches_media("(prefers-reduced-motion: reduce)")
  var played_ms = 0

  live shown = Scene(plan)
  live pace = max(travel_ms(plan.job, @shown.width()) / crossing_view_ms, 1)
  live elapsed_ms = @played_ms % @shown.span_ms
  live time_ms = @shown.start_ms + @elapsed_ms
  live moment = "{stopwatch(@elapsed_ms / 1000)} · {phase_name(plan.span_at(@time_ms).phase)}"

  task play {
    run while @is_playing

    var last_frame = await Window.next_frame()
    loop {
      frame = await Window.next_frame()

      // A hidden tab gets no frames, so the gap is limited.
      @played_ms = @elapsed_ms + (frame.round() - last_frame.round()).to_int_clamped(0, 250) * @pace
      last_frame = frame
    }
  }

  fn pause_at(milliseconds: Int) {
    @is_playing = false
    @played_ms = milliseconds
  }

  fn pause_partway(fraction: F64) {
    pause_at((fraction * F64(@shown.span_ms)).to_int_clamped(0, @shown.span_ms - 1))
  }

  <section class="panel" id="traffic">
    <header>
      <h2>"Time and distance"</h2>
      <div class="player">
        <span class="moment">{@moment}</span>
        <Slider
          class="time"
          aria-label="Time"
          aria-valuetext={@moment}
          min="0"
          max={@shown.span_ms / 1000 - 1}
          position={@elapsed_ms / 1000}
          on.slide={pause_at(value * 1000)}
        />
        <button class="small" on.click={@is_playing = not @is_playing}>
          if @is_playing {
            <Icon name={icons.pause}/> "Pause"
          } else {
            <Icon name={icons.play}/> "Play"
          }
        </button>
      </div>
    </header>
    <div class="axes">
      <Road scene={@shown} time_ms={@time_ms}/>
      // The slider does the same for a keyboard.
      <div class="timeline" role="presentation" on.click={pause_partway(event.y / event.height)}>
        <Diagram scene={@shown} units={units}/>
        <div class="now" style.top="{@shown.down(@time_ms)}%"></div>
      </div>
    </div>
    <Legend scene={@shown}/>
    <p class="note">
      "The road runs across, and time runs down. "
      if @shown.stride > 1 { "The road shows one vehicle in {@shown.stride}. " }
      <span class="screen-only">
        "It plays at {@pace}× speed. Click the diagram to stop at any moment."
      </span>
    </p>
  </section>
}
