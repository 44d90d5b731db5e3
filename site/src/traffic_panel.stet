// The drawings of the traffic.
import ./cycle { Cycle }
import ./diagram { Diagram, Legend }
import ./scene { Scene }
import ./units { Units }

pub view TrafficPanel(plan: Cycle, units: Units) {
  live shown = Scene(plan)

  <section class="panel" id="traffic">
    <header>
      <h2>"Time and distance"</h2>
      <p>"The road runs across, and time runs down"</p>
    </header>
    <div class="axes"><Diagram scene={@shown} units={units}/></div>
    <Legend scene={@shown}/>
  </section>
}
