// Whether the closure works, and what the drivers at each end can expect.
import ./banner { Banner }
import ./cycle { Cycle }
import ./job { End }
import ./queues { Growth, Steady }
import ./units { Units, duration }
import ./verdict
import ./wording { fields_verdict }

pub view Verdict(plan: Cycle, is_beside_shift: Bool, children: view()) {
  live obstacle = verdict.obstacle(plan)
  live words = fields_verdict(plan, @obstacle)

  <Banner is_bad={@obstacle is not none} role="status">
    <p>
      if is_beside_shift {
        <small>
          "For the traffic fields, {plan.job.volume_a.with_commas()} veh/h from A and "
          "{plan.job.volume_b.with_commas()} from B: "
        </small>
      }
      <strong>"{@words.finding} "</strong>
      {@words.detail}
    </p>
    children()
  </Banner>
}

pub view Queues(plan: Cycle, units: Units) {
  <div class="ends">
    for end in End.all {
      <section class="panel end-{end.name}" id="queue-{end.name}">
        <header>
          <h2>"Queue at {end.letter}"</h2>
          <p>"{plan.job.volume(end).with_commas()} veh/h arrive"</p>
        </header>
        if plan.job.volume(end) == 0 {
          <p class="note">"No traffic comes from this end, so nobody waits."</p>
        } else {
          match queues.outlook(plan, end) {
            :steady(queue) => <SteadyQueue plan={plan} end={end} queue={queue} units={units}/>
            :overloaded(growth) => <GrowingQueue
              plan={plan}
              end={end}
              growth={growth}
              units={units}
            />
          }
        }
      </section>
    }
  </div>
}

view SteadyQueue(plan: Cycle, end: End, queue: Steady, units: Units) {
  <dl class="figures">
    <div><dt>"Average wait"</dt><dd>{duration(queue.average_wait)}</dd></div>
    <div><dt>"Longest wait"</dt><dd>{duration(queue.longest_wait)}</dd></div>
    <div><dt>"Queue length"</dt><dd>{units.rounded_up(queue.reach)}</dd></div>
  </dl>
  <p class="note">
    "That’s {queue.vehicles.with_noun("vehicle", "vehicles")}. "
    "Allow {units.rounded_up(queue.surge_reach)} for a surge"
    if plan.job.junction(end) is some(junction) {
      ", which is "
      if verdict.blocks_junction(plan, end) {
        <strong class="bad">
          "{units.rounded_up(queue.surge_reach - junction)} past the junction"
        </strong>
      } else {
        <strong>"{units.rounded_down(junction - queue.surge_reach)} short of the junction"</strong>
      }
    }
    "."
  </p>
}

view GrowingQueue(plan: Cycle, end: End, growth: Growth, units: Units) {
  <dl class="figures">
    <div>
      <dt>"Its turns can pass"</dt><dd>"{queues.capacity(plan, end).with_commas()} veh/h"</dd>
    </div>
    <div>
      <dt>"Queue grows by"</dt>
      <dd class.bad={growth.vehicles_an_hour > 0}>
        "{growth.vehicles_an_hour.with_commas()} veh/h"
      </dd>
    </div>
  </dl>
  <p class="note">
    if growth.vehicles_an_hour == 0 {
      "This end keeps up, but the other doesn’t."
    } else if growth.length_an_hour is some(length) {
      "It reaches {units.rounded_up(length)} further back every hour."
    } else {
      "It reaches over {units.rounded_down(plan.job.speed)} further back every hour, "
      "which is faster than the traffic drives."
    }
    if growth.seconds_to_junction is some(seconds) {
      <strong class="bad">" A surge can block the junction {roughly(seconds)}."</strong>
    }
  </p>
}

// Rounds down, so that nobody counts on more time than there is.
fn roughly(seconds: Int) -> Text {
  if seconds < 60 { return "in under a minute" }
  if seconds < 2 * 3600 { return "in about {seconds / 60} min" }
  if seconds < 24 * 3600 { "in about {seconds / 3600} hours" } else { "after a day or more" }
}

expect [59, 7199, 7200].map(roughly)
  == ["in under a minute", "in about 119 min", "in about 2 hours"]

expect [86_399, 86_400].map(roughly) == ["in about 23 hours", "after a day or more"]
