// What both the card and the shift's table tell the flaggers.
import ./card { Hold }

// `lead` says when to hold a turn, and `delayed` names what then comes later.
pub view HowToHold(hold: Hold, lead: Str, delayed: Str) {
  <p>
    <strong>{lead}</strong>
    "tell the other flagger, and hold SLOW until they have gone, but never past the longest "
    "turn, which lasts " <strong>{hold.rounded_longest_turn}</strong> "."
  </p>
  <p>
    "Every later {delayed} then comes later by as much. Tell the other flagger as you "
    "turn to STOP. "
    <strong>"Both ends still show STOP for the whole {hold.all_stop}, "</strong>
    "counted from when the paddle really turns."
  </p>
  if hold.wait_limit is some(minutes) {
    <p>
      "Holding a turn makes the other end wait longer, and can break the limit of {minutes} min."
    </p>
  }
}

pub view ClockWarning() {
  <p>
    <strong>"Never release traffic by the clock alone. "</strong>
    "Wait until the last vehicle from the other end has come out."
  </p>
}
