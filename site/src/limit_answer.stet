// A longest closure, for the traffic fields or the shift, with its reason and a button to use it.
import ./job { Hour, Job }
import ./limit { Limit }
import ./units { Units, time_of_day }
import ./wording { why_no_longer }
import ./worksheet

// The children show the figure, which each panel does in its own way.
pub view LimitAnswer(
  current: Job,
  longest: Limit,
  units: Units,
  button_label: Str,
  is_primary: Bool = false,
  set_by: Hour? = none,
  children: view(),
) {
  <div class="answer">
    children()
    <p>
      if set_by is some(hour) and longest != :anything_fits { "Set by {time_of_day(hour)}. " }
      {why_no_longer(current, longest, units)}
    </p>
    if longest is :up_to(length, _) {
      <button
        class="screen-only"
        class.primary={is_primary}
        disabled={length == current.length}
        on.click={worksheet.set_length(length)}
      >
        {button_label}
      </button>
    }
  </div>

  // A longer closure moves its flaggers out, and the page can't know which way.
  if current.has_junction() and longest is not :nothing_fits(_) {
    <p>
      "This keeps each junction as far behind its flagger as you entered. "
      "If a flagger moves toward one, measure again."
    </p>
  }
}
