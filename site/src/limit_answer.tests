import test_tabs { css }
import ./job { Length, foot }
import ./samples { open_in_each_traffic, open_with_shift }
import ./tabs { longest_closures, says }

with test_tabs

const measure_again = "This keeps each junction as far behind its flagger as you entered. "
  + "If a flagger moves toward one, measure again."

test "a longest closure says to measure again, if there's a junction and a length to offer" {
  (behind_a, behind_b, longest, is_said) = each(
    ("1,000", "900", "1,171 ft", true),
    ("", "", "5,131 ft", false),
    ("100", "", "None", false),
  )
  tab = open_with_shift("10 420 300", 10, 11)
  tab.type("Junction behind A", behind_a)
  tab.type("Junction behind B", behind_b)
  for is_printing in [false, true] {
    tab.set_printing(is_printing)
    expect longest_closures(tab) == [longest, longest]
    for panel in ["#limit", "#shift"] { expect says(tab, panel, measure_again) == is_said }
  }
}

test "each longest closure that there is says to measure again, just when there's a junction" {
  junctions: (Length?, Length?) =
    each((none, none), (1000 * foot, none), (none, 900 * foot), (100 * foot, 900 * foot))
  tab = open_in_each_traffic(Job { junction_a: junctions.0, junction_b: junctions.1 })
  for is_printing in [false, true] {
    tab.set_printing(is_printing)
    for (panel, figure) in [("#limit", ".answer strong"), ("#shift", ".answer dd")] {
      is_offered = tab.texts(css(figure))[0] != "None"
      expect says(tab, panel, measure_again) == (is_offered and junctions != (none, none))
    }
  }
}
