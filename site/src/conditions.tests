// The page gives no figure without the condition that it holds on.
import test_tabs { BrowserTab, css }
import ./samples { open_with_shift }

with test_tabs

const measure_again = "This keeps each junction as far behind its flagger as you entered. "
  + "If a flagger moves toward one, measure again."

fn says(tab: BrowserTab, panel: Str, sentence: Str) -> Bool {
  tab.texts(css("{panel} p")).has(sentence)
}

test "a longest closure says to measure again, if there's a junction and a length to offer" {
  (behind_a, behind_b, longest, is_said) = each(
    ("1,000", "900", "1,171 ft", true),
    ("", "", "5,131 ft", false),
    ("100", "", "None", false),
  )
  tab = open_with_shift("10 420 300", 10, 11)
  tab.type("Junction behind A", behind_a)
  tab.type("Junction behind B", behind_b)
  for is_printing in [false, true] {
    tab.set_printing(is_printing)
    expect tab.texts(css(".answer strong, .shift-limit dd")) == [longest, longest]
    for panel in ["#limit", "#shift"] { expect says(tab, panel, measure_again) == is_said }
  }
}
