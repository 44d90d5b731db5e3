// The page gives no figure without the condition that it holds on.
import test_tabs { BrowserTab, css, open_tab }
import ./day { Count, Day }
import ./job { Job, Length, WaitLimit, foot }
import ./link { Link }
import ./samples { hold_warning, open_with_shift }
import ./tabs { longest_closures, open_paused }

with test_tabs

const measure_again = "This keeps each junction as far behind its flagger as you entered. "
  + "If a flagger moves toward one, measure again."

fn says(tab: BrowserTab, panel: Str, sentence: Str) -> Bool {
  tab.texts(css("{panel} p")).has(sentence)
}

test "a longest closure says to measure again, if there's a junction and a length to offer" {
  (behind_a, behind_b, longest, is_said) = each(
    ("1,000", "900", "1,171 ft", true),
    ("", "", "5,131 ft", false),
    ("100", "", "None", false),
  )
  tab = open_with_shift("10 420 300", 10, 11)
  tab.type("Junction behind A", behind_a)
  tab.type("Junction behind B", behind_b)
  for is_printing in [false, true] {
    tab.set_printing(is_printing)
    expect longest_closures(tab) == [longest, longest]
    for panel in ["#limit", "#shift"] { expect says(tab, panel, measure_again) == is_said }
  }
}

test "a limit on waiting is promised only if no turn is held, and flaggers are told so" {
  (minutes, longest) = each((2, "988 ft"), (5, "1,171 ft"))
  tab = open_with_shift("10 420 300", 10, 11)
  expect not tab.has_text(css("main"), "Nobody waits") and not tab.has_text(css("main"), "Holding")

  tab.type("Longest wait allowed", "{minutes}")
  for is_printing in [false, true] {
    tab.set_printing(is_printing)
    expect tab.has_text(css(".verdict"), "Nobody waits over {minutes} min if no turn is held.")
    for panel in ["#card", "#shift-table"] {
      expect says(tab, panel, hold_warning(minutes)) and tab.has_text(css(panel), "lasts 3:00.")
    }

    expect tab.texts(css("#queue-b dd"))[1] == "1 min 42 s"
    expect tab.texts(css(".answer strong")) == [longest]
  }
}

test "over capacity no turn is held, so the card has no warning about it" {
  tab = open_tab("/")
  tab.type("Longest wait allowed", "2")
  tab.type("Traffic from A", "900")
  expect tab.is_visible("Demand exceeds capacity.") and tab.is_visible("End each turn on time,")
  expect not tab.has_text(css("#card"), "Holding")
}

const no_traffic = Count { a: 0, b: 0 }
const usual = Count { a: 420, b: 300 }
const too_much = Count { a: 1500, b: 900 }

// The job, with each level of traffic in its fields and another in its
// shift, so that neither can pass for the other.
fn open_in_each_traffic(job: Job) -> BrowserTab {
  (in_fields, in_shift) = each((no_traffic, too_much), (usual, no_traffic), (too_much, usual))
  var day = Day {}
  day.counts[10] = in_shift
  link = Link {
    job: in_fields.entered(Job { ..job, shift_start: 10, shift_end: 11 }),
    units: :us,
    day,
  }

  open_paused("/?job={link.text()}")
}

test "each longest closure that there is says to measure again, just when there's a junction" {
  junctions: (Length?, Length?) =
    each((none, none), (1000 * foot, none), (none, 900 * foot), (100 * foot, 900 * foot))
  tab = open_in_each_traffic(Job { junction_a: junctions.0, junction_b: junctions.1 })
  for is_printing in [false, true] {
    tab.set_printing(is_printing)
    for (panel, figure) in [("#limit", ".answer strong"), ("#shift", ".answer dd")] {
      is_offered = tab.texts(css(figure))[0] != "None"
      expect says(tab, panel, measure_again) == (is_offered and junctions != (none, none))
    }
  }
}

// A limit of 1 min is broken even with no turn held, and flaggers are still warned.
test "whichever panel says to hold a turn also warns of the limit, just when there's one" {
  wait_limit: WaitLimit? = each(none, 1, 60)
  tab = open_in_each_traffic(Job { wait_limit })
  for is_printing in [false, true] {
    tab.set_printing(is_printing)
    panels = tab.texts(css(".panel, .verdict"))
    expect panels.any(panel => panel.contains("hold SLOW"))
    for panel in panels {
      if wait_limit is some(minutes) {
        expect panel.contains(hold_warning(minutes)) == panel.contains("hold SLOW")
        expect panel.contains("Nobody waits")
          == panel.contains("Nobody waits over {minutes} min if no turn is held.")
      } else {
        expect not panel.contains("Holding") and not panel.contains("Nobody waits")
      }
    }
  }
}
