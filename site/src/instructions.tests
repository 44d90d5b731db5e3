import test_tabs { css, open_tab }
import ./job { Job, WaitLimit }
import ./samples { hold_warning, open_in_each_traffic, open_with_shift }
import ./tabs { says }

with test_tabs

test "a limit on waiting is promised only if no turn is held, and flaggers are told so" {
  (minutes, longest) = each((2, "988 ft"), (5, "1,171 ft"))
  tab = open_with_shift("10 420 300", 10, 11)
  expect not tab.has_text(css("main"), "Nobody waits") and not tab.has_text(css("main"), "Holding")

  tab.type("Longest wait allowed", "{minutes}")
  for is_printing in [false, true] {
    tab.set_printing(is_printing)
    expect tab.has_text(css(".verdict"), "Nobody waits over {minutes} min if no turn is held.")
    for panel in ["#card", "#shift-table"] {
      expect says(tab, panel, hold_warning(minutes)) and tab.has_text(css(panel), "lasts 3:00.")
    }

    expect tab.texts(css("#queue-b dd"))[1] == "1 min 42 s"
    expect tab.texts(css(".answer strong")) == [longest]
  }
}

test "over capacity no turn is held, so the card has no warning about it" {
  tab = open_tab("/")
  tab.type("Longest wait allowed", "2")
  tab.type("Traffic from A", "900")
  expect tab.is_visible("Demand exceeds capacity.") and tab.is_visible("End each turn on time,")
  expect not tab.has_text(css("#card"), "Holding")
}

// A limit of 1 min is broken even with no turn held, and flaggers are still warned.
test "whichever panel says to hold a turn also warns of the limit, just when there's one" {
  wait_limit: WaitLimit? = each(none, 1, 60)
  tab = open_in_each_traffic(Job { wait_limit })
  for is_printing in [false, true] {
    tab.set_printing(is_printing)
    panels = tab.texts(css(".panel, .verdict"))
    expect panels.any(panel => panel.contains("hold SLOW"))
    for panel in panels {
      if wait_limit is some(minutes) {
        expect panel.contains(hold_warning(minutes)) == panel.contains("hold SLOW")
        expect panel.contains("Nobody waits")
          == panel.contains("Nobody waits over {minutes} min if no turn is held.")
      } else {
        expect not panel.contains("Holding") and not panel.contains("Nobody waits")
      }
    }
  }
}
