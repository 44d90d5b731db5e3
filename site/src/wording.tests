// Each part of the page has its own words for an obstacle.
import test_tabs { BrowserTab, css }
import ./samples { open_with_shift }
import ./tabs { longest_closures }

with test_tabs

fn verdicts(tab: BrowserTab) -> List<Text> { tab.texts(css(".verdict strong, .shift-verdict")) }

// An hour's outcome in the day's chart, and then in the shift's table, where it has to be the last.
fn marks(tab: BrowserTab, hour: Int) -> List<Text> {
  in_chart = ".hours li:nth-child({hour + 1}) .outcome"
  tab.texts(css("{in_chart}, #shift-table tr:last-child td:nth-child(9)"))
}

test "where both junctions can be blocked, only the verdict for the traffic fields names both" {
  tab = open_with_shift("10 420 300\n11 200 380", 10, 12)
  tab.type("Junction behind A", "700")
  tab.type("Junction behind B", "500")
  expect verdicts(tab) == [
    "The queue can block the junction behind A and behind B.",
    "This shift first fails at 10:00.",
    "This shift first fails at 10:00. The queue can block the junction behind A.",
  ]
  expect marks(tab, 11) == ["Can block the junction behind B", "Can block the junction behind B"]
  expect tab.texts(css("#what-if tr:has(.entered) .status")) == ["Can block a junction"]
  expect longest_closures(tab) == ["585 ft", "548 ft"]
  expect tab.has_text(css("#shift"), "Set by 11:00.")

  tab.type("Shift starts", "11")
  expect verdicts(tab)[2]
    == "This shift first fails at 11:00. The queue can block the junction behind B."
}

test "where a wait is over the limit, only the verdict for the traffic fields gives its length" {
  tab = open_with_shift("15 540 300", 15, 16)
  tab.type("Junction behind A", "")
  tab.type("Longest wait allowed", "2")
  tab.type("Traffic from A", "540")
  expect verdicts(tab) == [
    "The wait at B is over the limit, at 2 min 3 s.",
    "This shift first fails at 15:00.",
    "This shift first fails at 15:00. The wait at B is over the limit.",
  ]
  expect marks(tab, 15) == ["Wait too long at B", "Wait too long at B"]
  expect tab.texts(css("#shift-table td:nth-child(6)")) == ["Hold for a queue"]
  expect longest_closures(tab) == ["768 ft", "768 ft"]
  expect tab.texts(css("#limit header p"))
    == ["Working backward from the junctions and the wait allowed"]
}
