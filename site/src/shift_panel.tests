import test_tabs { BrowserTab, css, open_tab }
import ./samples { open_with_shift, rounding_switch, rush_day, sample_day }
import ./tabs { limit_answer, phases }

with test_tabs

// All that the panel says below its heading.
fn said(tab: BrowserTab) -> List<Text> { tab.texts(css("#shift > :not(header)")) }

fn verdict(tab: BrowserTab) -> List<Text> { tab.texts(css(".shift-verdict")) }

fn longest(tab: BrowserTab) -> List<Text> { tab.texts(css("#shift .answer :is(dd, p)")) }

const blocks_a = "Any longer, and a surge in the queue at A would block its junction."

test "until a shift has its hours and their counts, the page says only what's missing" {
  tab = open_tab("/")
  expect said(tab) == ["Enter “Shift starts”, “Shift ends” and “Hourly counts” to plan a shift."]
  tab.type("Hourly counts", sample_day)
  tab.type("Shift starts", "10")
  expect said(tab) == ["Enter “Shift ends” to plan a shift."]
  tab.type("Shift ends", "15")
  expect said(tab) == ["14:00 has no count."]

  tab.type("Shift starts", "")
  expect said(tab) == ["Enter “Shift starts” to plan a shift."]
  tab.type("Shift starts", "21")
  tab.type("Shift ends", "4")
  expect said(tab) == ["21:00, 2:00 and 3:00 have no count."]
}

test "a shift's longest closure is the least of its hours', and a foot more fails" {
  tab = open_with_shift(sample_day, 10, 14)
  expect verdict(tab) == ["This shift works."]
  expect longest(tab) == ["1,098 ft", "Set by 12:00. {blocks_a}"]

  tab.type("Closure length", "1099")
  expect verdict(tab)
    == ["This shift first fails at 12:00. The queue can block the junction behind A."]
  tab.click("Use the shift’s length")
  expect tab.value("Closure length") == "1,098" and verdict(tab) == ["This shift works."]
  expect tab.is_disabled("Use the shift’s length")

  tab.click("Meters")
  expect longest(tab)[0] == "334 m"
}

test "with no junction, capacity sets a shift's longest closure, and a meter more fails" {
  tab = open_with_shift("10 420 300\n11 480 320", 10, 12)
  tab.type("Junction behind A", "")
  tab.click("Meters")
  why =
    "Any longer, and demand would exceed capacity. Enter a junction to keep the queue clear of it."
  expect limit_answer(tab) == ["1,564 m", why]
  expect longest(tab) == ["1,195 m", "Set by 11:00. {why}"]

  tab.click("Use the shift’s length")
  expect tab.value("Closure length") == "1,195" and verdict(tab) == ["This shift works."]
  expect phases(tab) == ["141 s", "114 s", "102 s", "114 s"]

  tab.type("Closure length", "1,196")
  expect tab.is_visible("This closure keeps up.")
  expect verdict(tab) == ["This shift first fails at 11:00. Demand exceeds capacity."]
}

test "a shift is held to the limit on waiting" {
  tab = open_with_shift(sample_day, 10, 14)
  tab.type("Longest wait allowed", "2")
  expect longest(tab)
    == ["878 ft", "Set by 12:00. Any longer, and the wait at A would be over the limit."]
  tab.type("Closure length", "879")
  expect verdict(tab) == ["This shift first fails at 12:00. The wait at A is over the limit."]
}

test "a shift may cross midnight" {
  tab = open_with_shift(sample_day, 22, 2)
  expect tab.texts(css("#shift header p")) == ["22:00 to 2:00 (4 h)"]
  expect verdict(tab) == ["This shift works."]
  expect longest(tab) == ["12,208 ft", "Set by 22:00. {blocks_a}"]
  tab.type("Longest wait allowed", "5")
  expect longest(tab)[0] == "4,655 ft"
}

test "the first hour that fails needn't be the one that sets the longest closure" {
  tab = open_with_shift(sample_day, 6, 11)
  expect verdict(tab)
    == ["This shift first fails at 7:00. The queue can block the junction behind A."]
  expect longest(tab)
    == ["None", "Set by 8:00. Even at 33 ft, demand would exceed capacity. Try a quieter hour."]
  expect not tab.is_visible("Use the shift’s length")

  tab.type("Shift starts", "8")
  expect verdict(tab) == ["This shift first fails at 8:00. Demand exceeds capacity."]
}

test "no hour sets the longest closure if every length works" {
  tab = open_with_shift(sample_day, 0, 2)
  expect longest(tab) == ["At least 32,808 ft", "Every length that this page can plan will work."]
  expect not tab.is_visible("Use the shift’s length")
}

test "an hour that's out of range hides the plan" {
  tab = open_with_shift(sample_day, 10, 14)
  expect tab.is_visible("This shift works.")
  tab.type("Shift ends", each("24", "13.5"))
  expect tab.is_visible("Enter 0 to 23 in whole hours, or leave it blank.")
  expect not tab.is_visible("This shift works.")
}

fn top(tab: BrowserTab) -> List<Text> { tab.texts(css(".verdicts p")) }

const keeps_up = "This closure keeps up. Both queues empty at every turn."
const for_fields = "For the traffic fields, 420 veh/h from A and 300 from B:"

test "the top of the page says that a shift fails, on the screen and on paper" {
  tab = open_with_shift(rush_day, 7, 13)
  if each(false, true) { tab.click(rounding_switch) }
  for is_printing in [false, true] {
    tab.set_printing(is_printing)
    expect top(tab) == [
      "{for_fields} {keeps_up}",
      "For the shift, 7:00 to 13:00 (6 h): This shift first fails at 7:00. "
        + "The queue can block the junction behind A.",
    ]
    expect tab.is_visible(for_fields)
    expect tab.is_visible(css(".verdict.bad strong", text: "This shift first fails at 7:00."))
  }
}

test "the top of the page has the shift's verdict only while there's a table" {
  tab = open_with_shift(rush_day, 10, 13)
  tab.click(rounding_switch)
  expect top(tab)
    == ["{for_fields} {keeps_up}", "For the shift, 10:00 to 13:00 (3 h): This shift works."]
  expect tab.count(css(".verdict.bad")) == 0

  tab.type("Shift ends", "14")
  expect top(tab) == [keeps_up]
}

test "a shift may work while the traffic fields don't" {
  tab = open_with_shift(rush_day, 10, 13)
  tab.click("Choose 8:00")
  expect tab.is_visible("For the traffic fields, 820 veh/h from A and 560 from B:")
  expect tab.texts(css(".verdict.bad strong")) == ["Demand exceeds capacity."]
  expect tab.texts(css(".verdict:not(.bad) strong")) == ["This shift works."]
}

test "a shift's verdict and its longest closure follow the rounded times" {
  tab = open_with_shift(rush_day, 10, 13)
  tab.type("Closure length", "1,050")
  expect verdict(tab) == ["This shift works."]
  tab.click(rounding_switch)
  expect verdict(tab)
    == ["This shift first fails at 10:00. The queue can block the junction behind A."]
  expect longest(tab) == ["1,025 ft", "Set by 10:00. {blocks_a}"]
}
