import test_tabs { BrowserTab, css, open_tab }
import ./samples { clock_warning }
import ./tabs { card_rows }

with test_tabs

fn instructions(tab: BrowserTab) -> List<Text> { tab.texts(css("#card > p")) }

fn holding(longest_turn: Str, all_stop: Str) -> List<Text> {
  [
    "If vehicles are still queued when your turn ends, tell the other flagger, and hold SLOW until "
      + "they have gone, but never past the longest turn, which lasts {longest_turn}.",
    "Every later time on the card then comes later by as much. Tell the other flagger as you turn "
      + "to STOP. Both ends still show STOP for the whole {all_stop}, counted from when the paddle "
      + "really turns.",
    clock_warning,
  ]
}

test "the card says how to hold a turn for a queue, on the screen and on paper" {
  tab = open_tab("/")
  tab.set_printing(each(false, true))
  expect instructions(tab) == holding("3:00", "29 s")
  expect tab.is_visible("3:00") and tab.is_visible("Both ends still show STOP for the whole 29 s,")
}

test "a held turn has this job's times" {
  tab = open_tab("/")
  tab.click("Assumptions")
  tab.type("Longest turn", "120")
  tab.type("Safety margin", "10")
  expect instructions(tab) == holding("2:00", "34 s")

  // Someone with a stopwatch could take "144 s" for 1:44.
  tab.type("Longest turn", "900")
  tab.type("Safety margin", "120")
  expect instructions(tab) == holding("15:00", "2 min 24 s")
}

test "turns are held right up to capacity, even where a junction can be blocked" {
  tab = open_tab("/")
  tab.type("Closure length", "5131")
  expect tab.is_visible("The queue can block the junction behind A.")
  expect instructions(tab) == holding("3:00", "2 min 27 s")
  tab.type("Closure length", "5132")
  expect not tab.has_text(css("#card"), "hold")
}

test "over capacity, the card says to end each turn on time, on the screen and on paper" {
  tab = open_tab("/")
  tab.type("Traffic from A", "1400")
  tab.type("Traffic from B", "20")
  tab.type("Junction behind B", "50")
  tab.set_printing(each(false, true))
  expect instructions(tab) == ["End each turn on time, even with vehicles waiting.", clock_warning]
  expect tab.is_visible("End each turn on time,") and card_rows(tab).size == 4
}

test "the card follows each change" {
  tab = open_tab("/")
  tab.type("Traffic from A", "600")
  expect card_rows(tab) == [
    "A flows 0:00 1:15 SLOW STOP",
    "Lane empties 1:15 1:44 STOP STOP",
    "B flows 1:44 2:23 STOP SLOW",
    "Lane empties 2:23 2:52 STOP STOP",
  ]

  tab.type("Traffic from A", "300")
  tab.type("Traffic from B", "600")
  expect card_rows(tab) == [
    "A flows 0:00 0:39 SLOW STOP",
    "Lane empties 0:39 1:08 STOP STOP",
    "B flows 1:08 2:23 STOP SLOW",
    "Lane empties 2:23 2:52 STOP STOP",
  ]
}

test "a row that takes over another's starting time takes none of its words or colors" {
  tab = open_tab("/")
  tab.type("Traffic from A", "0")
  tab.type("Traffic from B", "0")
  expect card_rows(tab)[2] == "B flows 0:39 0:49 STOP SLOW"

  tab.click("Assumptions")
  tab.type("Shortest turn", "39")
  expect card_rows(tab)[1] == "Lane empties 0:39 1:08 STOP STOP"
  expect tab.texts(css("#card .slow")) == ["SLOW", "SLOW"]
  expect tab.texts(css("#card .stop")) == ["STOP", "STOP", "STOP", "STOP", "STOP", "STOP"]
}

test "over capacity, the card has the longest turn, and as long as ever to clear" {
  tab = open_tab("/")
  tab.type("Traffic from A", "600")
  tab.type("Traffic from B", "900")
  expect tab.is_visible("Demand exceeds capacity.")
  expect card_rows(tab) == [
    "A flows 0:00 2:01 SLOW STOP",
    "Lane empties 2:01 2:30 STOP STOP",
    "B flows 2:30 5:30 STOP SLOW",
    "Lane empties 5:30 5:59 STOP STOP",
  ]
}

test "in the longest cycle of all, the card goes on counting minutes" {
  set_time_limit(120s)
  tab = open_tab("/")
  tab.click("Meters")
  tab.type("Closure length", "10,000")
  tab.type("Speed through it", "5")
  tab.type("Traffic from B", "420")
  tab.click("Assumptions")
  tab.type("Longest turn", "900")
  tab.type("Safety margin", "120")

  // 10,022.86 m at 5 km/h takes 7,217 s, which with the margin is 122:17.
  expect card_rows(tab) == [
    "A flows 0:00 15:00 SLOW STOP",
    "Lane empties 15:00 137:17 STOP STOP",
    "B flows 137:17 152:17 STOP SLOW",
    "Lane empties 152:17 274:34 STOP STOP",
  ]
  expect tab.texts(css("#timing header p")) == ["One cycle takes 16474 s (274:34)"]
}

test "the printed card has its headings, the latest times and its warning" {
  tab = open_tab("/")
  tab.type("Traffic from A", "600")
  tab.set_printing(true)
  expect tab.texts(css("#card th")) == ["Phase", "From", "Until", "A shows", "B shows"]
  expect card_rows(tab)[2] == "B flows 1:44 2:23 STOP SLOW"
  expect tab.is_visible("2:52") and tab.is_visible("Never release traffic by the clock alone.")
}

test "there's no card while a field is wrong, on the screen or on paper" {
  tab = open_tab("/")
  expect tab.is_visible(css("#card td span"))
  tab.type("Closure length", "8,00")
  expect not tab.is_visible(css("#card td span")) and not tab.is_visible(css("#card > p"))
  tab.set_printing(true)
  expect not tab.is_visible(css("#card td span")) and not tab.is_visible(css("#card > p"))
}
