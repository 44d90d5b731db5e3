import test_tabs { css, open_tab }
import ./drawn { number }
import ./tabs { card_rows, limit_answer, open_paused, phases, windows }

with test_tabs

test "the page opens with a worked example" {
  tab = open_tab("/")
  expect tab.texts(css(".phases dt")) == ["A flows", "Lane empties", "B flows", "Lane empties"]
  expect phases(tab) == ["41 s", "29 s", "30 s", "29 s"]
  expect tab.texts(css("#timing p")) == [
    "One cycle takes 129 s (2:09)",
    "The lane takes 24 s to empty, and both ends stay stopped for 5 s more as a safety margin.",
  ]
}

test "the example in README.md runs as it's shown" {
  tab = open_paused("/")
  typing = [
    ("Closure length", "1,200"),
    ("Speed through it", "30"),
    ("Traffic from A", "400"),
    ("Traffic from B", "250"),
    ("Share of trucks", "15"),
    ("Junction behind A", "900"),
  ]

  for (label, text) in typing { tab.type(label, text) }
  expect tab.is_visible("This closure keeps up.") and tab.is_visible("136 s")
  expect phases(tab) == ["41 s", "34 s", "27 s", "34 s"]
  expect tab.texts(css("#queue-a dd"))[1..] == ["1 min 38 s", "563 ft"]
  expect tab.has_text(css("#queue-a"), "844 ft for a surge, which is 56 ft short of the junction.")
  expect tab.texts(css("#queue-b dd"))[2] == "368 ft"
  expect limit_answer(tab)
    == ["1,377 ft", "Any longer, and a surge in the queue at A would block its junction."]

  tab.paste("Hourly counts", "9 380 260\n10 400 250\n11 480 320")
  tab.type("Shift starts", "9")
  tab.type("Shift ends", "12")
  expect windows(tab) == ["9:00 to 11:00 (2 h)"]
  expect tab.texts(css(".shift-verdict"))
    == ["This shift first fails at 11:00. The queue can block the junction behind A."]
  tab.click("Use the shift’s length")
  expect tab.value("Closure length") == "805" and tab.is_visible("This shift works.")
}

test "the bar gives each phase its share" {
  tab = open_tab("/")
  shares = [1, 2, 3, 4].map(place => number(tab, css(".bar :nth-child({place})"), "style"))
  expect shares == [41.0, 29.0, 30.0, 29.0]
}

test "the flaggers' card never shows SLOW at both ends" {
  tab = open_tab("/")
  expect card_rows(tab) == [
    "A flows 0:00 0:41 SLOW STOP",
    "Lane empties 0:41 1:10 STOP STOP",
    "B flows 1:10 1:40 STOP SLOW",
    "Lane empties 1:40 2:09 STOP STOP",
  ]
}

test "the times follow what's typed" {
  tab = open_tab("/")
  tab.type("Traffic from A", "600")
  expect phases(tab) == ["75 s", "29 s", "39 s", "29 s"]
}

test "no plan shows while a field is empty or wrong" {
  tab = open_tab("/")
  tab.type("Speed through it", each("", "0", "fast", "250"))
  tab.type("Traffic from A", "600")
  expect tab.is_visible("Enter 4 to 74 mph.")
  expect tab.is_visible("Check “Speed through it” to see the plan.")
  expect not tab.is_visible("75 s")

  tab.type("Speed through it", "25")
  expect tab.is_visible("75 s") and not tab.is_visible("Enter 4 to 74 mph.")
}

test "switching units converts the figures, and changes no answer" {
  tab = open_tab("/")
  tab.type("Closure length", "1000")
  times = phases(tab)
  tab.click("Meters")
  expect [tab.value("Closure length"), tab.value("Speed through it")] == ["304.8", "40.23"]
  expect phases(tab) == times

  tab.click("Feet")
  expect [tab.value("Closure length"), tab.value("Speed through it")] == ["1,000", "25"]
}

test "switching units doesn't swap a refused figure for an earlier one" {
  tab = open_tab("/")
  tab.type("Closure length", "99999")
  tab.type("Speed through it", "80")
  tab.click("Meters")
  expect tab.value("Closure length") == "30,479.7" and tab.is_visible("Enter 10 to 10,000 m.")
  expect tab.value("Speed through it") == "128.75" and tab.is_visible("Enter 5 to 120 km/h.")

  // 80 is too fast in mph, but not in km/h, where 422.86 m takes 20 s.
  tab.type("Closure length", "400")
  tab.type("Speed through it", "80")
  expect phases(tab)[1] == "25 s"
}

test "a refused figure doesn't become another by switching units and back" {
  tab = open_tab("/")
  tab.type("Speed through it", "110")
  tab.click("Meters")
  tab.click("Feet")
  expect tab.value("Speed through it") == "110" and tab.is_disabled("Print")
}

test "a job can be entered in meters" {
  tab = open_tab("/")
  tab.click("Meters")
  tab.type("Closure length", "500")
  tab.type("Speed through it", "36")

  // 522.86 m at 10 m/s takes 53 s, and the margin is 5 s.
  expect phases(tab)[1] == "58 s"
}

test "the page fits a phone" {
  tab = open_tab("/")
  tab.resize(340, 700)
  tab.type("Traffic from A", each("420", "3000"))
  expect not tab.overflows_horizontally(css("html"))
}

test "random use never breaks the page" {
  set_time_limit(120s)
  tab = open_tab("/")
  tab.run_random_steps(60)
}
