// What "Round times to 5 s" does to the whole page.
import test_tabs { css, open_tab }
import ./samples { open_rounded, open_with_shift, rounding_switch, rush_day }
import ./tabs { phases, what_if_rows, windows }

with test_tabs

test "the card, the waits and the queues have the rounded times, until they're switched off" {
  tab = open_rounded()
  expect tab.is_checked(rounding_switch) and phases(tab) == ["45 s", "30 s", "35 s", "30 s"]
  expect tab.texts(css("#timing header p")) == ["One cycle takes 140 s (2:20)"]
  expect tab.texts(css("#card td:nth-child(3)")) == ["0:45", "1:15", "1:50", "2:20"]
  expect tab.is_visible("Both ends still show STOP for the whole 30 s,")
  expect tab.texts(css("#queue-a dd")) == ["48 s", "1 min 38 s", "555 ft"]
  expect tab.texts(css("#queue-b dd")) == ["53 s", "1 min 48 s", "405 ft"]

  tab.click(rounding_switch)
  expect not tab.is_checked(rounding_switch) and phases(tab) == ["41 s", "29 s", "30 s", "29 s"]
}

test "STOP is rounded up, unless it's round already" {
  tab = open_rounded()

  // Unrounded, these take 31 s, 33 s and 35 s.
  tab.type("Closure length", each("850", "950", "1,000"))
  expect phases(tab) == ["50 s", "35 s", "40 s", "35 s"]
}

test "rounding can block a junction" {
  tab = open_rounded()
  tab.type("Closure length", "1,150")
  expect phases(tab) == ["55 s", "40 s", "40 s", "40 s"]
  expect tab.is_visible("The queue can block the junction behind A.")
  tab.click(rounding_switch)
  expect tab.is_visible("This closure keeps up.")
}

test "rounding can put a wait over the limit" {
  tab = open_rounded()
  tab.type("Junction behind A", "")
  tab.type("Longest wait allowed", "2")
  tab.type("Traffic from A", "500")
  expect phases(tab) == ["60 s", "30 s", "40 s", "30 s"]
  expect tab.is_visible("The wait at B is over the limit, at 2 min 3 s.")
  tab.click(rounding_switch)
  expect phases(tab) == ["54 s", "29 s", "34 s", "29 s"]
    and tab.is_visible("This closure keeps up.")
}

test "rounding can put a closure over capacity" {
  tab = open_rounded()
  tab.type("Junction behind A", "")
  tab.type("Traffic from A", "825")
  expect tab.is_visible("Demand exceeds capacity.")
    and phases(tab) == ["180 s", "30 s", "70 s", "30 s"]
  expect tab.texts(css("#queue-a dd"))[1] == "6 veh/h" and not tab.has_text(css(".ends"), "wait")
  tab.click(rounding_switch)
  expect tab.is_visible("This closure keeps up.")
}

test "the shortest turn is rounded up" {
  tab = open_rounded()
  tab.type("Traffic from A", "30")
  tab.type("Traffic from B", "25")
  tab.click("Assumptions")
  tab.type("Shortest turn", "12")
  expect phases(tab) == ["15 s", "30 s", "15 s", "30 s"]
}

test "the longest turn is rounded down, on the card and over capacity" {
  tab = open_rounded()
  tab.click("Assumptions")
  tab.type("Longest turn", "124")
  expect tab.has_text(css("#card"), "never past the longest turn, which lasts 2:00.")

  tab.type("Traffic from A", "820")
  tab.type("Traffic from B", "560")
  expect phases(tab) == ["120 s", "30 s", "85 s", "30 s"]
  expect tab.texts(css(".ends dd.bad")) == ["187 veh/h", "117 veh/h"]
  expect tab.texts(css(".verdict p")) == [
    "Demand exceeds capacity. No turns of up to 120 s keep up with times rounded to 5 s, so there’s "
      + "no steady waiting time.",
  ]

  tab.click(rounding_switch)
  expect tab.texts(css(".verdict p")) == [
    "Demand exceeds capacity. No turns of up to 124 s keep up, so there’s no steady waiting time.",
  ]
}

test "the longest closure and the other traffic follow the rounded times" {
  tab = open_rounded()

  // 1,100 ft at 25 mph takes just 30 s, so a foot more than 1,025 ft makes STOP 40 s.
  expect tab.texts(css(".verdict a")) == ["Longest closure: 1,025 ft"]
  expect what_if_rows(tab) == [
    "Half | 20 s, 15 s | 95 s | Keeps up | 4,141 ft",
    "25% less | 30 s, 25 s | 115 s | Keeps up | 2,125 ft",
    "As entered | 45 s, 35 s | 140 s | Keeps up | 1,025 ft",
    "25% more | 75 s, 55 s | 190 s | Can block a junction | 475 ft",
    "50% more | 125 s, 90 s | 275 s | Can block a junction | 108 ft",
    "Double | 180 s, 130 s | 370 s | Over capacity | None",
  ]
}

test "the windows follow the rounded times" {
  tab = open_with_shift(rush_day, 10, 13)
  tab.type("Closure length", "1,050")
  expect windows(tab) == ["10:00 to 13:00 (3 h)"]
  tab.click(rounding_switch)
  expect windows(tab) == ["11:00 to 12:00 (1 h)"]
}

test "the switch is off at first, and is printed" {
  tab = open_tab("/")
  expect not tab.is_checked(rounding_switch)
  tab.click(rounding_switch)
  tab.set_printing(true)
  expect tab.texts(css("#entered div:last-child > *")) == [rounding_switch, "On"]
  expect tab.is_visible("On") and tab.is_visible("2:20")
}
