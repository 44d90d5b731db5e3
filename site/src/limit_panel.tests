import test_tabs { css, open_tab }
import ./drawn { is_placed_at, nearest, number, pieces }
import ./tabs { limit_answer }

with test_tabs

test "the longest closure clears the junction, and a foot more doesn't" {
  tab = open_tab("/")
  expect limit_answer(tab)
    == ["1,171 ft", "Any longer, and a surge in the queue at A would block its junction."]
  expect tab.texts(css(".verdict a")) == ["Longest closure: 1,171 ft"]

  tab.type("Closure length", "1172")
  expect tab.is_visible("The queue can block the junction behind A.")
  tab.click("Use this length")
  expect tab.value("Closure length") == "1,171"
  expect tab.is_visible("This closure keeps up.") and tab.is_disabled("Use this length")
}

test "in meters, the longest closure is rounded down too" {
  tab = open_tab("/")
  tab.click("Meters")
  tab.click("Use this length")
  expect limit_answer(tab)[0] == "357 m" and tab.value("Closure length") == "357"
  expect tab.is_visible("This closure keeps up.")
  tab.type("Closure length", "358")
  expect tab.is_visible("The queue can block the junction behind A.")
}

test "the answer says what sets the limit" {
  tab = open_tab("/")
  tab.type("Junction behind B", "675")
  expect limit_answer(tab)
    == ["1,025 ft", "Any longer, and a surge in the queue at B would block its junction."]

  tab.type("Junction behind A", "")
  tab.type("Junction behind B", "9000")
  expect limit_answer(tab) == [
    "5,131 ft",
    "Any longer, and demand would exceed capacity. Up to here, no queue blocks a junction.",
  ]
}

test "there's no length to use if none works, or if all do" {
  tab = open_tab("/")
  tab.type("Junction behind A", "40")
  expect limit_answer(tab)[0] == "None" and not tab.is_visible("Use this length")

  tab.type("Traffic from A", "2000")
  expect limit_answer(tab)
    == ["None", "Even at 33 ft, demand would exceed capacity. Try a quieter hour."]

  tab.type("Junction behind A", "")
  tab.type("Traffic from A", "0")
  tab.type("Traffic from B", "0")
  expect limit_answer(tab)[0] == "At least 32,808 ft" and not tab.is_visible("Use this length")
}

test "in meters, the range of lengths has its own ends" {
  tab = open_tab("/")
  tab.click("Meters")
  tab.type("Traffic from A", "2,000")
  expect limit_answer(tab)
    == ["None", "Even at 10 m, demand would exceed capacity. Try a quieter hour."]

  tab.type("Junction behind A", "")
  tab.type("Traffic from A", "20")
  tab.type("Traffic from B", "20")
  expect limit_answer(tab)[0] == "At least 10,000 m"
}

test "an end with no trucks, or no traffic, needs no room for a truck" {
  tab = open_tab("/")
  tab.type("Junction behind B", "50")
  tab.type("Traffic from B", "0")
  expect tab.is_visible("This closure keeps up.") and limit_answer(tab)[0] == "1,721 ft"

  tab.type("Traffic from B", "20")
  tab.type("Share of trucks", "0")
  expect tab.is_visible("This closure keeps up.") and limit_answer(tab)[0] == "1,978 ft"
  expect tab.texts(css("#queue-b dd"))[2] == "25 ft"
  expect tab.texts(css("#queue-b .note"))
    == ["That’s 1 vehicle. Allow 38 ft for a surge, which is 12 ft short of the junction."]
}

test "a queue that's all trucks needs no more room" {
  tab = open_tab("/")
  tab.type("Share of trucks", "100")
  tab.type("Traffic from A", "200")
  tab.type("Traffic from B", "200")
  expect limit_answer(tab)[0] == "915 ft"
  for end in ["a", "b"] {
    expect tab.texts(css("#queue-{end} dd"))[2] == "600 ft"
    expect tab.has_text(css("#queue-{end}"), "That’s 8 vehicles. Allow 900 ft for a surge")
  }
}

test "a limit that's short of the first whole foot isn't offered" {
  // The limit is 32.89 ft, or 10.02 m.
  tab = open_tab("/")
  tab.type("Speed through it", "24.52")
  tab.type("Traffic from A", "440")
  tab.type("Junction behind A", "338")
  expect limit_answer(tab) == [
    "None",
    "Even at 33 ft, a surge in the queue at A would block its junction. Try a quieter hour.",
  ]
  expect not tab.is_visible("Use this length")

  tab.click("Meters")
  expect limit_answer(tab)[0] == "10 m"
}

test "the chart agrees with the figures" {
  tab = open_tab("/")

  // The line for the closure is at 800 ft, and the one for the junction is at 1,000 ft.
  entered_x = pieces(tab, ".chart .entered")[0][0].x
  junction_y = pieces(tab, ".chart .junction")[0][0].y
  for (end, expected) in [("a", 787.5), ("b", 562.5)] {
    curve = pieces(tab, ".chart .end-{end} .curve")[0]
    point = curve.last_where(it => it.x <= entered_x) else panic("the curve starts too late")
    expect ((100.0 - point.y) / (100.0 - junction_y) * 1000.0 - expected).abs() < 0.5
  }

  expect nearest(number(tab, css(".chart .fits"), "width") / entered_x * 800.0) == 1171
  expect nearest(number(tab, css(".chart .below", text: "1,500"), "style") / entered_x * 800.0)
    == 1500
  expect is_placed_at(tab, css(".chart .left", text: "1,000"), junction_y)
}

test "the chart shades the lengths that are over capacity" {
  tab = open_tab("/")
  tab.type("Closure length", "6000")
  entered_x = pieces(tab, ".chart .entered")[0][0].x
  expect nearest(number(tab, css(".chart .overloaded"), "x") / entered_x * 6000.0) == 5132
}

test "a limit on waiting shortens the longest closure" {
  tab = open_tab("/")
  tab.type("Longest wait allowed", "2")
  expect limit_answer(tab) == ["988 ft", "Any longer, and the wait at B would be over the limit."]
  tab.type("Longest wait allowed", "1")
  expect limit_answer(tab) == ["291 ft", "Any longer, and the wait at B would be over the limit."]

  tab.type("Junction behind A", "")
  tab.type("Traffic from A", "700")
  tab.type("Traffic from B", "500")
  expect limit_answer(tab)
    == ["None", "Even at 33 ft, the wait at A would be over the limit. Try a quieter hour."]
}

test "only an end with traffic has a wait to limit" {
  tab = open_tab("/")
  tab.type("Junction behind A", "")
  tab.type("Longest wait allowed", "2")
  tab.type("Traffic from A", "600")
  tab.type("Traffic from B", "0")
  expect limit_answer(tab) == ["1,685 ft", "Any longer, and the wait at A would be over the limit."]

  tab.type("Traffic from A", "100")
  tab.type("Traffic from B", "100")
  tab.type("Longest wait allowed", "5")
  expect limit_answer(tab)[0] == "4,691 ft"
}

test "the chart follows the limit on waiting, and doesn't take it for capacity" {
  tab = open_tab("/")
  tab.type("Longest wait allowed", "2")
  tab.type("Closure length", "6000")
  entered_x = pieces(tab, ".chart .entered")[0][0].x
  expect nearest(number(tab, css(".chart .fits"), "width") / entered_x * 6000.0) == 988
  expect nearest(number(tab, css(".chart .overloaded"), "x") / entered_x * 6000.0) == 5132
}
