import test_tabs { css, open_tab }
import ./tabs { phases, settle_and_reload }

with test_tabs

test "a slider and its field follow each other" {
  tab = open_tab("/")
  tab.type("Adjust Closure length", "1500")
  expect tab.value("Closure length") == "1,500"
  tab.type("Traffic from B", "250")
  expect tab.value("Adjust Traffic from B") == "250"

  tab.click("Meters")
  expect tab.value("Adjust Speed through it") == "40"
}

test "a slider follows a mouse and the keyboard" {
  tab = open_tab("/")
  slider = "Adjust Speed through it"
  tab.point_at(slider, tab.bounding_box(slider).width * 0.8, 8.0)
  tab.pointer_down()
  tab.pointer_up()
  expect tab.value("Speed through it") == "47"
  expect phases(tab) == ["22 s", "18 s", "17 s", "18 s"]
  tab.press_in(slider, "left")
  expect tab.value("Speed through it") == "46"
}

test "a slider mends a field that was left empty" {
  tab = open_tab("/")
  tab.type("Traffic from A", "")
  tab.type("Adjust Traffic from A", "600")
  expect phases(tab) == ["75 s", "29 s", "39 s", "29 s"]
}

test "a figure beyond its slider's range is kept" {
  tab = open_tab("/")
  tab.type("Closure length", "8725")

  // 8,800 ft at 25 mph takes just 240 s.
  expect tab.value("Closure length") == "8725" and phases(tab)[1] == "245 s"
}

test "the assumptions can be changed" {
  tab = open_tab("/")
  tab.click("Assumptions")
  tab.type("Surge allowance", "100")
  expect tab.texts(css("#queue-a strong")) == ["50 ft past the junction"]
  tab.type("Safety margin", "12")
  expect phases(tab)[1] == "36 s"
}

test "every field reaches its own part of the job" {
  set_time_limit(120s)
  typing = [
    ("Closure length", "1,200.5"),
    ("Speed through it", "30"),
    ("Share of trucks", "17"),
    ("Traffic from A", "310"),
    ("Traffic from B", "270"),
    ("Junction behind A", "900"),
    ("Junction behind B", "700"),
    ("Safety margin", "7"),
    ("Start-up delay", "4"),
    ("Shortest turn", "15"),
    ("Longest turn", "240"),
    ("Car following gap", "1.9"),
    ("Truck following gap", "3.1"),
    ("Surge allowance", "35"),
    ("Longest wait allowed", "8"),
    ("Shift starts", "22"),
    ("Shift ends", "0"),
  ]

  tab = open_tab("/")
  tab.click("Assumptions")
  for (label, text) in typing { tab.type(label, text) }
  tab.set_printing(true)
  expect tab.texts(css("#entered dd")).join("; ")
    == "1,200.5 ft; 30 mph; 17 %; 310 veh/h; 270 veh/h; "
      + "900 ft; 700 ft; 7 s; 4 s; 15 s; 240 s; 1.9 s; 3.1 s; 35 %; 8 min; 22:00; 0:00; Off"

  // 1,275.5 ft at 44 ft/s takes 29 s. A cycle of 151 s brings 13.0 and 11.3 vehicles, which at
  // 2.866 s each need 41.3 s and 36.5 s. Of those, 13 and 12 stop, in 75 ft for a
  // truck and 33.5 ft for each of the rest.
  expect phases(tab) == ["42 s", "36 s", "37 s", "36 s"]
  expect tab.texts(css(".ends .note")) == [
    "That’s 13 vehicles. Allow 644 ft for a surge, which is 256 ft short of the junction.",
    "That’s 12 vehicles. Allow 599 ft for a surge, which is 101 ft short of the junction.",
  ]
}

test "a figure with two decimals is printed, and comes back, as it was typed" {
  tab = open_tab("/")
  tab.type("Speed through it", "5.04")
  settle_and_reload(tab)
  expect tab.value("Speed through it") == "5.04"
  tab.set_printing(true)
  expect tab.texts(css("#entered dd"))[1] == "5.04 mph"
}

test "a field accepts the figure that the page has converted for it" {
  tab = open_tab("/")
  tab.click("Meters")
  tab.type("Closure length", each("10", "10,000"))
  tab.click("Feet")
  tab.type("Closure length", tab.value("Closure length"))
  expect not tab.is_disabled("Print")
}
