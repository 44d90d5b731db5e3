import test_tabs { css, open_tab }

with test_tabs

test "a slider and its field follow each other" {
  tab = open_tab("/")
  tab.type("Adjust Closure length", "1500")
  expect tab.value("Closure length") == "1,500"
  tab.type("Traffic from B", "250")
  expect tab.value("Adjust Traffic from B") == "250"

  tab.click("Meters")
  expect tab.value("Adjust Speed through it") == "40"
}

test "a slider mends a field that was left empty" {
  tab = open_tab("/")
  tab.type("Traffic from A", "")
  tab.type("Adjust Traffic from A", "600")
  expect tab.texts(css(".phases dd")) == ["75 s", "29 s", "39 s", "29 s"]
}

test "a figure beyond its slider's range is kept" {
  tab = open_tab("/")
  tab.type("Closure length", "8725")

  // 8,800 ft at 25 mph takes just 240 s.
  expect tab.value("Closure length") == "8725" and tab.texts(css(".phases dd"))[1] == "245 s"
}

test "the assumptions can be changed" {
  tab = open_tab("/")
  tab.click("Assumptions")
  tab.type("Surge allowance", "100")
  expect tab.texts(css("#queue-a strong")) == ["40 ft short of the junction"]
  tab.type("Safety margin", "12")
  expect tab.texts(css(".phases dd"))[1] == "36 s"
}
