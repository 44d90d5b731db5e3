// Links that are copied and sent, and those that were sent by earlier versions of the page.
import test_tabs { css, open_tab }
import ./samples { open_rounded, open_with_shift, rounding_switch, sample_day }
import ./tabs { copy_link, follow_copied_link, limit_answer, phases, settle_and_reload }

with test_tabs

test "a link that's copied at once has the latest figures" {
  tab = open_tab("/")
  tab.type("Traffic from A", "600")
  other = follow_copied_link(tab)
  expect phases(other) == ["75 s", "29 s", "39 s", "29 s"]
}

test "a half-filled form can't be shared" {
  tab = open_tab("/")
  tab.type("Closure length", "")
  expect tab.is_disabled("Copy link") and tab.is_disabled("Print")
}

const day_fields: List<Text> = [
  "Hourly counts",
  "Shift starts",
  "Shift ends",
  "Longest wait allowed",
]

test "a link has the day, the shift and the limit" {
  tab = open_with_shift(sample_day, 10, 14)
  tab.type("Longest wait allowed", "2")
  other = follow_copied_link(tab)
  expect day_fields[1..].map(label => other.value(label)) == ["10", "14", "2"]
  expect other.texts(css(".hours li")) == tab.texts(css(".hours li"))
  expect other.value("Hourly counts").lines().size == 12 and other.is_visible("878 ft")
}

test "a copied link spells out the job in just this way" {
  tab = open_rounded()
  tab.click("Meters")
  tab.type("Junction behind B", "250")
  tab.type("Longest wait allowed", "2")
  tab.type("Shift starts", "22")
  tab.type("Shift ends", "2")
  expect phases(tab) == ["45 s", "30 s", "35 s", "30 s"]
  expect limit_answer(tab) == ["256 m", "Any longer, and the wait at B would be over the limit."]

  expect copy_link(tab).percent_decode()
    == `/?job={"job":{"length":243840000,"speed":40233600000,"truck_percent":10,"volume_a":420,`
      + `"volume_b":300,"junction_a":304800000,"junction_b":250000000,"margin":5,"start_up":3,`
      + `"shortest_turn":10,"longest_turn":180,"car_gap":16,"truck_gap":25,"surge_percent":50,`
      + `"wait_limit":2,"shift_start":22,"shift_end":2,"rounding":5},"units":"metric"}`
}

test "a link from before there were days opens as it did, with the new fields blank" {
  tab = open_tab(
    `/?job={"job":{"length":243840000,"speed":40233600000,"truck_percent":10,"volume_a":600,`
      + `"volume_b":300,"junction_a":304800000,"margin":5,"start_up":3,"shortest_turn":10,`
      + `"longest_turn":180,"car_gap":16,"truck_gap":25,"surge_percent":50},"units":"us"}`
  )
  expect day_fields.all(label => tab.value(label) == "") and not tab.is_checked(rounding_switch)
  expect phases(tab) == ["75 s", "29 s", "39 s", "29 s"]
}

test "a link with a shift, from before there was rounding, opens as it did" {
  tab = open_tab(
    `/?job={"job":{"length":243840000,"speed":40233600000,"truck_percent":10,"volume_a":420,`
      + `"volume_b":300,"junction_a":304800000,"margin":5,"start_up":3,"shortest_turn":10,`
      + `"longest_turn":180,"car_gap":16,"truck_gap":25,"surge_percent":50,"shift_start":7,`
      + `"shift_end":13},"units":"us","day":{"counts":[null,null,null,null,null,null,null,`
      + `{"a":560,"b":380},{"a":820,"b":560},{"a":560,"b":460},{"a":420,"b":300},`
      + `{"a":350,"b":320},{"a":380,"b":440},null,null,null,null,null,null,null,null,null,null,`
      + `null]}}`
  )
  expect not tab.is_checked(rounding_switch)
  expect phases(tab) == ["41 s", "29 s", "30 s", "29 s"]
  expect tab.texts(css("#shift-table td:nth-child(4)")).join(", ")
    == "53 s, 124 s, 145 s, 32 s, 30 s, 49 s"
}

test "rounding outlasts a change of units, a reload and a copied link" {
  set_time_limit(120s)
  tab = open_rounded()
  tab.click("Meters")
  settle_and_reload(tab)
  other = follow_copied_link(tab)
  for opened in [tab, other] {
    expect opened.is_checked(rounding_switch)
    expect phases(opened) == ["45 s", "30 s", "35 s", "30 s"]
  }

  tab.click(rounding_switch)
  settle_and_reload(tab)
  expect not tab.is_checked(rounding_switch)
}
