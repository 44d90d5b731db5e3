import random
import test_tabs { BrowserTab, css, open_tab, wait }
import ./entries { Field }
import ./samples { open_rounded, open_with_counts, open_with_shift, rounding_switch, sample_day }
import ./tabs {
  copy_link, follow_copied_link, limit_answer, open_paused, phases, settle_and_reload,
}
import ./units { Units }

with test_tabs

test "a job outlasts a reload" {
  tab = open_tab("/")
  tab.click("Meters")
  tab.type("Closure length", "350")
  tab.type("Junction behind A", "")
  settle_and_reload(tab)
  expect [tab.value("Closure length"), tab.value("Junction behind A")] == ["350", ""]
}

test "a link that's copied at once has the latest figures" {
  tab = open_tab("/")
  tab.type("Traffic from A", "600")
  other = follow_copied_link(tab)
  expect phases(other) == ["75 s", "29 s", "39 s", "29 s"]
}

test "a half-filled form can't be shared" {
  tab = open_tab("/")
  tab.type("Closure length", "")
  expect tab.is_disabled("Copy link") and tab.is_disabled("Print")
}

test "a link that's cut short, or out of range, says so" {
  tab = open_tab("/?job=" + each(`{"job":{"len`, `{"job":{"speed":0},"units":"us"}`))
  expect tab.is_visible("That link is damaged, so the fields start from the example job.")
  expect tab.value("Speed through it") == "25"
}

test "a link with a letter missing says so, and doesn't fill in a figure of its own" {
  tab = open_tab("/")
  tab.type("Closure length", "3000")
  wait(1s)
  other = open_tab(tab.address().replace("length", "lenth"), browser: "phone")
  expect other.is_visible("That link is damaged, so the fields start from the example job.")
}

test "going back from a jump down the page loses no figures" {
  tab = open_tab("/")
  tab.click("Longest closure: 1,171 ft")
  tab.click("Use this length")
  wait(1s)
  tab.back()
  settle_and_reload(tab)
  expect tab.value("Closure length") == "1,171"
}

test "a reload gives no plan for the first digits of a refused figure" {
  set_time_limit(120s)
  tab = open_tab("/")
  for text in ["4", "40", "400", "4000"] { tab.type("Traffic from A", text) }
  settle_and_reload(tab)
  expect not tab.is_visible("This closure keeps up.")
  expect tab.is_visible("Check “Traffic from A” to see the plan.")

  tab.type("Traffic from A", "400")
  settle_and_reload(tab)
  expect tab.is_visible("This closure keeps up.")
}

test "a day's counts outlast a reload, and so does clearing them" {
  tab = open_with_counts("22 90 110\n07:00 1500 380")
  settle_and_reload(tab)
  expect tab.value("Hourly counts") == "7:00\t1,500\t380\n22:00\t90\t110"

  tab.type("Hourly counts", "")
  settle_and_reload(tab)
  expect tab.value("Hourly counts") == "" and tab.is_visible("This closure keeps up.")
}

test "a link has the day, the shift and the limit" {
  tab = open_with_shift(sample_day, 10, 14)
  tab.type("Longest wait allowed", "2")
  other = follow_copied_link(tab)
  expect day_fields[1..].map(label => other.value(label)) == ["10", "14", "2"]
  expect other.texts(css(".hours li")) == tab.texts(css(".hours li"))
  expect other.value("Hourly counts").lines().size == 12 and other.is_visible("878 ft")
}

test "a copied link spells out the job in just this way" {
  tab = open_rounded()
  tab.click("Meters")
  tab.type("Junction behind B", "250")
  tab.type("Longest wait allowed", "2")
  tab.type("Shift starts", "22")
  tab.type("Shift ends", "2")
  expect phases(tab) == ["45 s", "30 s", "35 s", "30 s"]
  expect limit_answer(tab) == ["256 m", "Any longer, and the wait at B would be over the limit."]

  expect copy_link(tab).percent_decode()
    == `/?job={"job":{"length":243840000,"speed":40233600000,"truck_percent":10,"volume_a":420,`
      + `"volume_b":300,"junction_a":304800000,"junction_b":250000000,"margin":5,"start_up":3,`
      + `"shortest_turn":10,"longest_turn":180,"car_gap":16,"truck_gap":25,"surge_percent":50,`
      + `"wait_limit":2,"shift_start":22,"shift_end":2,"rounding":5},"units":"metric"}`
}

test "a link from before there were days opens as it did, with the new fields blank" {
  tab = open_tab(
    `/?job={"job":{"length":243840000,"speed":40233600000,"truck_percent":10,"volume_a":600,`
      + `"volume_b":300,"junction_a":304800000,"margin":5,"start_up":3,"shortest_turn":10,`
      + `"longest_turn":180,"car_gap":16,"truck_gap":25,"surge_percent":50},"units":"us"}`
  )
  expect day_fields.all(label => tab.value(label) == "") and not tab.is_checked(rounding_switch)
  expect phases(tab) == ["75 s", "29 s", "39 s", "29 s"]
}

test "a link with a shift, from before there was rounding, opens as it did" {
  tab = open_tab(
    `/?job={"job":{"length":243840000,"speed":40233600000,"truck_percent":10,"volume_a":420,`
      + `"volume_b":300,"junction_a":304800000,"margin":5,"start_up":3,"shortest_turn":10,`
      + `"longest_turn":180,"car_gap":16,"truck_gap":25,"surge_percent":50,"shift_start":7,`
      + `"shift_end":13},"units":"us","day":{"counts":[null,null,null,null,null,null,null,`
      + `{"a":560,"b":380},{"a":820,"b":560},{"a":560,"b":460},{"a":420,"b":300},`
      + `{"a":350,"b":320},{"a":380,"b":440},null,null,null,null,null,null,null,null,null,null,`
      + `null]}}`
  )
  expect not tab.is_checked(rounding_switch)
  expect phases(tab) == ["41 s", "29 s", "30 s", "29 s"]
  expect tab.texts(css("#shift-table td:nth-child(4)")).join(", ")
    == "53 s, 124 s, 145 s, 32 s, 30 s, 49 s"
}

test "rounding outlasts a change of units, a reload and a copied link" {
  set_time_limit(120s)
  tab = open_rounded()
  tab.click("Meters")
  settle_and_reload(tab)
  other = follow_copied_link(tab)
  for opened in [tab, other] {
    expect opened.is_checked(rounding_switch)
    expect phases(opened) == ["45 s", "30 s", "35 s", "30 s"]
  }

  tab.click(rounding_switch)
  settle_and_reload(tab)
  expect not tab.is_checked(rounding_switch)
}

const day_fields: List<Text> = [
  "Hourly counts",
  "Shift starts",
  "Shift ends",
  "Longest wait allowed",
]

const bad_line_13 =
  "Line 13 needs an hour from 0 to 23, and two counts of 0 to 3,000 whole vehicles."

test "a refused line of counts hides the plan until it's mended, even after a reload" {
  set_time_limit(120s)
  (line, advice) = each(
    ("24 10 10", bad_line_13),
    ("14:30 10 10", bad_line_13),
    ("14 3001 10", bad_line_13),
    ("14 10", bad_line_13),
    ("#14 &job=10% +10", bad_line_13),
    ("7 1 1", "Line 13 repeats 7:00."),
  )
  tab = open_with_counts(sample_day)
  tab.type("Hourly counts", "{sample_day}\n{line}")
  for is_reloaded in [false, true] {
    if is_reloaded { settle_and_reload(tab) }
    expect tab.is_visible(advice) and tab.is_visible("Check “Hourly counts” to see the plan.")
    expect not tab.is_visible("This closure keeps up.")
    expect tab.is_disabled("Copy link") and tab.is_disabled("Print")
  }

  expect tab.value("Hourly counts") == "{sample_day}\n{line}"
  tab.type("Hourly counts", sample_day)
  settle_and_reload(tab)
  expect tab.is_visible("This closure keeps up.")
}

test "several refusals outlast a reload together, and are asked for in the form's order" {
  tab = open_with_counts("7 1 1\n7 2 2")
  tab.type("Closure length", "20")
  tab.type("Traffic from B", "lots")
  settle_and_reload(tab)
  expect [tab.value("Closure length"), tab.value("Traffic from B")] == ["?", "?"]
  expect tab.value("Hourly counts") == "7 1 1\n7 2 2" and tab.is_visible("Line 2 repeats 7:00.")

  mending = [("Closure length", "800"), ("Traffic from B", "300"), ("Hourly counts", "")]
  for (label, text) in mending {
    expect tab.is_visible("Check “{label}” to see the plan.")
    tab.type(label, text)
  }

  expect phases(tab) == ["41 s", "29 s", "30 s", "29 s"]
}

test "a refused paste that's too long for the address is still refused after a reload" {
  tab = open_with_counts("7:15 10 10\n".repeat(96))
  settle_and_reload(tab)
  expect tab.value("Hourly counts") == "?" and not tab.is_visible("This closure keeps up.")
}

table Typing | text: Str {
  blank      | ""
  small      | "8"
  middling   | "60"
  fraction   | "47.25"
  large      | "20,000"
  word       | "far"
}

// Each field's figure, or none if it's refused.
fn figures(tab: BrowserTab) -> List<Text?> {
  Field.all.map(field => {
    if tab.attribute(field.label, "aria-invalid") == "true" { none } else { tab.value(field.label) }
  })
}

test "after random edits, a reload accepts and refuses just what the page did" {
  set_time_limit(120s)
  var rng = random.new(each(0..12))
  tab = open_paused("/")
  tab.click("Assumptions")
  for _ in 0..=rng.below(5) {
    tab.type(
      Field.all[rng.below(Field.all.size)].label,
      Typing.all[rng.below(Typing.all.size)].text,
    )
    tab.click(Units.all[rng.below(Units.all.size)].label)
  }

  before = (figures(tab), tab.is_disabled("Print"))
  settle_and_reload(tab)
  tab.click("Assumptions")
  expect (figures(tab), tab.is_disabled("Print")) == before
}
