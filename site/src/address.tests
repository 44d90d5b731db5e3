// What outlasts a reload. Sent links are in sharing.tests, and damaged ones in damaged_link.tests.
import random
import test_tabs { BrowserTab, open_tab, wait }
import ./samples { open_with_counts, sample_day }
import ./tabs { open_paused, phases, settle_and_reload }
import ./units { Units }

with test_tabs

test "a job outlasts a reload" {
  tab = open_tab("/")
  tab.click("Meters")
  tab.type("Closure length", "350")
  tab.type("Junction behind A", "")
  settle_and_reload(tab)
  expect [tab.value("Closure length"), tab.value("Junction behind A")] == ["350", ""]
}

test "going back from a jump down the page loses no figures" {
  tab = open_tab("/")
  tab.click("Longest closure: 1,171 ft")
  tab.click("Use this length")
  wait(1s)
  tab.back()
  settle_and_reload(tab)
  expect tab.value("Closure length") == "1,171"
}

test "a reload gives no plan for the first digits of a refused figure" {
  set_time_limit(120s)
  tab = open_tab("/")
  for text in ["4", "40", "400", "4000"] { tab.type("Traffic from A", text) }
  settle_and_reload(tab)
  expect not tab.is_visible("This closure keeps up.")
  expect tab.is_visible("Check “Traffic from A” to see the plan.")

  tab.type("Traffic from A", "400")
  settle_and_reload(tab)
  expect tab.is_visible("This closure keeps up.")
}

test "a day's counts outlast a reload, and so does clearing them" {
  tab = open_with_counts("22 90 110\n07:00 1500 380")
  settle_and_reload(tab)
  expect tab.value("Hourly counts") == "7:00\t1,500\t380\n22:00\t90\t110"

  tab.type("Hourly counts", "")
  settle_and_reload(tab)
  expect tab.value("Hourly counts") == "" and tab.is_visible("This closure keeps up.")
}

const bad_line_13 =
  "Line 13 needs an hour from 0 to 23, and two counts of 0 to 3,000 whole vehicles."

test "a refused line of counts hides the plan until it's mended, even after a reload" {
  set_time_limit(120s)
  (line, advice) = each(
    ("24 10 10", bad_line_13),
    ("14:30 10 10", bad_line_13),
    ("14 3001 10", bad_line_13),
    ("14 10", bad_line_13),
    ("#14 &job=10% +10", bad_line_13),
    ("7 1 1", "Line 13 repeats 7:00."),
  )

  // Each key redraws the page, so only the bad line is typed, and then deleted.
  tab = open_with_counts("{sample_day}\n")
  for key in line.chars {
    tab.press(if key == ' ' { "space" } else { "{key}" })
  }

  for is_reloaded in [false, true] {
    if is_reloaded { settle_and_reload(tab) }
    expect tab.is_visible(advice) and tab.is_visible("Check “Hourly counts” to see the plan.")
    expect not tab.is_visible("This closure keeps up.")
    expect tab.is_disabled("Copy link") and tab.is_disabled("Print")
  }

  expect tab.value("Hourly counts") == "{sample_day}\n{line}"
  tab.press_in("Hourly counts", "ctrl+end")
  for _ in 0..=line.size { tab.press("backspace") }
  expect tab.value("Hourly counts") == sample_day
  settle_and_reload(tab)
  expect tab.is_visible("This closure keeps up.")
}

test "several refusals outlast a reload together, and are asked for in the form's order" {
  tab = open_with_counts("7 1 1\n7 2 2")
  tab.type("Closure length", "20")
  tab.type("Traffic from B", "lots")
  settle_and_reload(tab)
  expect [tab.value("Closure length"), tab.value("Traffic from B")] == ["?", "?"]
  expect tab.value("Hourly counts") == "7 1 1\n7 2 2" and tab.is_visible("Line 2 repeats 7:00.")

  mending = [("Closure length", "800"), ("Traffic from B", "300"), ("Hourly counts", "")]
  for (label, text) in mending {
    expect tab.is_visible("Check “{label}” to see the plan.")
    tab.type(label, text)
  }

  expect phases(tab) == ["41 s", "29 s", "30 s", "29 s"]
}

test "a refused paste that's too long for the address is still refused after a reload" {
  tab = open_with_counts("7:15 10 10\n".repeat(96))
  settle_and_reload(tab)
  expect tab.value("Hourly counts") == "?" and not tab.is_visible("This closure keeps up.")
}

table Typing | text: Str {
  blank      | ""
  small      | "8"
  middling   | "60"
  fraction   | "47.25"
  large      | "20,000"
  word       | "far"
}

// Each field's figure, or none if it's refused.
fn figures(tab: BrowserTab) -> List<Text?> {
  Field.all.map(field => {
    if tab.attribute(field.label, "aria-invalid") == "true" { none } else { tab.value(field.label) }
  })
}

test "after random edits, a reload accepts and refuses just what the page did" {
  set_time_limit(120s)
  var rng = random.new(each(0..12))
  tab = open_paused("/")
  tab.click("Assumptions")
  for _ in 0..=rng.below(5) {
    tab.type(
      Field.all[rng.below(Field.all.size)].label,
      Typing.all[rng.below(Typing.all.size)].text,
    )
    tab.click(Units.all[rng.below(Units.all.size)].label)
  }

  before = (figures(tab), tab.is_disabled("Print"))
  settle_and_reload(tab)
  tab.click("Assumptions")
  expect (figures(tab), tab.is_disabled("Print")) == before
}
