import test_tabs { BrowserTab, css, open_tab }
import ./drawn { number }
import ./samples { open_with_counts, sample_day }
import ./tabs { phases, settle_and_reload, windows }

with test_tabs

fn mark(tab: BrowserTab, hour: Int) -> Text { tab.texts(css(".hours .outcome"))[hour] }

test "with no counts, the page asks for some, and prints nothing about the day" {
  tab = open_tab("/")
  expect tab.is_visible("Paste “Hourly counts” to find the hours that work.")
  expect windows(tab).is_empty()
  tab.set_printing(true)
  expect not tab.is_visible(css("#day"))
}

test "the longest window comes first, and then the earliest" {
  tab = open_with_counts(sample_day)
  expect windows(tab) == ["10:00 to 14:00 (4 h)", "22:00 to 2:00 (4 h)", "6:00 to 7:00 (1 h)"]

  tab.type("Closure length", "1,100")
  expect windows(tab)
    == ["22:00 to 2:00 (4 h)", "10:00 to 12:00 (2 h)", "6:00 to 7:00 (1 h)", "13:00 to 14:00 (1 h)"]

  tab.type("Closure length", "800")
  tab.type("Longest wait allowed", "1")
  expect windows(tab) == ["No hour works"] and mark(tab, 6) == "Wait too long at A"
}

test "a day may work throughout, even with no traffic to draw" {
  tab = open_with_counts(List.filled_by(24, hour => "{hour} 0 0").join("\n"))
  expect windows(tab) == ["All day"]
  tab.type("Hourly counts", "23 0 0")
  expect windows(tab) == ["23:00 to 0:00 (1 h)"]
}

test "each hour has its counts, and its outcome in words, on the screen and on paper" {
  tab = open_with_counts(sample_day)
  tab.set_printing(each(false, true))
  expect tab.texts(css(".hours .hour")) == List.filled_by(24, hour => "{hour}:00")
  expect tab.is_visible("Choose 12:00") and tab.is_visible("B 440")
  expect [6, 7, 8, 9, 10, 14].map(hour => mark(tab, hour)) == [
    "Works",
    "Can block the junction behind A",
    "Over capacity",
    "Can block the junction behind A",
    "Works",
    "No count",
  ]
  expect tab.count(css(".outcome", text: "No count")) == 12
  expect tab.texts(css(".hours li:nth-child(8) .volume")) == ["A 560", "B 380"]
}

test "the bars share one scale, which the busiest count fills" {
  tab = open_with_counts("0 100 800\n1 200 0")
  for (row, end, width) in [(1, "a", 12.5), (1, "b", 100.0), (2, "a", 25.0), (2, "b", 0.0)] {
    expect number(tab, css(".hours li:nth-child({row}) .length.end-{end}"), "style") == width
  }
}

test "choosing an hour puts its counts in the traffic fields, over what was typed" {
  tab = open_with_counts(sample_day)
  tab.type("Traffic from A", "5")
  tab.type("Traffic from B", "6")
  tab.click("Choose 12:00")
  expect [tab.value("Traffic from A"), tab.value("Traffic from B")] == ["380", "440"]
  expect phases(tab) == ["43 s", "29 s", "49 s", "29 s"]
  expect tab.texts(css(".chosen .hour")) == ["12:00"]
}

test "the day is hidden while a line is refused" {
  tab = open_with_counts(sample_day)
  expect tab.is_visible("6:00 to 7:00 (1 h)") and tab.is_visible("Choose 6:00")
  tab.type("Hourly counts", "{sample_day}\n14 10")
  expect not tab.is_visible("6:00 to 7:00 (1 h)") and not tab.is_visible("Choose 6:00")
}

test "a row whose first three cells aren't its hour and counts is refused, even after a reload" {
  row = each("8\t1 020\t", "7\t\t380\t380", "\t7\t560\t567", "7\t560 380", "7\t560\t380\t940")
  tab = open_with_counts("6\t250\t180\n{row}")
  for is_reloaded in [false, true] {
    if is_reloaded { settle_and_reload(tab) }
    expect tab.has_text(css("#advice-counts"), "Line 2 needs")
    expect windows(tab).is_empty() and not tab.is_visible("This closure keeps up.")
  }
}

test "rows may have spaces around their cells and blank cells after them, even after a reload" {
  tab = open_with_counts("7\t560\t380\t\t\n\t\t\n8 \t 1,020 \t 300\n10  420   300")
  for is_reloaded in [false, true] {
    if is_reloaded { settle_and_reload(tab) }
    expect tab.texts(css(".hours .volume"))
      == ["A 560", "B 380", "A 1,020", "B 300", "A 420", "B 300"]
    expect [mark(tab, 7), mark(tab, 8)] == ["Can block the junction behind A", "Over capacity"]
    expect windows(tab) == ["10:00 to 11:00 (1 h)"] and tab.is_visible("This closure keeps up.")
  }
}
