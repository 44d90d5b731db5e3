import test_tabs { BrowserTab, css }
import ./samples {
  clock_warning, hold_warning, open_with_shift, rounding_switch, rush_day, sample_day,
}
import ./tabs { says, windows }

with test_tabs

// The cells of each row, from column `from` up to column `to`.
fn cells(tab: BrowserTab, from: Int, to: Int) -> List<Text> {
  tab.texts(css("#shift-table td")).chunks(10).map(row => row[from..to].join(" | "))
}

fn times(tab: BrowserTab) -> List<Text> { cells(tab, 0, 6) }

fn outcomes(tab: BrowserTab) -> List<Text> { cells(tab, 6, 10) }

fn instructions(tab: BrowserTab) -> List<Text> { tab.texts(css("#shift-table > p:not(.note)")) }

const changing = "During the shift, use these times in place of the card’s. "
  + "Change to the next hour’s times only as A turns to SLOW."

const holding: List<Text> = [
  "In an hour marked “Hold for a queue”, if vehicles are still queued when your turn ends, tell the "
    + "other flagger, and hold SLOW until they have gone, but never past the longest turn, which "
    + "lasts 3:00.",
  "Every later turn then comes later by as much. Tell the other flagger as you turn "
    + "to STOP. Both ends still show STOP for the whole 29 s, counted from when the paddle really "
    + "turns.",
]

const ending = "In an hour marked “End on time”, end each turn on time, even with vehicles waiting."

const keeping = "In an hour marked “Too much traffic to plan”, "
  + "keep to the last times above it, and end turns on time."

test "each hour of a shift has its own times, on the screen and on paper" {
  tab = open_with_shift(sample_day, 10, 14)
  tab.set_printing(each(false, true))
  expect tab.texts(css("#shift-table th")).join(" | ")
    == "Hour | Planned for | A flows | B flows | Both STOP | Turns | "
      + "Longest wait at A | Longest wait at B | Outcome | Vehicles left over"
  expect times(tab) == [
    "10:00 | 420 at A, 300 at B | 41 s | 30 s | 29 s | Hold for a queue",
    "11:00 | 350 at A, 320 at B | 33 s | 30 s | 29 s | Hold for a queue",
    "12:00 | 380 at A, 440 at B | 43 s | 49 s | 29 s | Hold for a queue",
    "13:00 | 420 at A, 300 at B | 41 s | 30 s | 29 s | Hold for a queue",
  ]
  expect outcomes(tab) == [
    "1 min 31 s | 1 min 42 s | Works | None",
    "1 min 31 s | 1 min 34 s | Works | None",
    "1 min 50 s | 1 min 44 s | Works | None",
    "1 min 31 s | 1 min 42 s | Works | None",
  ]
  expect instructions(tab) == [changing] + holding + [clock_warning]
  expect tab.is_visible("1 min 50 s") and tab.is_visible(changing)
}

test "across midnight the hours stay in order, and an end with no traffic has no wait" {
  tab = open_with_shift(sample_day, 22, 2)
  expect cells(tab, 0, 1) == ["22:00", "23:00", "0:00", "1:00"]
  expect cells(tab, 2, 4).all(turns => turns == "10 s | 10 s")
  expect outcomes(tab)[3] == "1 min 11 s | No traffic | Works | None"
}

test "a queue that's left over is carried until it's cleared, with no waiting time" {
  tab = open_with_shift(sample_day, 6, 12)
  expect times(tab) == [
    "6:00 | 250 at A, 180 at B | 20 s | 15 s | 29 s | Hold for a queue",
    "7:00 | 560 at A, 380 at B | 76 s | 53 s | 29 s | Hold for a queue",
    "8:00 | 820 at A, 560 at B | 180 s | 124 s | 29 s | End on time",
    "9:00 | 679 at A, 541 at B | 180 s | 145 s | 29 s | End on time",
    "10:00 | 436 at A, 310 at B | 44 s | 32 s | 29 s | End on time",
    "11:00 | 350 at A, 320 at B | 33 s | 30 s | 29 s | Hold for a queue",
  ]
  expect outcomes(tab) == [
    "1 min 16 s | 1 min 21 s | Works | None",
    "1 min 54 s | 2 min 17 s | Can block the junction behind A | None",
    "— | — | Over capacity | 119 at A, 81 at B",
    "— | — | Over capacity | 16 at A, 10 at B",
    "— | — | Clearing a queue | None",
    "1 min 31 s | 1 min 34 s | Works | None",
  ]
  expect instructions(tab) == [changing] + holding + [ending, clock_warning]
  expect windows(tab) == ["10:00 to 14:00 (4 h)", "22:00 to 2:00 (4 h)", "6:00 to 7:00 (1 h)"]
}

test "rounded hours leave their own queues, and have their own waits" {
  tab = open_with_shift(rush_day, 7, 13)
  tab.click(rounding_switch)
  expect times(tab) == [
    "7:00 | 560 at A, 380 at B | 80 s | 55 s | 30 s | Hold for a queue",
    "8:00 | 820 at A, 560 at B | 180 s | 125 s | 30 s | End on time",
    "9:00 | 685 at A, 541 at B | 180 s | 145 s | 30 s | End on time",
    "10:00 | 446 at A, 312 at B | 50 s | 35 s | 30 s | End on time",
    "11:00 | 350 at A, 320 at B | 35 s | 35 s | 30 s | Hold for a queue",
    "12:00 | 380 at A, 440 at B | 50 s | 55 s | 30 s | Hold for a queue",
  ]
  expect outcomes(tab) == [
    "1 min 58 s | 2 min 23 s | Can block the junction behind A | None",
    "— | — | Over capacity | 125 at A, 81 at B",
    "— | — | Over capacity | 26 at A, 12 at B",
    "— | — | Clearing a queue | None",
    "1 min 38 s | 1 min 38 s | Works | None",
    "1 min 58 s | 1 min 53 s | Works | None",
  ]

  tab.click("Assumptions")
  tab.type("Longest turn", "184")
  expect instructions(tab)
    == [changing, holding[0], holding[1].replace("29 s", "30 s"), ending, clock_warning]
}

test "a shift starts with no queue, and shows what its last hour leaves" {
  tab = open_with_shift(sample_day, 9, 11)
  expect times(tab)[0] == "9:00 | 560 at A, 460 at B | 91 s | 75 s | 29 s | Hold for a queue"
  expect outcomes(tab)[1] == "1 min 31 s | 1 min 42 s | Works | None"

  tab.type("Shift starts", "8")
  tab.type("Shift ends", "9")
  expect outcomes(tab) == ["— | — | Over capacity | 119 at A, 81 at B"]
}

test "once a sum passes 3,000, no later hour has any times" {
  tab = open_with_shift("16 3,000 100\n17 1500 100\n18 100 100", 16, 19)
  expect times(tab) == [
    "16:00 | 3,000 at A, 100 at B | 180 s | 10 s | 29 s | End on time",
    "17:00 | — | — | — | — | End on time",
    "18:00 | — | — | — | — | End on time",
  ]
  expect outcomes(tab) == [
    "— | — | Over capacity | 1,976 at A, 60 at B",
    "— | — | Too much traffic to plan | Not known",
    "— | — | Too much traffic to plan | Not known",
  ]
  expect instructions(tab) == [changing, keeping, ending, clock_warning]
}

test "a rounded hour with too much traffic keeps to the last times, on the screen and on paper" {
  tab = open_with_shift("16 3,000 100\n17 1500 100", 16, 18)
  tab.click(rounding_switch)
  tab.set_printing(each(false, true))
  expect times(tab) == [
    "16:00 | 3,000 at A, 100 at B | 180 s | 10 s | 30 s | End on time",
    "17:00 | — | — | — | — | End on time",
  ]
  expect outcomes(tab)[1] == "— | — | Too much traffic to plan | Not known"
  expect instructions(tab) == [changing, keeping, ending, clock_warning] and tab.is_visible(keeping)
}

test "a shift with every kind of hour has each one's color, and every instruction in order" {
  tab = open_with_shift("6 250 180\n7 820 560\n8 300 200\n9 3000 100\n10 1500 100", 6, 11)
  tab.click(rounding_switch)
  tab.type("Longest wait allowed", "3")
  expect cells(tab, 8, 9)
    == ["Works", "Over capacity", "Clearing a queue", "Over capacity", "Too much traffic to plan"]
  expect tab.texts(css("#shift-table .bad")) == cells(tab, 8, 9)[1..]
  expect cells(tab, 5, 6)
    == ["Hold for a queue", "End on time", "End on time", "End on time", "End on time"]
  expect cells(tab, 1, 4)[2] == "425 at A, 281 at B | 45 s | 30 s"
  expect cells(tab, 9, 10)[3] == "1,985 at A, 60 at B"
  expect instructions(tab) == [
    changing,
    holding[0],
    holding[1].replace("29 s", "30 s"),
    hold_warning(3),
    keeping,
    ending,
    clock_warning,
  ]
}

test "an hour whose wait is over the limit says so, and keeps its times" {
  tab = open_with_shift(sample_day, 12, 13)
  tab.type("Longest wait allowed", "1")
  expect times(tab) == ["12:00 | 380 at A, 440 at B | 43 s | 49 s | 29 s | Hold for a queue"]
  expect outcomes(tab) == ["1 min 50 s | 1 min 44 s | Wait too long at A | None"]
}

test "equal hours give all 24, on a page that fits a phone" {
  tab = open_with_shift(List.filled_by(24, hour => "{hour} {hour * 40} 300").join("\n"), 5, 5)
  expect cells(tab, 0, 1) == List.filled_by(24, offset => "{(5 + offset) % 24}:00")
  tab.resize(340, 700)
  expect not tab.overflows_horizontally(css("html"))
}

test "no column is cut off, on a laptop or on paper" {
  tab = open_with_shift("6 250 180\n7 560 380\n8 3000 1500\n9 3000 3000", 6, 10)
  (width, is_printing) = each((1280, false), (1100, false), (700, true))
  tab.resize(width, 900)
  tab.set_printing(is_printing)
  panel = tab.bounding_box(css("#shift-table"))
  last = tab.bounding_box(css("#shift-table tr:last-child td:last-child"))
  expect last.x + last.width <= panel.x + panel.width
}

test "there's no table while a count is missing, or a line is refused" {
  tab = open_with_shift(sample_day, 10, 14)
  expect tab.is_visible(css("#shift-table td span"))
  tab.type("Hourly counts", each("10 420 300", "{sample_day}\n14 10"))
  expect not tab.is_visible(css("#shift-table td span")) and not tab.is_visible(changing)
}
