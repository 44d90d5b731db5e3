// The days, jobs and sentences that the page tests share.
import test_tabs { BrowserTab }
import ./tabs { open_paused }

pub const sample_day = """
  6 250 180
  07:00 560 380
  8:00 820 560
  9 560 460
  10 420 300
  11 350 320
  12 380 440
  13 420 300
  22 90 110
  23 60 70
  0 30 25
  1 20 0
  """

pub const rush_day = "7 560 380\n8 820 560\n9 560 460\n10 420 300\n11 350 320\n12 380 440"

pub const rounding_switch = "Round times to 5 s"

pub const clock_warning = "Never release traffic by the clock alone. "
  + "Wait until the last vehicle from the other end has come out."

pub fn hold_warning(minutes: Int) -> Text {
  "Holding a turn makes the other end wait longer, and can break the limit of {minutes} min."
}

// The example job, with its times rounded.
pub fn open_rounded() -> BrowserTab {
  tab = open_paused("/")
  tab.click(rounding_switch)
  tab
}

pub fn open_with_counts(text: Str) -> BrowserTab {
  tab = open_paused("/")
  tab.paste("Hourly counts", text)
  tab
}

pub fn open_with_shift(text: Str, start: Int, end: Int) -> BrowserTab {
  tab = open_with_counts(text)
  tab.type("Shift starts", "{start}")
  tab.type("Shift ends", "{end}")
  tab
}
