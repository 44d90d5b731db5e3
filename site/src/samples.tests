// The day that the page tests share.
import test_tabs { BrowserTab, open_blank_tab }

pub const sample_day = """
  6 250 180
  07:00 560 380
  8:00 820 560
  9 560 460
  10 420 300
  11 350 320
  12 380 440
  13 420 300
  22 90 110
  23 60 70
  0 30 25
  1 20 0
  """

pub fn open_with_counts(text: Str) -> BrowserTab {
  tab = open_blank_tab()
  tab.set_reduced_motion(true)  // Playing the traffic would only slow these tests down.
  tab.visit("/")
  tab.paste("Hourly counts", text)
  tab
}

pub fn open_with_shift(text: Str, start: Int, end: Int) -> BrowserTab {
  tab = open_with_counts(text)
  tab.type("Shift starts", "{start}")
  tab.type("Shift ends", "{end}")
  tab
}
