// The days, jobs and sentences that the page tests share.
import test_tabs { BrowserTab }
import ./day { Count, Day }
import ./job { Job }
import ./link { Link }
import ./tabs { open_paused }

pub const sample_day = """
  6 250 180
  07:00 560 380
  8:00 820 560
  9 560 460
  10 420 300
  11 350 320
  12 380 440
  13 420 300
  22 90 110
  23 60 70
  0 30 25
  1 20 0
  """

pub const rush_day = "7 560 380\n8 820 560\n9 560 460\n10 420 300\n11 350 320\n12 380 440"

pub const rounding_switch = "Round times to 5 s"

pub const clock_warning = "Never release traffic by the clock alone. "
  + "Wait until the last vehicle from the other end has come out."

pub fn hold_warning(minutes: Int) -> Text {
  "Holding a turn makes the other end wait longer, and can break the limit of {minutes} min."
}

// The example job, with its times rounded.
pub fn open_rounded() -> BrowserTab {
  tab = open_paused("/")
  tab.click(rounding_switch)
  tab
}

pub fn open_with_counts(text: Str) -> BrowserTab {
  tab = open_paused("/")
  tab.paste("Hourly counts", text)
  tab
}

pub fn open_with_shift(text: Str, start: Int, end: Int) -> BrowserTab {
  tab = open_with_counts(text)
  tab.type("Shift starts", "{start}")
  tab.type("Shift ends", "{end}")
  tab
}

const no_traffic = Count { a: 0, b: 0 }
const usual = Count { a: 420, b: 300 }
const too_much = Count { a: 1500, b: 900 }

// The job, with each level of traffic in its fields and another in its shift, so that neither
// can pass for the other.
pub fn open_in_each_traffic(job: Job) -> BrowserTab {
  (in_fields, in_shift) = each((no_traffic, too_much), (usual, no_traffic), (too_much, usual))
  var day = Day {}
  day.counts[10] = in_shift
  link = Link {
    job: in_fields.entered(Job { ..job, shift_start: 10, shift_end: 11 }),
    units: :us,
    day,
  }

  open_paused("/?job={link.text()}")
}
