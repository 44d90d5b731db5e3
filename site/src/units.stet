// How distances and times are written.
import json { Json }
import ./job { Hour, foot, kilometer, meter, mile }

pub table Units | label: Str | length: Int | length_name: Str | speed: Int | speed_name: Str {
  us            | "Feet"     | foot        | "ft"             | mile       | "mph"
  metric        | "Meters"   | meter       | "m"              | kilometer  | "km/h"
}

pub Units is Json

// A distance that was entered, which may have decimals.
pub fn Units.exactly(self, distance: Int) -> Text {
  "{nearest_figures(distance, @length)[0]} {@length_name}"
}

// A queue is never shown shorter than it is.
pub fn Units.rounded_up(self, distance: Int) -> Text {
  "{distance.ceil_div(@length).with_commas()} {@length_name}"
}

// The room that's left is never shown longer than it is.
pub fn Units.rounded_down(self, distance: Int) -> Text {
  "{(distance / @length).with_commas()} {@length_name}"
}

// The two nearest ways to write an amount in hundredths of a unit, with the nearer first.
pub fn nearest_figures(amount: Int, unit: Int) -> List<Text> {
  below = amount * 100 / unit
  figures: List<Text> = [figure(below), figure(below + 1)]
  if 2 * (amount * 100 % unit) < unit { figures } else { figures.reversed() }
}

// As in "1,250", "304.8" or "243.84".
fn figure(hundredths: Int) -> Text {
  (whole, decimals) = ((hundredths / 100).with_commas(), hundredths % 100)
  if decimals == 0 { return whole }
  if decimals % 10 == 0 { "{whole}.{decimals / 10}" } else { "{whole}.{decimals.zero_pad(2)}" }
}

// The time that someone reads from minutes, a colon and two digits of seconds, or else -1.
pub spec fn seconds_on(text: [u8]) -> Int {
  (before, some(after)) = text.cut(':') else return -1
  minutes = before.parse_digits(10) else return -1
  seconds = after.parse_digits(10) else return -1
  if after.size == 2 and seconds < 60 { minutes * 60 + seconds } else { -1 }
}

// A time as a stopwatch shows it.
pub fn stopwatch(seconds: Int) -> Text {
  require seconds >= 0
  claim seconds_on(result) == seconds

  "{seconds / 60}:{(seconds % 60).zero_pad(2)}"
}

// The time that someone reads from "29 s", "2 min" or "2 min 24 s", or else -1.
pub spec fn seconds_in(text: [u8]) -> Int {
  (before, some(after)) = text.cut(' ') else return -1
  count = before.parse_digits(10) else return -1
  if after == "s" { return count }
  if after == "min" { return count * 60 }
  rest = after.strip_prefix("min ") else return -1
  (digits, some(unit)) = rest.cut(' ') else return -1
  seconds = digits.parse_digits(10) else return -1
  if unit == "s" { count * 60 + seconds } else { -1 }
}

pub fn duration(seconds: Int) -> Text {
  claim if seconds >= 0 { seconds_in(result) == seconds }

  (minutes, rest) = (seconds / 60, seconds % 60)
  if minutes == 0 { return "{rest} s" }
  if rest == 0 { "{minutes} min" } else { "{minutes} min {rest} s" }
}

pub fn in_seconds(seconds: Int) -> Text {
  claim if seconds >= 0 { seconds_in(result) == seconds }

  "{seconds} s"
}

pub fn time_of_day(hour: Hour) -> Text { "{hour}:00" }

expect Units.metric.exactly(800 * foot) == "243.84 m"
expect Units.us.exactly(500 * meter) == "1,640.42 ft"
expect Units.metric.rounded_up(480 * foot) == "147 m"
expect Units.metric.rounded_down(800 * foot) == "243 m"
expect [stopwatch(5), stopwatch(129)] == ["0:05", "2:09"]
expect [duration(59), duration(60), duration(91)] == ["59 s", "1 min", "1 min 31 s"]
