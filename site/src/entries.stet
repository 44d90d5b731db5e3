// The figures that can be entered, and how what's typed for each becomes part of a job.
import ./job {
  End, Gap, Hour, Job, Length, LongestTurn, Margin, Percent, ShortestTurn, Speed, StartUp, Volume,
  WaitLimit, kilometer, meter,
}
import ./units { Units, nearest_figures }

pub type Kind = distance | speed | volume | percent | seconds | tenths | minutes | hour

pub table Field | label: Str             | kind: Kind {
  length        | "Closure length"       | :distance
  speed         | "Speed through it"     | :speed
  trucks        | "Share of trucks"      | :percent
  volume_a      | "Traffic from A"       | :volume
  volume_b      | "Traffic from B"       | :volume
  junction_a    | "Junction behind A"    | :distance
  junction_b    | "Junction behind B"    | :distance
  margin        | "Safety margin"        | :seconds
  start_up      | "Start-up delay"       | :seconds
  shortest_turn | "Shortest turn"        | :seconds
  longest_turn  | "Longest turn"         | :seconds
  car_gap       | "Car following gap"    | :tenths
  truck_gap     | "Truck following gap"  | :tenths
  surge         | "Surge allowance"      | :percent
  wait_limit    | "Longest wait allowed" | :minutes
  shift_start   | "Shift starts"         | :hour
  shift_end     | "Shift ends"           | :hour
}

pub const rounding_label = "Round times to 5 s"

pub fn Field.volume(end: End) -> Field {
  if end == :a { :volume_a } else { :volume_b }
}

pub fn Field.junction(end: End) -> Field {
  if end == :a { :junction_a } else { :junction_b }
}

pub fn Field.unit_name(self, units: Units) -> Str {
  match @kind {
    :distance => units.length_name
    :speed => units.speed_name
    :volume => "veh/h"
    :percent => "%"
    :seconds | :tenths => "s"
    :minutes => "min"
    :hour => ":00"
  }
}

// What a job holds for each one of the units that are typed.
pub fn Field.unit(self, units: Units) -> Int {
  // It's the unit that's named beside the field.
  claim result == match @unit_name(units) {
    "ft" => 304_800
    "m" => 1_000_000
    "mph" => 1_609_344_000
    "km/h" => 1_000_000_000
    else => if self is :car_gap | :truck_gap { 10 } else { 1 }
  }

  match @kind {
    :distance => units.length
    :speed => units.speed
    :tenths => 10
    :volume | :percent | :seconds | :minutes | :hour => 1
  }
}

pub table advice(field: Field, units: Units) -> Str {
  :length                    | :us     => "Enter 33 to 32,808 ft."
  :length                    | :metric => "Enter 10 to 10,000 m."
  :junction_a or :junction_b | :us     => "Enter 33 to 32,808 ft, or leave it blank."
  :junction_a or :junction_b | :metric => "Enter 10 to 10,000 m, or leave it blank."
  :speed                     | :us     => "Enter 4 to 74 mph."
  :speed                     | :metric => "Enter 5 to 120 km/h."
  :volume_a or :volume_b     | _       => "Enter 0 to 3,000 whole vehicles."
  :trucks or :surge          | _       => "Enter 0 to 100 in whole percent."
  :margin                    | _       => "Enter 0 to 120 whole seconds."
  :start_up                  | _       => "Enter 0 to 9 whole seconds."
  :shortest_turn             | _       => "Enter 10 to 60 whole seconds."
  :longest_turn              | _       => "Enter 60 to 900 whole seconds."
  :car_gap or :truck_gap     | _       => "Enter 0.5 to 10 seconds, to a tenth."
  :wait_limit                | _       => "Enter 1 to 60 whole minutes, or leave it blank."
  :shift_start or :shift_end | _       => "Enter 0 to 23 in whole hours, or leave it blank."
}

pub fn Field.amount(self, job: Job) -> Int? {
  match self {
    :length => job.length
    :speed => job.speed
    :trucks => job.truck_percent
    :volume_a => job.volume_a
    :volume_b => job.volume_b
    :junction_a => try job.junction_a
    :junction_b => try job.junction_b
    :margin => job.margin
    :start_up => job.start_up
    :shortest_turn => job.shortest_turn
    :longest_turn => job.longest_turn
    :car_gap => job.car_gap
    :truck_gap => job.truck_gap
    :surge => job.surge_percent
    :wait_limit => try job.wait_limit
    :shift_start => try job.shift_start
    :shift_end => try job.shift_end
  }
}

// A figure from the other units is rounded, but never out of its field's range.
pub fn Field.written(self, job: Job, units: Units) -> Text {
  figures = nearest_figures(@amount(job) else return "", @unit(units))
  figures.first_where(text => @accepts(units, text)) else panic("a range is wider than a hundredth")
}

// A refused figure in other units. It's never rounded into range, where it would pass for the
// job's.
pub fn Field.convert_refused(self, text: Str, from: Units, to: Units) -> Text {
  require not @accepts(from, text)
  claim not @accepts(to, result)

  if @unit(from) == @unit(to) { return text }
  figures = nearest_figures(read_amount(text, @unit(from)) else return text, @unit(to))
  figures.first_where(figure => not @accepts(to, figure)) else panic("one is further out of range")
}

pub fn Field.accepts(self, units: Units, text: Str) -> Bool {
  @entered(Job {}, units, text) is not none
}

// The least and the most that a field can take, as a job holds them.
spec fn Field.range(self) -> (Int, Int) {
  match self {
    :length | :junction_a | :junction_b => (10 * meter, 10 * kilometer)
    :speed => (5 * kilometer, 120 * kilometer)
    :volume_a | :volume_b => (0, 3000)
    :trucks | :surge => (0, 100)
    :margin => (0, 120)
    :start_up => (0, 9)
    :shortest_turn => (10, 60)
    :longest_turn => (60, 900)
    :car_gap | :truck_gap => (5, 100)
    :wait_limit => (1, 60)
    :shift_start | :shift_end => (0, 23)
  }
}

// Whether the text is a figure in this field's range, which a job can hold without rounding.
spec fn Field.takes(self, units: Units, text: [u8]) -> Bool {
  typed = hundredths_in(text) else return false
  scaled = typed * @unit(units)
  scaled % 100 == 0 and @range().0 * 100 <= scaled <= @range().1 * 100
}

// The job with this field set to what was typed, or none if that isn't a figure that it can take.
pub fn Field.entered(self, job: Job, units: Units, text: Str) -> Job? {
  spec is_cleared =
    text.is_blank() and self is :junction_a | :junction_b | :wait_limit | :shift_start | :shift_end
  claim (result is not none) == (is_cleared or @takes(units, text))

  // This field holds exactly what was typed, and no other changes.
  claim if result is some(changed) {
    match @amount(changed) {
      none => is_cleared
      some(held) => hundredths_in(text) is some(typed) and held * 100 == typed * @unit(units)
    }
  }

  claim if result is some(changed) {
    every other: Field { other == self or other.amount(changed) == other.amount(job) }
  }

  claim if result is some(changed) { changed.rounding == job.rounding }

  if text.is_blank() {
    match self {
      :junction_a => return Job { ..job, junction_a: none }
      :junction_b => return Job { ..job, junction_b: none }
      :wait_limit => return Job { ..job, wait_limit: none }
      :shift_start => return Job { ..job, shift_start: none }
      :shift_end => return Job { ..job, shift_end: none }
      else => {}
    }
  }

  amount = try read_amount(text, @unit(units))
  match self {
    :length => Job { ..job, length: try Length.of(amount) }
    :speed => Job { ..job, speed: try Speed.of(amount) }
    :trucks => Job { ..job, truck_percent: try Percent.of(amount) }
    :volume_a => Job { ..job, volume_a: try Volume.of(amount) }
    :volume_b => Job { ..job, volume_b: try Volume.of(amount) }
    :junction_a => Job { ..job, junction_a: try Length.of(amount) }
    :junction_b => Job { ..job, junction_b: try Length.of(amount) }
    :margin => Job { ..job, margin: try Margin.of(amount) }
    :start_up => Job { ..job, start_up: try StartUp.of(amount) }
    :shortest_turn => Job { ..job, shortest_turn: try ShortestTurn.of(amount) }
    :longest_turn => Job { ..job, longest_turn: try LongestTurn.of(amount) }
    :car_gap => Job { ..job, car_gap: try Gap.of(amount) }
    :truck_gap => Job { ..job, truck_gap: try Gap.of(amount) }
    :surge => Job { ..job, surge_percent: try Percent.of(amount) }
    :wait_limit => Job { ..job, wait_limit: try WaitLimit.of(amount) }
    :shift_start => Job { ..job, shift_start: try Hour.of(amount) }
    :shift_end => Job { ..job, shift_end: try Hour.of(amount) }
  }
}

pub fn read_volume(text: Str) -> Volume? {
  // It takes just what the traffic fields do, and is exactly what was typed.
  claim (result is not none) == Field.volume_a.takes(:us, text)
  claim if result is some(volume) { hundredths_in(text) == volume * 100 }

  Volume.of(try read_amount(text, 1))
}

// The number that a text spells, in hundredths. It's digits, with commas at every thousand or none,
// and up to two decimals.
pub spec fn hundredths_in(text: [u8]) -> Int? {
  (before, after) = text.trim().cut('.')
  (digits, decimals) = (before.filter(c => c != ','), after else [])
  if digits.size + decimals.size == 0 or decimals.size > 2 { return none }
  if not every c in digits + decimals { '0' <= c <= '9' } { return none }

  whole = value_of_digits(digits, 10)
  if before.has(',') and before != decimal_with_commas(whole) { return none }
  whole * 100 + value_of_digits(decimals, 10) * if decimals.size == 1 { 10 } else { 1 }
}

// Reads "1,250", "12." or "243.84" exactly. "1,5" and "1.500" mean different things in different
// countries, so they're refused.
fn read_amount(text: Str, unit: Int) -> Int? {
  require unit >= 1
  claim match hundredths_in(text) {
    some(typed) if typed * unit % 100 == 0 and typed * unit <= Int.max_value() =>
      result is some(amount) and amount * 100 == typed * unit
    else => result is none
  }

  (before, after) = text.trim().cut('.')
  decimals = after else ""
  if decimals.size > 2 or (before.is_empty() and decimals.is_empty()) { return none }

  proof replacing_drops_commas(before)
  proof padding_makes_hundredths(before.bytes.filter(c => c != ','), decimals)
  hundredths = try "{before.replace(",", "")}{decimals.pad_end(2, fill: '0')}".parse_digits(10)
  if before.has(',') and before != (hundredths / 100).with_commas() { return none }

  scaled = try hundredths.checked_mul(unit)
  if scaled % 100 == 0 { scaled / 100 } else { none }
}

// A whole number means itself, whether it's typed plainly or with commas, as a slider enters it.
pub proof fn whole_numbers_read_back(number: Int) {
  require number >= 0
  claim hundredths_in("{number}") == number * 100
  claim hundredths_in(number.with_commas()) == number * 100

  decimal_without_commas(number)
  decimal_back(number)
}

proof fn replacing_drops_commas(text: [u8]) {
  decreases text.size
  claim text.replace(",", "") == text.filter(c => c != ',')

  if text.find_bytes(",") is some(at) {
    replacing_drops_commas(text[at + 1..])
    prove text == text[..at] + [','] + text[at + 1..]
  }
}

// With its decimals padded to two places, a number's digits spell it in hundredths.
proof fn padding_makes_hundredths(digits: [u8], decimals: [u8]) {
  require decimals.size <= 2

  spec joined = digits + decimals.pad_end(2, '0')
  spec is_number = every c in digits + decimals { '0' <= c <= '9' }
  spec fraction = value_of_digits(decimals, 10) * if decimals.size == 1 { 10 } else { 1 }
  claim is_number == every c in joined { digit_of(c) < 10 }
  claim if is_number {
    fraction < 100 and value_of_digits(joined, 10) == value_of_digits(digits, 10) * 100 + fraction
  }
}
