// The figures that can be entered, and how what's typed for each becomes part of a job.
import ./job {
  End, Gap, Job, Length, LongestTurn, Margin, Percent, ShortestTurn, Speed, StartUp, Volume,
}
import ./units { Units, in_tenths }

pub type Kind = distance | speed | volume | percent | seconds | tenths

pub table Field | label: Str            | kind: Kind {
  length        | "Closure length"      | :distance
  speed         | "Speed through it"    | :speed
  trucks        | "Share of trucks"     | :percent
  volume_a      | "Traffic from A"      | :volume
  volume_b      | "Traffic from B"      | :volume
  junction_a    | "Junction behind A"   | :distance
  junction_b    | "Junction behind B"   | :distance
  margin        | "Safety margin"       | :seconds
  start_up      | "Start-up delay"      | :seconds
  shortest_turn | "Shortest turn"       | :seconds
  longest_turn  | "Longest turn"        | :seconds
  car_gap       | "Car following gap"   | :tenths
  truck_gap     | "Truck following gap" | :tenths
  surge         | "Surge allowance"     | :percent
}

pub fn Field.volume(end: End) -> Field {
  if end == :a { :volume_a } else { :volume_b }
}

pub fn Field.junction(end: End) -> Field {
  if end == :a { :junction_a } else { :junction_b }
}

pub fn Field.unit_name(self, units: Units) -> Str {
  match @kind {
    :distance => units.length_name
    :speed => units.speed_name
    :volume => "veh/h"
    :percent => "%"
    :seconds | :tenths => "s"
  }
}

// What a job holds for each one of the units that are typed.
pub fn Field.unit(self, units: Units) -> Int {
  match @kind {
    :distance => units.length
    :speed => units.speed
    :tenths => 10
    :volume | :percent | :seconds => 1
  }
}

pub table advice(field: Field, units: Units) -> Str {
  :length                    | :us     => "Enter 33 to 32,808 ft."
  :length                    | :metric => "Enter 10 to 10,000 m."
  :junction_a or :junction_b | :us     => "Enter 33 to 32,808 ft, or leave it blank."
  :junction_a or :junction_b | :metric => "Enter 10 to 10,000 m, or leave it blank."
  :speed                     | :us     => "Enter 4 to 74 mph."
  :speed                     | :metric => "Enter 5 to 120 km/h."
  :volume_a or :volume_b     | _       => "Enter 0 to 3,000 whole vehicles."
  :trucks or :surge          | _       => "Enter 0 to 100 in whole percent."
  :margin                    | _       => "Enter 0 to 120 whole seconds."
  :start_up                  | _       => "Enter 0 to 9 whole seconds."
  :shortest_turn             | _       => "Enter 10 to 60 whole seconds."
  :longest_turn              | _       => "Enter 60 to 900 whole seconds."
  :car_gap or :truck_gap     | _       => "Enter 0.5 to 10 seconds, to a tenth."
}

pub fn Field.amount(self, job: Job) -> Int? {
  match self {
    :length => job.length
    :speed => job.speed
    :trucks => job.truck_percent
    :volume_a => job.volume_a
    :volume_b => job.volume_b
    :junction_a => try job.junction_a
    :junction_b => try job.junction_b
    :margin => job.margin
    :start_up => job.start_up
    :shortest_turn => job.shortest_turn
    :longest_turn => job.longest_turn
    :car_gap => job.car_gap
    :truck_gap => job.truck_gap
    :surge => job.surge_percent
  }
}

pub fn Field.written(self, job: Job, units: Units) -> Text {
  in_tenths(@amount(job) else return "", @unit(units))
}

// The job with this field set to what was typed, or none if that isn't a figure that it can take.
pub fn Field.entered(self, job: Job, units: Units, text: Str) -> Job? {
  if text.is_blank() and self == :junction_a { return Job { ..job, junction_a: none } }
  if text.is_blank() and self == :junction_b { return Job { ..job, junction_b: none } }

  amount = try read_amount(text, @unit(units))
  match self {
    :length => Job { ..job, length: try Length.of(amount) }
    :speed => Job { ..job, speed: try Speed.of(amount) }
    :trucks => Job { ..job, truck_percent: try Percent.of(amount) }
    :volume_a => Job { ..job, volume_a: try Volume.of(amount) }
    :volume_b => Job { ..job, volume_b: try Volume.of(amount) }
    :junction_a => Job { ..job, junction_a: try Length.of(amount) }
    :junction_b => Job { ..job, junction_b: try Length.of(amount) }
    :margin => Job { ..job, margin: try Margin.of(amount) }
    :start_up => Job { ..job, start_up: try StartUp.of(amount) }
    :shortest_turn => Job { ..job, shortest_turn: try ShortestTurn.of(amount) }
    :longest_turn => Job { ..job, longest_turn: try LongestTurn.of(amount) }
    :car_gap => Job { ..job, car_gap: try Gap.of(amount) }
    :truck_gap => Job { ..job, truck_gap: try Gap.of(amount) }
    :surge => Job { ..job, surge_percent: try Percent.of(amount) }
  }
}

// Reads "1,250", "12." or "243.84" exactly. "1,5" and "1.500" mean different things in different
// countries, so they're refused.
fn read_amount(text: Str, unit: Int) -> Int? {
  (before, after) = text.trim().cut('.')
  decimals = after else ""
  if decimals.size > 2 or (before.is_empty() and decimals.is_empty()) { return none }

  hundredths = try "{before.replace(",", "")}{decimals.pad_end(2, fill: '0')}".parse_digits(10)
  if before.has(',') and before != (hundredths / 100).with_commas() { return none }

  scaled = try hundredths.checked_mul(unit)
  if scaled % 100 == 0 { scaled / 100 } else { none }
}
