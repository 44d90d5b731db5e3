import ./job { foot, kilometer, meter }

test "figures are read in the chosen units" {
  expect Field.length.entered(Job {}, :us, " 1,250 ") == Job { length: 1250 * foot }
  expect Field.length.entered(Job {}, :metric, "304.80") == Job { length: 1000 * foot }
  expect Field.speed.entered(Job {}, :metric, "40.") == Job { speed: 40 * kilometer }
  expect Field.car_gap.entered(Job {}, :us, ".9") == Job { car_gap: 9 }
}

test "what isn't plainly a number is refused" {
  text = each("", ".", "-5", "+5", "1e3", "1,5", "1.500", "12,34", ",100", "4 5", "1.2.3", "many")
  expect Field.volume_a.entered(Job {}, :us, text) is none
  expect Field.length.entered(Job {}, :metric, text) is none
}

test "a huge number is refused" {
  expect Field.speed.entered(Job {}, :us, "9".repeat(each(3..30))) is none
}

test "a fraction isn't rounded away" {
  expect Field.margin.entered(Job {}, :us, "2.5") is none
  expect Field.car_gap.entered(Job {}, :us, "1.25") is none
}

test "a blank junction means that there's none" {
  job = Job { junction_a: 50 * meter, junction_b: 60 * meter }
  expect Field.junction_a.entered(job, :us, " ") == Job { junction_b: 60 * meter }
  expect Field.junction_b.entered(job, :us, "") == Job { junction_a: 50 * meter }
}

test "the limit on waiting is whole minutes, or blank" {
  expect Field.wait_limit.entered(Job { wait_limit: 5 }, :us, "") == Job {}
  expect Field.wait_limit.entered(Job {}, :us, each("0", "1.5", "61")) is none
}

test "each field takes the range that its advice gives, and changes nothing else" {
  (field, units) = (Field.all[each(0..Field.all.size)], each(Units.us, Units.metric))
  [_, low, _, high, ..] = advice(field, units).words().list() else panic("advice has a range")
  for text in [low, high] {
    job = field.entered(Job {}, units, text) else panic("{text} was refused")
    expect field.written(job, units) == text
    expect Field.all.all(other => other == field or other.amount(job) == other.amount(Job {}))
  }

  highest = read_amount(high, 1) else panic("the range ends at a whole number")
  expect field.entered(Job {}, units, "{highest + 1}") is none
}

test "no text makes a field panic" (field: Field, units: Units, text: Text) {
  _ = field.entered(Job {}, units, text)
}

type Hundredths = Int where 3300 <= it <= 1_000_000

test "a distance with decimals is read exactly" (typed: Hundredths, has_commas: Bool) {
  whole = if has_commas { (typed / 100).with_commas() } else { "{typed / 100}" }
  text = "{whole}.{(typed % 100).zero_pad(2)}"
  expect Field.length.entered(Job {}, :us, text) == Job { length: typed * 3048 }
  expect Field.length.entered(Job {}, :metric, text) == Job { length: typed * 10_000 }
}

// Two figures that can be typed are at least a hundredth apart, so one of those comes back exactly.
test "what a field writes reads back, to within a hundredth" (
  job: Job,
  field: Field,
  units: Units,
) {
  text = field.written(job, units)
  reread = field.entered(job, units, text) else panic("{text} was refused")
  match (field.amount(job), field.amount(reread)) {
    (some(before), some(after)) => expect (after - before).abs() * 100 < field.unit(units)
    else => expect reread == job
  }
}

test Field.convert_refused {
  :speed, "80", :us, :metric        => "128.75"
  :length, "32.8", :us, :metric     => "9.99"
  :length, "32,808.4", :us, :metric => "10,000.01"
  :junction_a, "far", :metric, :us  => "far"
  :volume_a, "4000", :metric, :us   => "4000"
}

test "any refused number can be converted" (
  field: Field,
  hundredths: Size,
  from: Units,
  to: Units,
) {
  text = "{hundredths / 100}.{(hundredths % 100).zero_pad(2)}"
  if field.accepts(from, text) { return }
  expect not field.accepts(to, field.convert_refused(text, from, to))
}
