fn day_with(hour: Hour, a: Int, b: Int) -> Reading {
  var expected = Day {}
  expected.counts[hour] = Count { a, b }
  :accepted(expected)
}

test "a line may be written in several ways" {
  text = each(
    "7 1200 0",
    "7:00\t1,200\t0",
    "07:00  1200.0  0\r\n",
    "07:00 \t 1200.0 \t0\r\n",
    "\n \t\n 07 1200 0 \n\n",
  )
  expect read_day(text) == day_with(7, 1200, 0)
}

test "hours and counts go to the ends of their ranges" {
  expect read_day("0 0 3000") == day_with(0, 0, 3000)
  expect read_day("23:00 3,000 0") == day_with(23, 3000, 0)
}

test "nothing but blank lines is a day with no counts" {
  expect read_day(each("", " \n\t\r\n")) == :accepted(Day {})
}

test "a bad line is refused by its number, which counts blank lines" {
  line = each(
    "24 10 10",
    "-1 10 10",
    "+7 10 10",
    "007 10 10",
    "14:30 10 10",
    "14:0 10 10",
    ":00 10 10",
    "7:00:00 10 10",
    "7.0 10 10",
    "14 3001 10",
    "14 10 3001",
    "14 1.5 10",
    "14 1,5 10",
    "14 -1 10",
    "14",
    "14 10",
    "14\t\t10",
    "14  10 \t10",
    "14 10 10 10",
    "14,10,10",
    "Hour A B",
  )
  expect read_day("6 1 1\n\n{line}\nworse") == :refused(:bad(3))
}

test "an hour can't be given twice, however it's written" {
  expect read_day("07:00 1 1\n8 1 1\n7 1 1") == :refused(:repeated(3, 7))
}

test "a day that's written reads back, with its lines in either order" (day: Day) {
  expect read_day(written(day)) == :accepted(day)
  expect read_day(written(day).lines().reversed().join("\r\n")) == :accepted(day)
}

// What a spreadsheet's cell might hold, with the hour or the count that it stands for.
table Cell | text: Str | hour: Int? | count: Int? {
  empty    | ""        | none       | none
  spaces   | "  "      | none       | none
  seven    | "7"       | 7          | 7
  padded   | " 8 "     | 8          | 8
  clock    | "9:00"    | 9          | none
  thousand | "1,020"   | none       | 1020
  spaced   | "1 020"   | none       | none
}

test "a row is accepted just when it has an hour, two counts, and then only blank cells" {
  for size in 2..=5 {
    for number in 0..Cell.all.size.pow(size) {
      cells = List.filled_by(size, i => Cell.all[number / Cell.all.size.pow(i) % Cell.all.size])
      expected: Reading = if cells.all(cell => cell.text.is_blank()) {
        :accepted(Day {})
      } else {
        row_reading(cells) else :refused(:bad(1))
      }

      expect read_day(cells.map(cell => cell.text).join("\t")) == expected
    }
  }
}

fn row_reading(cells: [Cell]) -> Reading? {
  if cells.size < 3 or cells[3..].any(cell => not cell.text.is_blank()) { return none }
  day_with(try cells[0].hour, try cells[1].count, try cells[2].count)
}
