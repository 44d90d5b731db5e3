fn day_with(hour: Hour, a: Int, b: Int) -> Reading {
  var expected = Day {}
  expected.counts[hour] = Count { a, b }
  :accepted(expected)
}

test "a line may be written in several ways" {
  text = each("7 1200 0", "7:00\t1,200\t0", "07:00  1200.0 \t0\r\n", "\n \t\n 07 1200 0 \n\n")
  expect read_day(text) == day_with(7, 1200, 0)
}

test "hours and counts go to the ends of their ranges" {
  expect read_day("0 0 3000") == day_with(0, 0, 3000)
  expect read_day("23:00 3,000 0") == day_with(23, 3000, 0)
}

test "nothing but blank lines is a day with no counts" {
  expect read_day(each("", " \n\t\r\n")) == :accepted(Day {})
}

test "a bad line is refused by its number, which counts blank lines" {
  line = each(
    "24 10 10",
    "-1 10 10",
    "+7 10 10",
    "007 10 10",
    "14:30 10 10",
    "14:0 10 10",
    ":00 10 10",
    "7:00:00 10 10",
    "7.0 10 10",
    "14 3001 10",
    "14 10 3001",
    "14 1.5 10",
    "14 1,5 10",
    "14 -1 10",
    "14",
    "14 10",
    "14\t\t10",
    "14 10 10 10",
    "14,10,10",
    "Hour A B",
  )
  expect read_day("6 1 1\n\n{line}\nworse") == :refused(:bad(3))
}

test "an hour can't be given twice, however it's written" {
  expect read_day("07:00 1 1\n8 1 1\n7 1 1") == :refused(:repeated(3, 7))
}

test "a day that's written reads back, with its lines in either order" (day: Day) {
  expect read_day(written(day)) == :accepted(day)
  expect read_day(written(day).lines().reversed().join("\r\n")) == :accepted(day)
}
