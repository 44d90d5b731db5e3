// Reads and writes the text of "Hourly counts".
import ./day { Count, Day, Slot }
import ./entries { hundredths_in, read_volume }
import ./job { Hour }
import ./units { time_of_day }

pub const label = "Hourly counts"

// Lines are numbered from 1, blank ones too.
pub type Refusal = bad(line_number: Int) | repeated(line_number: Int, hour: Hour)

pub type Reading = accepted(Day) | refused(Refusal)

// Whether a row's first cell is an hour, that hour's counts are the numbers in its next two cells,
// and it has nothing more.
spec fn is_row_of(day: Day, cells: [Str]) -> Bool {
  if cells.size < 3 { return false }
  hour = read_hour(cells[0].trim()) else return false
  count = day.counts[hour] else return false
  hundredths_in(cells[1]) == count.a * 100
    and hundredths_in(cells[2]) == count.b * 100
    and every cell in cells[3..] { cell.is_blank() }
}

pub fn read_day(text: Str) -> Reading {
  // No line is dropped, and no count is made up.
  claim if result is :accepted(found) {
    every line in text.lines() {
      line.is_blank() or (read_line(line) is some(it) and found.counts[it.hour] == it.count)
    }
  }

  claim if result is :accepted(found) {
    every hour: Hour {
      if found.counts[hour] is some(count) {
        any line in text.lines() { read_line(line) == Slot { hour, count } }
      }
    }
  }

  // A line that has a tab gives each end the count in its own cell.
  claim if result is :accepted(found) {
    every line in text.lines() {
      if line.has('\t') and not line.is_blank() { is_row_of(found, line.split('\t').list()) }
    }
  }

  var found = Day {}
  for index, line in text.lines() {
    if line.is_blank() { continue }
    given = read_line(line) else return :refused(:bad(index + 1))
    if found.counts[given.hour] is not none { return :refused(:repeated(index + 1, given.hour)) }
    found.counts[given.hour] = given.count
  }

  :accepted(found)
}

fn read_line(line: Str) -> Slot? {
  [hour, a, b] = cells_of(line) else return none
  count = Count { a: try read_volume(a), b: try read_volume(b) }
  Slot { hour: try read_hour(hour.trim()), count }
}

// A spreadsheet's row has a tab between its cells, and may go on with blank ones. A line with no
// tab can't show an empty cell, so its words are taken for its cells.
fn cells_of(line: Str) -> List<Str> {
  if not line.has('\t') { return line.words().list() }

  var cells = line.split('\t').list()
  if cells.size > 3 and cells[3..].all(cell => cell.is_blank()) { cells.truncate(3) }
  cells
}

fn read_hour(word: Str) -> Hour? {
  digits = word.strip_suffix(":00") else word
  if digits.size > 2 { return none }
  Hour.of(try digits.parse_digits(10))
}

pub fn written(day: Day) -> Text {
  var lines = List<Text>()
  for hour in 0..24 {
    count = day.counts[hour] else continue
    lines.push("{time_of_day(hour)}\t{count.a.with_commas()}\t{count.b.with_commas()}")
  }

  lines.join("\n")
}

pub fn Refusal.advice(self) -> Text {
  match self {
    :bad(line_number) =>
      "Line {line_number} needs an hour from 0 to 23, and two counts of 0 to 3,000 whole vehicles."
    :repeated(line_number, hour) => "Line {line_number} repeats {time_of_day(hour)}."
  }
}
