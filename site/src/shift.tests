import ./day { Count }
import ./job { foot }

fn hours_of(start: Hour, end: Hour) -> Int? {
  period(Job { shift_start: start, shift_end: end })?.hours
}

test hours_of {
  10, 14 => 4
  22, 2  => 4
  23, 0  => 1
  0, 23  => 23
  1, 0   => 23
  0, 0   => 24
  7, 7   => 24
}

test "of the hours that share the least length, the first to be worked sets it" {
  (light, busy) = (Count { a: 90, b: 110 }, Count { a: 420, b: 300 })
  slots: List<Slot> = [
    Slot { hour: 22, count: light },
    Slot { hour: 23, count: busy },
    Slot { hour: 0, count: busy },
  ]
  expect Shift { job: Job { junction_a: 1000 * foot }, slots }.longest_closure(:us)
    == Longest { limit: :up_to(1171 * foot, :junction(:a)), set_by: 23 }
}
