// The example job works with the first of these, and is over capacity with the second.
const light = Count { a: 100, b: 100 }
const heavy = Count { a: 900, b: 900 }

// A letter for each hour from midnight: "w" works, "x" doesn't, and "." has no count.
fn windows_in(hours: Str) -> List<(Int, Int)> {
  var day = Day {}
  for hour in 0..24 {
    if hours[hour] != '.' {
      day.counts[hour] = if hours[hour] == 'w' { light } else { heavy }
    }
  }

  day.windows(Job {}).map(window => (window.start, window.hours))
}

test windows_in {
  "........................" => []
  "xxxxxxxxxxxxxxxxxxxxxxxx" => []
  "wwwwwwwwwwwwwwwwwwwwwwww" => [(0, 24)]
  "wwwwwwwwxwwwwwwwwwwwwwww" => [(9, 23)]
  ".wwwwwwwwwwwwwwwwwwwwwww" => [(1, 23)]
  "wwwwwwwwwwwwwwwwwwwwwww." => [(0, 23)]
  "w......................w" => [(23, 2)]
  "w.ww.wwx..www.........ww" => [(10, 3), (22, 3), (2, 2), (5, 2)]
}

test "each hour that works is in just one window" (is_working: [Bool; 24]) {
  found = runs(is_working)
  for hour in 0..24 {
    covering = found.count(run => (hour - run.start + 24) % 24 < run.hours)
    expect covering == if is_working[hour] { 1 } else { 0 }
  }
}
