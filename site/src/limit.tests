import ./job { foot, meter }

fn in_feet(limit: Limit) -> (Int, Obstacle)? {
  if limit is :up_to(length, reason) { (length / foot, reason) } else { none }
}

test "the junction that fills first sets the limit" {
  one = Job { junction_a: 1000 * foot }
  expect in_feet(longest_closure(one)) == some((1171, :junction(:a)))
  expect in_feet(longest_closure(Job { ..one, junction_b: 675 * foot }))
    == some((1025, :junction(:b)))
}

test "with no junction, capacity sets the limit" {
  expect in_feet(longest_closure(Job {})) == some((5131, :capacity))
}

test "sometimes no closure works, and sometimes any does" {
  expect longest_closure(Job { junction_b: 50 * foot }) == :nothing_fits(:junction(:b))
  expect longest_closure(Job { volume_a: 900, volume_b: 600 }) == :nothing_fits(:capacity)
  expect longest_closure(Job { volume_a: 20, volume_b: 20 }) == :anything_fits
}

test "the obstacle is the first that's met, though another waits beyond it" {
  expect in_feet(longest_closure(Job { junction_a: 3100 * foot })) == some((4838, :junction(:a)))
  expect in_feet(longest_closure(Job { junction_a: 3300 * foot })) == some((5131, :capacity))
}

test "a limit is rounded down, unless it's whole already" {
  // 1,100 ft at 25 mph takes just 30 s, and 1,025 ft is 312.42 m.
  near = Job { junction_b: 675 * foot }
  expect longest_whole_closure(near, :us) == :up_to(1025 * foot, :junction(:b))
  expect longest_whole_closure(near, :metric) == :up_to(312 * meter, :junction(:b))
}

test "a limit may fall between the last whole foot and the end of the range" {
  // In 1,000 s this covers a truck's space and 32,808.2 ft. The range ends at 32,808.4 ft.
  crawl = Job { speed: 36_082_080_000, volume_a: 111, volume_b: 0, margin: 7 }
  expect longest_whole_closure(crawl, :us) == :up_to(32_808 * foot, :capacity)
}

test "the length that's entered makes no difference" (job: Job, length: Length) {
  expect longest_closure(job) == longest_closure(Job { ..job, length })
}
