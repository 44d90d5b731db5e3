import ./job { foot, mile }

fn in_feet(limit: Limit) -> (Int, Obstacle)? {
  if limit is :up_to(length, reason) { (length / foot, reason) } else { none }
}

test "the junction that fills first sets the limit" {
  one = Job { junction_a: 1000 * foot }
  expect in_feet(longest_closure(one)) == some((1318, :junction(:a)))
  expect in_feet(longest_closure(Job { ..one, junction_b: 600 * foot }))
    == some((1025, :junction(:b)))
}

test "with no junction, capacity sets the limit" {
  expect in_feet(longest_closure(Job {})) == some((5131, :capacity))
}

test "a queue may end just at its junction" {
  expect obstacle(Cycle(Job { junction_a: 720 * foot })) is none
  expect obstacle(Cycle(Job { junction_a: 720 * foot - 1 })) == :junction(:a)
}

test "sometimes no closure works, and sometimes any does" {
  expect longest_closure(Job { junction_b: 50 * foot }) == :nothing_fits(:junction(:b))
  expect longest_closure(Job { volume_a: 900, volume_b: 600 }) == :nothing_fits(:capacity)
  expect longest_closure(Job { volume_a: 20, volume_b: 20 }) == :anything_fits
}

test "the length that's entered makes no difference" (job: Job, length: Length) {
  expect longest_closure(job) == longest_closure(Job { ..job, length })
}
