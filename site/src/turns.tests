test "each end gets just long enough to empty its queue" {
  // A cycle of 129 s brings 15.05 and 10.75 vehicles. At 2.509 s each, after 3 s to start, they
  // need 40.8 s and 29.97 s.
  expect shortest(Job {}) == Turns { a: 41, b: 30 }
}

test "an empty road gets the shortest turns" {
  expect shortest(Job { volume_a: 0, volume_b: 0 }) == Turns { a: 10, b: 10 }
}

test "a turn may be exactly the longest that's allowed" {
  // A cycle of 172 s brings 28.67 and 14.33 vehicles, which need 74.9 s and 38.96 s.
  job = Job { volume_a: 600 }
  expect shortest(job) == Turns { a: 75, b: 39 }
  expect shortest(Job { ..job, longest_turn: 75 }) == Turns { a: 75, b: 39 }
  expect shortest(Job { ..job, longest_turn: 74 }) is none
}

test "stretched turns are in proportion to the traffic" {
  expect stretched(Job { volume_a: 900, volume_b: 600 }) == Turns { a: 180, b: 3 + 118 }
  expect stretched(Job { volume_a: 0, volume_b: 2000 }) == Turns { a: 10, b: 180 }
  expect stretched(Job { volume_a: 900, volume_b: 900 }) == Turns { a: 180, b: 180 }
}
