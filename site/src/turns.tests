test "each end gets just long enough to empty its queue" {
  // A cycle of 129 s brings 15.05 and 10.75 vehicles. At 2.509 s each, after 3 s to start, they
  // need 40.8 s and 29.97 s.
  expect shortest(Job {}) == Turns { a: 41, b: 30 }
}

test "an empty road gets the shortest turns" {
  expect shortest(Job { volume_a: 0, volume_b: 0 }) == Turns { a: 10, b: 10 }
}

test "a turn may be exactly the longest that's allowed" {
  // A cycle of 172 s brings 28.67 and 14.33 vehicles, which need 74.9 s and 38.96 s.
  job = Job { volume_a: 600 }
  expect shortest(job) == Turns { a: 75, b: 39 }
  expect shortest(Job { ..job, longest_turn: 75 }) == Turns { a: 75, b: 39 }
  expect shortest(Job { ..job, longest_turn: 74 }) is none
}

test "stretched turns are in proportion to the traffic" {
  expect stretched(Job { volume_a: 900, volume_b: 600 }) == Turns { a: 180, b: 3 + 118 }
  expect stretched(Job { volume_a: 0, volume_b: 2000 }) == Turns { a: 10, b: 180 }
  expect stretched(Job { volume_a: 900, volume_b: 900 }) == Turns { a: 180, b: 180 }
}

const rounded = Job { rounding: 5 }

test "rounded turns keep up with the rounded cycle" {
  expect shortest(rounded) == Turns { a: 45, b: 35 }

  // Raising 54 s and 34 s to 55 s and 35 s wouldn't do, as more arrives in the longer cycle.
  expect shortest(Job { volume_a: 500 }) == Turns { a: 54, b: 34 }
  expect shortest(Job { ..rounded, volume_a: 500 }) == Turns { a: 60, b: 40 }
}

test "rounded turns lie between the shortest and the longest" {
  expect shortest(Job { ..rounded, volume_a: 30, volume_b: 25, shortest_turn: 12 })
    == Turns { a: 15, b: 15 }
  expect shortest(Job { ..rounded, shortest_turn: 56, longest_turn: 64 }) == Turns { a: 60, b: 60 }

  // This needs 80 s and 55 s.
  busy = Job { ..rounded, volume_a: 560, volume_b: 380 }
  expect shortest(Job { ..busy, longest_turn: 80 }) == Turns { a: 80, b: 55 }
  expect shortest(Job { ..busy, longest_turn: 79 }) is none
}

test "a rounded share is of the longest rounded turn, and is then raised" {
  // It's 3 + 79.9 s of 120 s. Of 124 s it would be 85.6 s, and so 90 s.
  expect stretched(Job { ..rounded, volume_a: 820, volume_b: 560, longest_turn: 124 })
    == Turns { a: 120, b: 85 }
  expect stretched(Job { ..rounded, volume_a: 0, volume_b: 2000, shortest_turn: 11 })
    == Turns { a: 15, b: 180 }
}
