import ./job { foot }

test "a queue may end just at its junction" {
  expect obstacle(Cycle(Job { junction_a: 1575 * foot / 2 })) is none
  expect obstacle(Cycle(Job { junction_a: 1575 * foot / 2 - 1 })) == :junction(:a)
}

test "a junction is named before a wait, and A before B" {
  strict = Job { wait_limit: 1 }
  expect obstacle(Cycle(Job { ..strict, volume_a: 2000 })) == :capacity
  expect obstacle(Cycle(Job { ..strict, junction_b: 400 * foot })) == :junction(:b)
  expect obstacle(Cycle(strict)) == :wait(:a)
  expect obstacle(Cycle(Job { ..strict, volume_a: 0 })) == :wait(:b)
  expect obstacle(Cycle(Job { ..strict, volume_a: 0, volume_b: 0 })) is none
}
