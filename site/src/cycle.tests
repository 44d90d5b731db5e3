test "the phases follow each other round the cycle" {
  cycle = Cycle(Job {})
  expect cycle.seconds == 129
  expect cycle.spans() == [
    Span { phase: :flowing(:a), start: 0, seconds: 41 },
    Span { phase: :clearing(:a), start: 41, seconds: 29 },
    Span { phase: :flowing(:b), start: 70, seconds: 30 },
    Span { phase: :clearing(:b), start: 100, seconds: 29 },
  ]
}

test "a phase has its first millisecond, and not the next one's" {
  cycle = Cycle(Job {})
  expect cycle.span_at(40_999).phase == :flowing(:a)
  expect cycle.span_at(41_000).phase == :clearing(:a)
  expect cycle.span_at(69_999).phase == :clearing(:a)
  expect cycle.span_at(70_000).phase == :flowing(:b)
  expect cycle.span_at(129_000).phase == :flowing(:a)
  expect cycle.span_at(-1).phase == :clearing(:b)
}

test "too much traffic never shortens the time to clear" {
  cycle = Cycle(Job { volume_a: 900, volume_b: 600 })
  expect not cycle.keeps_up()
  expect cycle.spans().map(span => span.seconds) == [180, 29, 121, 29]
}
