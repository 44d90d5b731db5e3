test "every curve stays on its chart" (current: Job) {
  longest = limit.longest_closure(current)
  if longest == :nothing_fits(:capacity) { return }
  chart = Chart(current, longest)
  expect current.length <= chart.width and longest.last_allowed() <= chart.capacity_limit
  expect chart.samples.all(
    it => it.length <= chart.width and max(it.reach_a, it.reach_b) <= chart.height
  )
}
