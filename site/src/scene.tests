import ./job { Job, foot, kilometer, max_length }

test "the road never shows opposing vehicles in the lane together" (job: Job, moment: u8) {
  set_time_limit(120s)
  shown = Scene(Cycle(job))
  time_ms = shown.start_ms + shown.span_ms * Int(moment) / 256
  expect End.all.count(end => shown.vehicles(end, time_ms).any(it => 0.0 < it.along < 1.0)) <= 1
}

test "waiting vehicles are drawn behind their flagger, a space apart" {
  shown = Scene(Cycle(Job {}))
  space = percent(30 * foot, shown.width())
  for place, vehicle in shown.vehicles(:b, shown.start_ms + 72_000)[..9] {
    expect (vehicle.left - shown.across(:b, 0) - F64(place) * space).abs() < 0.001
  }

  at_a = shown.vehicles(:a, shown.start_ms)[0]
  expect (at_a.left + at_a.width - shown.across(:a, 0)).abs() < 0.001
}

test "traffic that's denser than a standing queue can still be drawn" {
  crawl = Job {
    length: 3740 * kilometer / 1000,
    speed: 5 * kilometer,
    truck_percent: 71,
    volume_a: 2117,
    car_gap: 5,
    truck_gap: 5,
  }

  expect Scene(Cycle(crawl)).a.extent < 12 * kilometer
}

test "the slowest and busiest job is still a small drawing" {
  worst = Job {
    length: max_length,
    speed: 5 * kilometer,
    truck_percent: 100,
    volume_a: 3000,
    volume_b: 3000,
    longest_turn: 60,
  }

  shown = Scene(Cycle(worst))
  expect shown.standing(:a).size + shown.lines(:a, :arriving).size < 400_000
  expect shown.vehicles(:a, shown.span_ms / 2).size <= 2 * most_followed
}
