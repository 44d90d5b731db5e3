import ./job { Length, Percent, Speed, foot }

fn Trip.wait_ms(self) -> Int { @entered_ms - @due_ms }

test "the first vehicles wait in line, and then go a headway apart" {
  // End A is first held at -88 s, and a vehicle is due every 8.571 s.
  [first, second, ..] = follow(Cycle(Job {}), :a, 0) else panic("ten are due")
  expect first.stops == [Stop { behind_flagger: 0, from_ms: -79_429, until_ms: 3000 }]
  expect second.stops == [Stop { behind_flagger: 30 * foot, from_ms: -71_676, until_ms: 4691 }]
  expect (first.entered_ms, second.entered_ms) == (3000, 5509)
}

test "trucks make up their share" (truck_percent: Percent) {
  job = Job { truck_percent }
  expect follow(Cycle(job), :a, hour_ms / 4)[..100].count(trip => trip.is_truck(job))
    == truck_percent
}

test "no vehicle waits longer, or stops further back, than the page says" (job: Job, end: End) {
  cycle = Cycle(job)
  :steady(queue) = queues.outlook(cycle, end) else return
  for trip in follow(cycle, end, 6 * cycle.seconds * 1000) {
    expect 0 <= trip.wait_ms() <= queue.longest_wait * 1000
    expect trip.stops.size <= 1
    expect trip.stops.all(stop => stop.behind_flagger + job.spacing() <= queue.reach)
  }
}

type Moderate = Int where 100 <= it <= 500

test "the formulas agree with the vehicles' own waits" (
  volume_a: Moderate,
  volume_b: Moderate,
  end: End,
) {
  cycle = Cycle(Job { volume_a, volume_b })
  :steady(queue) = queues.outlook(cycle, end) else panic("moderate traffic is served")
  trips = follow(cycle, end, first_held_ms(cycle, end) + 30 * cycle.seconds * 1000)

  // The formulas treat traffic as a fluid, so they can be out by a part of one vehicle.
  between_ms = hour_ms / cycle.job.volume(end)
  average_ms = trips.sum(trip => trip.wait_ms()) / trips.size
  expect (average_ms - queue.average_wait * 1000).abs() <= between_ms / 2 + 500
  stopped = trips.count(trip => not trip.stops.is_empty())
  expect 30 * (queue.vehicles - 2) < stopped <= 30 * queue.vehicles
}

test "over capacity, vehicles pile up at the rate that the page says" {
  // Ten cycles of 359 s are all but an hour.
  (cycle, end) = (Cycle(Job { volume_a: 900, volume_b: 600 }), each(End.a, End.b))
  :overloaded(growth) = queues.outlook(cycle, end) else panic("this is too much traffic")
  until_ms = first_held_ms(cycle, end) + 10 * cycle.seconds * 1000
  waiting = follow(cycle, end, until_ms).count(trip => trip.entered_ms > until_ms)
  expect (waiting - growth.vehicles_an_hour).abs() <= 2
}

test "a vehicle stops in the junction when the page says" {
  junction = each(300, 1000, 4000, 6000, 12_000) * foot
  cycle = Cycle(Job { volume_a: 900, volume_b: 600, junction_a: Length.of(junction) })
  :overloaded(growth) = queues.outlook(cycle, :a) else panic("this is too much traffic")
  stops = follow(cycle, :a, hour_ms).flat_map(trip => trip.stops)
  blocking = stops.filter(stop => stop.behind_flagger + cycle.job.spacing() > junction)
  first_ms = blocking.map(stop => stop.from_ms).min() else panic("it's reached within the hour")

  // The page may be early by the 4 s between one vehicle and the next.
  said = growth.seconds_to_junction else panic("a growing queue gets there")
  expect said <= (first_ms - first_held_ms(cycle, :a)) / 1000 <= said + 4
}
