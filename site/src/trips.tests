import ./job { Length, Percent, Speed, foot }
import ./turns { Turns }

fn Trip.wait_ms(self) -> Int { @entered_ms - @due_ms }

test "the first vehicles wait in line, and then go a headway apart" {
  // End A is first held at -88 s, and a vehicle is due every 8.571 s.
  [first, second, ..] = follow(Cycle(Job {}), :a, 0) else panic("ten are due")
  expect first.stops == [Stop { behind_flagger: 0, from_ms: -79_429, until_ms: 3000 }]
  expect second.stops == [Stop { behind_flagger: 30 * foot, from_ms: -71_676, until_ms: 4691 }]
  expect (first.entered_ms, second.entered_ms) == (3000, 5509)
}

test "trucks make up their share" (truck_percent: Percent) {
  job = Job { truck_percent }
  expect follow(Cycle(job), :a, hour_ms / 4)[..100].count(trip => trip.is_truck(job))
    == truck_percent
}

test "no vehicle waits longer, or stops further back, than the page says" (job: Job, end: End) {
  cycle = Cycle(job)
  :steady(queue) = queues.outlook(cycle, end) else return
  for trip in follow(cycle, end, 6 * cycle.seconds * 1000) {
    expect 0 <= trip.wait_ms() <= queue.longest_wait * 1000
    expect trip.stops.size <= 1
    expect trip.stops.all(stop => stop.behind_flagger + job.spacing() <= queue.reach)
  }
}

type Moderate = Int where 100 <= it <= 500

test "the formulas agree with the vehicles' own waits" (
  volume_a: Moderate,
  volume_b: Moderate,
  end: End,
) {
  cycle = Cycle(Job { volume_a, volume_b })
  :steady(queue) = queues.outlook(cycle, end) else panic("moderate traffic is served")
  trips = follow(cycle, end, first_held_ms(cycle, end) + 30 * cycle.seconds * 1000)

  // The formulas treat traffic as a fluid, so they can be out by a part of one vehicle.
  between_ms = hour_ms / cycle.job.volume(end)
  average_ms = trips.sum(trip => trip.wait_ms()) / trips.size
  expect (average_ms - queue.average_wait * 1000).abs() <= between_ms / 2 + 500
  stopped = trips.count(trip => not trip.stops.is_empty())
  expect 30 * (queue.vehicles - 2) < stopped <= 30 * queue.vehicles
}

// The same job, with the traffic that would fill `percent` of the given turns. Generated traffic is
// mostly trifling or hopeless, and this brings it near to capacity.
fn loaded(job: Job, wanted: Turns, percent: Int) -> Job {
  a = wanted.a.clamp(job.shortest_turn, job.longest_turn)
  b = wanted.b.clamp(job.shortest_turn, job.longest_turn)
  each_takes = job.headway_ms() * (a + b + 2 * job.clearance()) * 100
  Job {
    ..job,
    volume_a: min((a - job.start_up) * hour_ms * percent / each_takes, 3000),
    volume_b: min((b - job.start_up) * hour_ms * percent / each_takes, 3000),
  }
}

test "the waits and queue agree with the vehicles' own, at any closure that keeps up" (
  job: Job,
  wanted: Turns,
  spare: Percent,
  end: End,
) {
  cycle = Cycle(loaded(job, wanted, 100 - spare))
  :steady(queue) = queues.outlook(cycle, end) else panic("some turns pass this traffic")
  volume = cycle.job.volume(end)
  if volume == 0 { return }

  // Thin traffic is followed for longer, so that there are always 100 vehicles.
  cycles = max((100 * 3600).ceil_div(volume * cycle.seconds), 10)
  trips = follow(cycle, end, first_held_ms(cycle, end) + cycles * cycle.seconds * 1000)
  (between_ms, headway_ms) = (hour_ms.ceil_div(volume), job.headway_ms())
  longest_ms = queue.longest_wait * 1000

  // Whole vehicles only sample the fluid's waits. A cycle's total can be out by half the longest
  // wait where the queue starts, and by an eighth of the time between vehicles where it ends. Each
  // can also save up to a headway, having no part of a vehicle ahead. The page rounds to a second.
  error_ms = queue.average_wait * 1000 - trips.sum(trip => trip.wait_ms()) / trips.size
  sampling_ms = (longest_ms / 2 + between_ms / 8) * between_ms / (cycle.seconds * 1000) + 500
  expect -sampling_ms <= error_ms <= sampling_ms + headway_ms

  expect trips.all(trip => trip.wait_ms() <= longest_ms)
  expect trips.any(trip => trip.wait_ms() >= longest_ms - between_ms)

  // Only those whose wait would be under a headway may get through without stopping.
  stops = trips.flat_map(trip => trip.stops)
  must_stop = (queue.vehicles - 1) * (longest_ms - headway_ms) / longest_ms - 1
  expect cycles * must_stop <= stops.size <= cycles * queue.vehicles
  expect stops.all(stop => stop.behind_flagger + job.spacing() <= queue.reach)
}

test "over capacity, vehicles pile up at the rate that the page says" {
  // Ten cycles of 359 s are all but an hour.
  (cycle, end) = (Cycle(Job { volume_a: 900, volume_b: 600 }), each(End.a, End.b))
  :overloaded(growth) = queues.outlook(cycle, end) else panic("this is too much traffic")
  until_ms = first_held_ms(cycle, end) + 10 * cycle.seconds * 1000
  waiting = follow(cycle, end, until_ms).count(trip => trip.entered_ms > until_ms)
  expect (waiting - growth.vehicles_an_hour).abs() <= 2
}

test "a vehicle stops in the junction when the page says" {
  junction = each(300, 1000, 4000, 6000, 12_000) * foot
  cycle = Cycle(Job { volume_a: 900, volume_b: 600, junction_a: Length.of(junction) })
  :overloaded(growth) = queues.outlook(cycle, :a) else panic("this is too much traffic")
  stops = follow(cycle, :a, hour_ms).flat_map(trip => trip.stops)
  blocking = stops.filter(stop => stop.behind_flagger + cycle.job.spacing() > junction)
  first_ms = blocking.map(stop => stop.from_ms).min() else panic("it's reached within the hour")

  // The page may be early by the 4 s between one vehicle and the next.
  said = growth.seconds_to_junction else panic("a growing queue gets there")
  expect said <= (first_ms - first_held_ms(cycle, :a)) / 1000 <= said + 4
}
