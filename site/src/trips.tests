import ./job { Length, Percent, foot, mile, truck_space }
import ./turns { Turns }

fn Trip.wait_ms(self) -> Int { @entered_ms - @due_ms }

// The vehicles that are followed all have the average space. If there are trucks, the first of each
// queue is taken to be one, so those behind it stand this much further back, and stop sooner.
fn truck_extra(job: Job) -> Int {
  if job.truck_percent > 0 { truck_space - job.spacing() } else { 0 }
}

fn Stop.tail(self, job: Job) -> Int { @behind_flagger + job.spacing() + truck_extra(job) }

fn Stop.earliest_ms(self, job: Job) -> Int {
  if @behind_flagger == 0 { @from_ms } else { @from_ms - travel_ms(job, truck_extra(job)) }
}

test "the first vehicles wait in line, and then go a headway apart" {
  // End A is first held at -88 s, and a vehicle is due every 8.571 s.
  [first, second, ..] = follow(Cycle(Job {}), :a, 0) else panic("ten are due")
  expect first.stops == [Stop { behind_flagger: 0, from_ms: -79_429, until_ms: 3000 }]
  expect second.stops == [Stop { behind_flagger: 30 * foot, from_ms: -71_676, until_ms: 4691 }]
  expect (first.entered_ms, second.entered_ms) == (3000, 5509)
}

expect travel_ms(Job {}, 2501 * mile) == 100 * hour_ms + 144_000

test "trucks make up their share" (truck_percent: Percent) {
  job = Job { truck_percent }
  expect follow(Cycle(job), :a, hour_ms / 4)[..100].count(trip => trip.is_truck(job))
    == truck_percent
}

test "no vehicle waits longer, or stops further back, than the page says" (job: Job, end: End) {
  cycle = Cycle(job)
  :steady(queue) = queues.outlook(cycle, end) else return
  for trip in follow(cycle, end, 6 * cycle.seconds * 1000) {
    expect 0 <= trip.wait_ms() <= queue.longest_wait * 1000
    expect trip.stops.size <= 1
    expect trip.stops.all(stop => stop.tail(job) <= queue.reach)
  }
}

type Moderate = Int where 100 <= it <= 500

test "the formulas agree with the vehicles' own waits" (
  volume_a: Moderate,
  volume_b: Moderate,
  end: End,
) {
  cycle = Cycle(Job { volume_a, volume_b })
  :steady(queue) = queues.outlook(cycle, end) else panic("moderate traffic is served")
  trips = follow(cycle, end, first_held_ms(cycle, end) + 30 * cycle.seconds * 1000)

  // The formulas treat traffic as a fluid, so they can be out by a part of one vehicle.
  between_ms = hour_ms / cycle.job.volume(end)
  average_ms = trips.sum(trip => trip.wait_ms()) / trips.size
  expect (average_ms - queue.average_wait * 1000).abs() <= between_ms / 2 + 500
  stopped = trips.count(trip => not trip.stops.is_empty())
  expect 30 * (queue.vehicles - 2) < stopped <= 30 * queue.vehicles
}

// The same job, with the traffic that would fill `percent` of the given turns. Generated traffic is
// mostly trifling or hopeless, and this brings it near to capacity.
fn loaded(job: Job, wanted: Turns, percent: Int) -> Job {
  a = job.round_up(wanted.a).clamp(job.rounded_shortest_turn(), job.rounded_longest_turn())
  b = job.round_up(wanted.b).clamp(job.rounded_shortest_turn(), job.rounded_longest_turn())
  each_takes = job.headway_ms() * (a + b + 2 * job.clearance()) * 100
  Job {
    ..job,
    volume_a: min((a - job.start_up) * hour_ms * percent / each_takes, 3000),
    volume_b: min((b - job.start_up) * hour_ms * percent / each_takes, 3000),
  }
}

test "the waits and queue agree with the vehicles' own, at any closure that keeps up" (
  job: Job,
  wanted: Turns,
  spare: Percent,
  end: End,
) {
  cycle = Cycle(loaded(job, wanted, 100 - spare))
  :steady(queue) = queues.outlook(cycle, end) else panic("some turns pass this traffic")
  volume = cycle.job.volume(end)
  if volume == 0 { return }

  // Thin traffic is followed for longer, so that there are always 100 vehicles.
  cycles = max((100 * 3600).ceil_div(volume * cycle.seconds), 10)
  trips = follow(cycle, end, first_held_ms(cycle, end) + cycles * cycle.seconds * 1000)
  (between_ms, headway_ms) = (hour_ms.ceil_div(volume), job.headway_ms())
  longest_ms = queue.longest_wait * 1000

  // Whole vehicles only sample the fluid's waits. A cycle's total can be out by half the longest
  // wait where the queue starts, and by an eighth of the time between vehicles where it ends. Each
  // can also save up to a headway, having no part of a vehicle ahead. The page rounds to a second.
  error_ms = queue.average_wait * 1000 - trips.sum(trip => trip.wait_ms()) / trips.size
  sampling_ms = (longest_ms / 2 + between_ms / 8) * between_ms / (cycle.seconds * 1000) + 500
  expect -sampling_ms <= error_ms <= sampling_ms + headway_ms

  expect trips.all(trip => trip.wait_ms() <= longest_ms)
  expect trips.any(trip => trip.wait_ms() >= longest_ms - between_ms)

  // Only those whose wait would be under a headway may get through without stopping.
  stops = trips.flat_map(trip => trip.stops)
  must_stop = (queue.vehicles - 1) * (longest_ms - headway_ms) / longest_ms - 1
  expect cycles * must_stop <= stops.size <= cycles * queue.vehicles
  expect stops.all(stop => stop.tail(job) <= queue.reach)
}

test "over capacity, vehicles pile up at the rate that the page says" {
  // Ten cycles of 359 s are all but an hour.
  (cycle, end) = (Cycle(Job { volume_a: 900, volume_b: 600 }), each(End.a, End.b))
  :overloaded(growth) = queues.outlook(cycle, end) else panic("this is too much traffic")
  until_ms = first_held_ms(cycle, end) + 10 * cycle.seconds * 1000
  waiting = follow(cycle, end, until_ms).count(trip => trip.entered_ms > until_ms)
  expect (waiting - growth.vehicles_an_hour).abs() <= 2
}

test "over capacity, the back of the queue moves as far in an hour as the page says" {
  cycle = Cycle(Job { volume_a: 900, volume_b: 600 })
  :overloaded(growth) = queues.outlook(cycle, :a) else panic("this is too much traffic")
  stops = follow(cycle, :a, 4 * hour_ms).filter_map(trip => trip.stops.first())
  reaches = [1, 2, 3].filter_map(hours => {
    stops.filter(stop => stop.from_ms <= hours * hour_ms).map(stop => stop.behind_flagger).max()
  })

  // That's some 12,600 ft an hour. It moves in fits and starts, so no one hour is quite the
  // average.
  expect reaches == [14_370 * foot, 26_940 * foot, 39_570 * foot]
  expect growth.length_an_hour is some(length) and length / (100 * foot) == 125
}

test "a vehicle stops in the junction when the page says" {
  junction = each(300, 1000, 4000, 6000, 12_000) * foot
  cycle =
    Cycle(Job { volume_a: 900, volume_b: 600, junction_a: Length.of(junction), surge_percent: 0 })
  :overloaded(growth) = queues.outlook(cycle, :a) else panic("this is too much traffic")
  stops = follow(cycle, :a, hour_ms).flat_map(trip => trip.stops)
  blocking = stops.filter(stop => stop.tail(cycle.job) > junction)
  first_ms = blocking.map(stop => stop.earliest_ms(cycle.job)).min()
    else panic("it's reached within the hour")

  // The page may be early by the 4 s between one vehicle and the next.
  said = growth.seconds_to_junction else panic("a growing queue gets there")
  expect said <= (first_ms - first_held_ms(cycle, :a)) / 1000 <= said + 4
}

// How long after an end is first held a vehicle stops with its tail further back than `distance`.
fn first_stop_ms(cycle: Cycle, end: End, trips: [Trip], distance: Int) -> Int? {
  stops = trips.filter_map(trip => trip.stops.first())
  beyond = stops.filter(stop => stop.tail(cycle.job) > distance)
  (try beyond.map(stop => stop.earliest_ms(cycle.job)).min()) - first_held_ms(cycle, end)
}

// A slow queue can take months to reach a far junction, so it's only followed for this many cycles.
const most_cycles = 20

fn expect_timely_warning(cycle: Cycle, end: End) {
  :overloaded(growth) = queues.outlook(cycle, end) else panic("this is too much traffic")
  junction = cycle.job.junction(end) else panic("there's a junction")
  watched_ms = most_cycles * cycle.seconds * 1000
  until_ms = first_held_ms(cycle, end) + watched_ms + travel_ms(cycle.job, junction)
  trips = follow(cycle, end, until_ms)

  // No queue comes within a surge of the junction unannounced, or sooner than the page says.
  clear = junction * 100 / (100 + cycle.job.surge_percent)
  if first_stop_ms(cycle, end, trips, clear) is some(blocked_ms) {
    expect growth.seconds_to_junction is some(said) and said * 1000 <= max(blocked_ms, 0)
  }

  // Nor is it a false alarm. The whole vehicles can be one ahead of the fluid in leaving, and one
  // behind in coming, which also spares those who would have joined while that one moved off.
  said = growth.seconds_to_junction else return
  spare_ms = hour_ms - turns.load_ms(cycle.job, end)
  shortfall = if spare_ms > 0 { 1 + hour_ms.ceil_div(spare_ms) } else { 0 }
  near = clear - shortfall * cycle.job.spacing()
  if said * 1000 >= watched_ms or near < 0 { return }
  next_ms = (said + 1) * 1000 + hour_ms.ceil_div(cycle.job.volume(end))
  expect first_stop_ms(cycle, end, trips, near) is some(near_ms)
    and near_ms <= next_ms + travel_ms(cycle.job, (shortfall + 1) * cycle.job.spacing())
}

type Turn = Int where 10 <= it <= 900

// The same job with too much traffic at `busy`, and any amount up to that at the other end.
fn overloaded(job: Job, busy: End, other_turn: Turn, excess: Percent) -> Job {
  full = loaded(
    job,
    if busy == :a { Turns { a: 900, b: other_turn } } else { Turns { a: other_turn, b: 900 } },
    100 + excess,
  )
  Job { ..full, volume_a: min(full.volume_a + 1, 3000), volume_b: min(full.volume_b + 1, 3000) }
}

test "at any closure over capacity, either junction is reached when the page says" (
  job: Job,
  junctions: (Length, Length),
  busy: End,
  other_turn: Turn,
  excess: Percent,
) {
  set_time_limit(120s)
  placed = Job { ..job, junction_a: junctions.0, junction_b: junctions.1 }
  cycle = Cycle(overloaded(placed, busy, other_turn, excess))

  // Some closures can pass the most traffic that can be entered.
  if cycle.keeps_up() { return }
  for end in End.all { expect_timely_warning(cycle, end) }
}

test "an end that keeps up is still warned if each of its queues reaches the junction" {
  // End B is held for 241 s, in which 2.7 vehicles come. Just one fits, and it's due after 90 s.
  // It gets to the back of the queue 2 s sooner.
  cycle = Cycle(Job { volume_a: 1500, volume_b: 40, junction_b: 113 * foot })
  expect queues.outlook(cycle, :b) == :overloaded(queues.Growth {
    vehicles_an_hour: 0,
    length_an_hour: 0,
    seconds_to_junction: 88,
  })

  expect_timely_warning(cycle, :b)
}

test "at any closure over capacity, vehicles pile up as the page says" (
  job: Job,
  busy: End,
  other_turn: Turn,
  excess: Percent,
  end: End,
) {
  cycle = Cycle(overloaded(job, busy, other_turn, excess))
  :overloaded(growth) = queues.outlook(cycle, end) else return
  seconds = most_cycles * cycle.seconds
  until_ms = first_held_ms(cycle, end) + seconds * 1000
  waiting = follow(cycle, end, until_ms).count(trip => trip.entered_ms > until_ms)

  // The rate is rounded up to a whole vehicle an hour. A count can be two short, or one over.
  expect (waiting - 1) * 3600 <= growth.vehicles_an_hour * seconds
  expect (growth.vehicles_an_hour - 1) * seconds < (waiting + 2) * 3600
}

// How far from the flagger a driver meets the back of a queue that has lengthened at an even rate.
fn meeting_place(job: Job, length_an_hour: Int, due_after_ms: Int) -> F64 {
  (back, driver) = (F64(length_an_hour), F64(job.speed))
  driver * F64(due_after_ms) / F64(hour_ms) * back / (back + driver)
}

test "at any closure over capacity, drivers meet the queue where its growth says" (
  job: Job,
  busy: End,
  other_turn: Turn,
  excess: Percent?,
  end: End,
) {
  set_time_limit(120s)

  // The generated traffic itself is tried too, since it can be far beyond capacity.
  cycle = Cycle(excess.map(percent => overloaded(job, busy, other_turn, percent)) else job)
  :overloaded(growth) = queues.outlook(cycle, end) else return
  start_ms = first_held_ms(cycle, end)

  // The back of a queue runs ahead of its average by up to one turn's vehicles, and then drops
  // back. Whole vehicles can leave it short by one that has started to go, and by one that has yet
  // to come, with the gap that it would have. The rate is rounded up to a whole vehicle an hour.
  space = F64(job.spacing())
  swing = F64(moving_seconds(cycle, end) * 1000) / F64(job.headway_ms()) * space
  held_share = 1.0 - F64(moving_seconds(cycle, end)) / F64(cycle.seconds)
  shortfall = space + space / held_share
  least_share = 1.0 - 1.0 / F64(max(growth.vehicles_an_hour, 1))
  for trip in follow(cycle, end, start_ms + most_cycles * cycle.seconds * 1000) {
    stop = trip.stops.first() else continue
    expected = meeting_place(job, growth.length_an_hour else job.speed, trip.due_ms - start_ms)
    expect F64(stop.behind_flagger) >= expected * least_share - shortfall

    // With no rate, the page only says that it's over the traffic's speed.
    if growth.length_an_hour is none { continue }
    expect F64(stop.behind_flagger) <= expected + swing + space
  }
}
