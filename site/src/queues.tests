import ./job { Job, foot }

test "waits and queues at a closure that keeps up" {
  cycle = Cycle(Job {})

  // End A is held for 91 s, in which 10.6 vehicles come. Its traffic needs 29.3% of the time, so
  // 10.6 / 0.707 = 15.01 have to stop, and the average wait is 91² / (2 × 129 × 0.707) = 45.4 s.
  // A truck takes 75 ft, and the other 15 take 30 ft each.
  expect outlook(cycle, :a) == :steady(Steady {
    average_wait: 45,
    longest_wait: 91,
    vehicles: 16,
    reach: 525 * foot,
    surge_reach: 1575 * foot / 2,
  })

  expect outlook(cycle, :b) == :steady(Steady {
    average_wait: 51,
    longest_wait: 102,
    vehicles: 11,
    reach: 375 * foot,
    surge_reach: 1125 * foot / 2,
  })
}

test "the surge allowance is a share of the whole queue" {
  reaches = [0, 25, 100].map(surge_percent => surge_reach(Cycle(Job { surge_percent }), :b))
  expect reaches == [375 * foot, 1875 * foot / 4, 750 * foot]
}

test "an end with no traffic has no queue" {
  expect stopped_vehicles(Cycle(Job { volume_b: 0 }), :b) == 0
}

test "over capacity, a queue grows by what its turns can't pass" {
  cycle = Cycle(Job { volume_a: 900, volume_b: 600 })

  // In each 359 s, end A moves for 177 s and end B for 118 s, at 2.509 s a vehicle.
  expect (capacity(cycle, :a), capacity(cycle, :b)) == (707, 471)
  :overloaded(found) = outlook(cycle, :a) else panic("this is too much traffic")
  expect found.vehicles_an_hour == 193 and found.seconds_to_junction is none

  // They take up 5,790 ft, in the 182 / 359 of the queue that's standing, so it gains 11,421 ft.
  // That's 311.5 s of driving, so it does that in 3,288.5 s.
  expect found.length_an_hour.map(length => length / foot) == 12_502
}

test "a quiet end gets no waiting time while the other is over capacity" {
  cycle = Cycle(Job { volume_a: 1500, volume_b: 10, junction_b: 300 * foot })
  expect outlook(cycle, :b)
    == :overloaded(Growth { vehicles_an_hour: 0, length_an_hour: 0, seconds_to_junction: none })
}

test "a near junction is reached by the very first queue" {
  // A truck and 30 more fit. The last is at the junction 27 s before it's due, at 124 s.
  job = Job { volume_a: 900, volume_b: 600, junction_a: 1000 * foot }
  expect seconds_to_junction(Cycle(Job { ..job, surge_percent: 0 }), :a) == 97

  // With room for a surge, 20 fit in 667 ft, and that's 80 − 18 s.
  expect seconds_to_junction(Cycle(job), :a) == 62
}

test "a far junction is reached once enough has been left behind" {
  // 198 vehicles fit. The first queue stops 122, and each later one 51.5 more, so the third
  // overflows. By then 142 have gone through, and the 340th passes the junction at 1360 − 163 s.
  job = Job { volume_a: 900, volume_b: 600, junction_a: 6000 * foot }
  expect seconds_to_junction(Cycle(Job { ..job, surge_percent: 0 }), :a) == 1197

  // With room for a surge, 131 fit in 4,000 ft, so the second overflows. The 202nd is there at
  // 808 − 109 s.
  expect seconds_to_junction(Cycle(job), :a) == 699
}

test "every job has an outlook that makes sense" (job: Job, end: End) {
  cycle = Cycle(job)
  match outlook(cycle, end) {
    :steady(found) => {
      expect 0 <= found.average_wait <= found.longest_wait < cycle.seconds
      expect found.vehicles * 3600 >= job.volume(end) * found.longest_wait
      expect found.reach <= found.surge_reach
    }
    :overloaded(found) => expect 0 <= found.vehicles_an_hour <= job.volume(end)
  }
}
