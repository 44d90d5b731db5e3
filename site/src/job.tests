test "the lane has emptied once a truck's tail is out" {
  // 875 ft at 36.67 ft/s takes 23.9 s.
  expect Job {}.crossing() == 24
  expect Job {}.clearance() == 29
}

test "a crossing is rounded up, unless it's exact" {
  // 30 mph is 44 ft/s, so 880 ft takes just 20 s.
  expect Job { length: 805 * foot, speed: 30 * mile }.crossing() == 20
  expect Job { length: 805 * foot + 1, speed: 30 * mile }.crossing() == 21
}

test "a rounded STOP is never shorter than the crossing and the margin" {
  // The crossing takes 24 s.
  stops = [0, 1, 2, 3, 4, 5, 6, 7].map(margin => Job { margin, rounding: 5 }.clearance())
  expect stops == [25, 25, 30, 30, 30, 30, 30, 35]

  // This one takes 27 s, so after 25 s a truck would still be in the lane.
  expect Job { length: 900 * foot, margin: 0, rounding: 5 }.clearance() == 30
}

test "trucks lengthen a queue" {
  expect Job { truck_percent: 0 }.spacing() == 25 * foot
  expect Job { truck_percent: 10 }.spacing() == 30 * foot
  expect Job { truck_percent: 100 }.spacing() == 75 * foot
}

test "one vehicle of a queue is a truck, if there are any" {
  lengths = [0, 1, 100].map(truck_percent => {
    [0, 1, 3].map(vehicles => Job { truck_percent }.queue_length(vehicles) / foot)
  })

  expect lengths == [[0, 25, 75], [0, 75, 126], [0, 75, 225]]
}

test "a vehicle fits only if all of its space does" {
  distances = [75 * foot - 1, 75 * foot, 105 * foot - 1, 105 * foot]
  expect distances.map(distance => Job {}.vehicles_within(distance)) == [0, 1, 1, 2]
}

test "trucks and low speeds slow a queue down" {
  expect Job { truck_percent: 0 }.headway_ms() == 1600 + 682
  expect Job { truck_percent: 10 }.headway_ms() == 1690 + 819
  expect Job { truck_percent: 100 }.headway_ms() == 2500 + 2046
  expect Job { truck_percent: 0, speed: 5 * mile }.headway_ms() == 1600 + 3410
}
