import ./day { Slot }

fn stages_for(counts: [(Volume, Volume)]) -> List<Stage> {
  slots = List.filled_by(counts.size, hour => {
    Slot { hour, count: Count { a: counts[hour].0, b: counts[hour].1 } }
  })

  stages(Shift { job: Job {}, slots })
}

test "a sum of 3,000 is planned, and one more isn't, at either end" {
  // 3,000 and 100 leave 1,976 and 60.
  expect stages_for([(3000, 100), (1024, 0)]).size == 2
  expect stages_for([(3000, 100), (1025, 0), (0, 0)]).size == 1
  expect stages_for([(100, 3000), (0, 1024)]).size == 2
  expect stages_for([(100, 3000), (0, 1025), (0, 0)]).size == 1
}

test "a queue at one end alone is carried, until an hour clears it" {
  // A's longest turn passes 1,024 an hour while B has its shortest.
  found = stages_for([(2200, 20), (0, 20), (0, 20), (0, 20)])
  expect found.map(stage => stage.carried.a) == [0, 1176, 152, 0]
  expect found.all(stage => stage.carried.b == 0)
}
