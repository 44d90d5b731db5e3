import ./job { foot }

// Only the exact text is read, so a change to Job's fields has to go on reading the old one.
test "a link that has already been sent still opens" {
  sent = `{"job":{"length":1524000000,"speed":40233600000,"truck_percent":10,"volume_a":420,`
    + `"volume_b":300,"junction_a":304800000,"margin":5,"start_up":3,"shortest_turn":10,`
    + `"longest_turn":180,"car_gap":16,"truck_gap":25,"surge_percent":50},"units":"us"}`
  expect Link.read(sent)
    == Link { job: Job { length: 5000 * foot, junction_a: 1000 * foot }, units: :us }
}

test "a link can round to 5 s, and to nothing else" {
  rounded = Link { job: Job { rounding: 5 }, units: :us }
  expect Link.read(rounded.text()) == rounded
  expect Link.read(rounded.text().replace(`"rounding":5`, `"rounding":` + each("0", "7"))) is none
}
