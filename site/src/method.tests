import test_tabs { css, open_tab }

with test_tabs

test "the working has this job's numbers" {
  tab = open_tab("/")
  expect tab.has_text(css("#method"), "875 ft in all. That’s rounded up to 24 s,")
  expect tab.has_text(css("#method"), "every 2.509 s:")
  expect tab.has_text(
    css("#method"),
    "one vehicle of each queue counts as a truck, and the others take the average space of 30 ft.",
  )
}

test "the note on the estimates says what they ask of the flaggers" {
  tab = open_tab("/")
  expect tab.has_text(
    css("#method .note"),
    "the waits and queues count on flaggers clearing each queue.",
  )
}

test "a printout has every figure that the plan rests on, and no controls" {
  tab = open_tab("/")
  expect not tab.is_visible(css("#entered")) and tab.is_visible("Print")
  tab.set_printing(true)
  expect tab.texts(css("#entered dd")).join("; ")
    == "800 ft; 25 mph; 10 %; 420 veh/h; 300 veh/h; "
      + "1,000 ft; None; 5 s; 3 s; 10 s; 180 s; 1.6 s; 2.5 s; 50 %; None; None; None; Off"
  expect ["Print", "Pause", "Use this length"].all(control => not tab.is_visible(control))
}
