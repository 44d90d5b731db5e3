import test_tabs { css, open_tab }
import ./samples { open_rounded, rounding_switch }

with test_tabs

test "the working has this job's numbers" {
  tab = open_tab("/")
  expect tab.has_text(css("#method"), "875 ft in all. That’s rounded up to 24 s,")
  expect tab.has_text(css("#method"), "every 2.509 s:")
  expect tab.has_text(
    css("#method"),
    "one vehicle of each queue counts as a truck, and the others take the average space of 30 ft.",
  )
}

test "the working adds up to the rounded STOP" {
  tab = open_rounded()
  expect tab.texts(css("#timing .note")) == [
    "The lane takes 24 s to empty, and both ends stay stopped for 5 s more as a safety margin. "
      + "Rounding up adds 1 s, which makes 30 s.",
  ]
  expect tab.has_text(css("#method"), "is added. That makes 29 s, which is raised to 30 s,")

  tab.type("Closure length", "1,000")
  expect tab.texts(css("#timing .note"))
    == ["The lane takes 30 s to empty, and both ends stay stopped for 5 s more as a safety margin."]
  expect tab.has_text(css("#method"), "That makes 35 s, which is already a multiple of 5 s.")
}

test "the working has the range of rounded turns, and no word of it when they aren't rounded" {
  tab = open_rounded()
  tab.click("Assumptions")
  tab.type("Shortest turn", "12")
  tab.type("Longest turn", "124")
  expect tab.has_text(css("#method"), "Turns are multiples of 5 s, from 15 s to 120 s,")
  tab.click(rounding_switch)
  expect not tab.has_text(css("#method"), "multiple")
}

test "the note on the estimates says what they ask of the flaggers" {
  tab = open_tab("/")
  expect tab.has_text(
    css("#method .note"),
    "the waits and queues count on flaggers clearing each queue.",
  )
}

test "a printout has every figure that the plan rests on, and no controls" {
  tab = open_tab("/")
  expect not tab.is_visible(css("#entered")) and tab.is_visible("Print")
  tab.set_printing(true)
  expect tab.texts(css("#entered dd")).join("; ")
    == "800 ft; 25 mph; 10 %; 420 veh/h; 300 veh/h; "
      + "1,000 ft; None; 5 s; 3 s; 10 s; 180 s; 1.6 s; 2.5 s; 50 %; None; None; None; Off"
  expect ["Print", "Pause", "Use this length"].all(control => not tab.is_visible(control))
}
