import test_tabs { css, open_tab }
import ./drawn { nearest, number, pieces }
import ./tabs { open_paused }

with test_tabs

test "the road lines up with the diagram" {
  tab = open_tab("/")
  for (on_road, on_diagram) in [
    (".road .end-a svg", ".diagram .end-a .held"),
    (".road .end-b svg", ".diagram .end-b .held"),
    (".road > svg", ".diagram .junction"),
  ] {
    expect number(tab, css(on_road), "x") == pieces(tab, on_diagram)[0][0].x
  }

  tab.type("Time", "129")
  expect number(tab, css(".now"), "style") == 50.0
}

test "A's first vehicle waits in its own lane, and passes the works in the other" {
  tab = open_tab("/")
  first = css(".end-a .vehicle:first-child")
  tab.type("Time", "1")
  expect number(tab, first, "y") + number(tab, first, "height") / 2.0 == closed_lane

  // It goes at 5.08 s, so by 16 s its front is 400 ft in, which is halfway.
  tab.type("Time", "16")
  expect number(tab, first, "y") + number(tab, first, "height") / 2.0 == open_lane
  (a, b) = (number(tab, css(".road .end-a svg"), "x"), number(tab, css(".road .end-b svg"), "x"))
  front = number(tab, first, "x") + number(tab, first, "width")
  expect nearest((front - a) / (b - a) * 800.0) == 400
}

test "both letters stay in the picture, however long the other end's queue is" {
  tab = open_paused("/")
  (busy, quiet) = each(("A", "B"), ("B", "A"))
  tab.type("Traffic from {busy}", "1400")
  tab.type("Traffic from {quiet}", "20")
  for width in [340, 1280] {
    tab.resize(width, 800)
    road = tab.bounding_box(css(".road"))
    for end in End.all {
      letter = tab.bounding_box(css(".road .end-{end.name} .letter"))
      expect road.x <= letter.x and letter.x + letter.width <= road.x + road.width
    }
  }
}
