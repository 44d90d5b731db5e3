import test_tabs { BrowserTab, css, open_tab }
import ./drawn { is_placed_at, nearest, number, pieces }
import ./samples { open_rounded }

with test_tabs

// Turns a path back into feet past flagger A and seconds, by the two flaggers' lines.
fn measured(tab: BrowserTab, selector: Str, seconds: F64 = 258.0) -> List<List<(Int, Int)>> {
  a = pieces(tab, ".diagram .end-a .held")[0][0].x
  b = pieces(tab, ".diagram .end-b .held")[0][0].x
  pieces(tab, ".diagram {selector}").map(points => points.map(point => {
    (nearest((point.x - a) / (b - a) * 800.0), nearest(point.y / 100.0 * seconds))
  }))
}

test "each group has the lane for its turn, and takes 22 s to cross" {
  tab = open_tab("/")
  expect measured(tab, ".end-a .band")
    == [[(0, 0), (800, 22), (800, 63), (0, 41)], [(0, 129), (800, 151), (800, 192), (0, 170)]]
  expect measured(tab, ".end-b .band")[0] == [(800, 70), (0, 92), (0, 122), (800, 100)]
  expect measured(tab, ".end-b .open") == [[(800, 70), (800, 100)], [(800, 199), (800, 229)]]
}

test "rounded turns are drawn at their rounded times" {
  tab = open_rounded()
  expect measured(tab, ".end-a .open", seconds: 280.0) == [[(0, 0), (0, 45)], [(0, 140), (0, 185)]]
  expect measured(tab, ".end-b .open", seconds: 280.0)
    == [[(800, 75), (800, 110)], [(800, 215), (800, 250)]]
}

test "two cycles' traffic is drawn crossing" {
  tab = open_tab("/")
  expect measured(tab, ".end-a .crossing").size == 30
  expect measured(tab, ".end-b .crossing").size == 22
  expect tab.is_visible("One vehicle")

  // The turn before ended 0.4 s into a headway, and the other 2.1 s follow the 3 s of start-up.
  expect measured(tab, ".end-a .crossing")[0] == [(0, 5), (800, 27)]
}

test "no two lines from opposite ends are in the lane together" {
  set_time_limit(120s)
  tab = open_tab("/")
  tab.type("Traffic from A", each("50", "700", "2000"))
  tab.type("Closure length", each("40", "9000"))
  (from_a, from_b) = (pieces(tab, ".end-a .crossing"), pieces(tab, ".end-b .crossing"))
  expect not from_a.is_empty() and not from_b.is_empty()
  expect from_a.all(a => from_b.all(b => a[1].y < b[0].y or b[1].y < a[0].y))
}

test "the queues, their surges and the junction are drawn at their distances" {
  tab = open_tab("/")

  // Drawn vehicles have the average space. The surge lines, at 787.5 and 562.5 ft, allow for a
  // truck.
  behind_b = measured(tab, ".end-b .standing").flat_map(corners => corners.map(corner => corner.0))
  expect (behind_b.min(), behind_b.max()) == (800, 800 + 330)
  expect measured(tab, ".end-a .surge") == [[(-788, 0)]]
  expect measured(tab, ".end-b .surge") == [[(800 + 563, 0)]]
  expect measured(tab, ".end-a .junction") == [[(-1000, 0)]]
  expect tab.count(css(".diagram .end-b .junction")) == 0
}

test "the axes are labeled in the chosen units" {
  tab = open_tab("/")
  expect tab.texts(css(".diagram .tick.left")).join(" ")
    == "0:00 0:30 1:00 1:30 2:00 2:30 3:00 3:30 4:00"
  expect tab.texts(css(".diagram .tick.below")).join(" ")
    == "800 ft 200 400 600 800 1,000 200 400 600"
  tab.click("Meters")
  expect tab.texts(css(".diagram .tick.below")).join(" ") == "243.84 m 100 200 300 100 200"
}

test "each label stands at its own distance or time" {
  tab = open_tab("/")
  junction_x = pieces(tab, ".diagram .junction")[0][0].x
  expect is_placed_at(tab, css(".diagram .below", text: "1,000"), junction_x)
  expect nearest(number(tab, css(".diagram .left", text: "2:00"), "style") * 2.58) == 120
}

test "over capacity, vehicles stop more than once, and only some get a line" {
  tab = open_tab("/")
  tab.type("Traffic from A", "900")
  tab.type("Traffic from B", "600")
  expect pieces(tab, ".end-a .arriving").any(points => points.size >= 6)
  expect tab.is_visible("One vehicle in 3")
  expect tab.count(css(".surge")) == 0
}
