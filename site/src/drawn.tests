// Reads drawings back from the page.
import test_tabs { BrowserTab, css }
import ./plot { Point }

// The points of each piece of the path that `selector` finds.
pub fn pieces(tab: BrowserTab, selector: Str) -> List<List<Point>> {
  path = tab.attribute(css(selector), "d") else panic("{selector} isn't a path")
  found = path.replace("Z", "")
    .split('M')
    .list()
    .map(piece => piece.words().list().filter_map(read_point))
  found.filter(points => not points.is_empty())
}

fn read_point(text: Str) -> Point? {
  (x, y) = text.cut(',')
  Point { x: try x.to_float(), y: try (try y).to_float() }
}

pub fn nearest(value: F64) -> Int { value.round().to_int() else panic("{value} isn't a number") }
