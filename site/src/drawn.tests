// Reads drawings back from the page.
import test_tabs { BrowserTab, css }
import ./plot { Point }

// The points of each piece of the path that `selector` finds.
pub fn pieces(tab: BrowserTab, selector: Str) -> List<List<Point>> {
  path = tab.attribute(css(selector), "d") else panic("{selector} isn't a path")
  found = path.replace("Z", "")
    .split('M')
    .list()
    .map(piece => piece.words().list().filter_map(read_point))
  found.filter(points => not points.is_empty())
}

fn read_point(text: Str) -> Point? {
  (x, y) = text.cut(',')
  Point { x: try x.to_float(), y: try (try y).to_float() }
}

pub fn nearest(value: F64) -> Int { value.round().to_int() else panic("{value} isn't a number") }

// A browser keeps six digits of a percentage in a style.
pub fn is_placed_at(tab: BrowserTab, target: Str, percent: F64) -> Bool {
  (number(tab, target, "style") - percent).abs() < 0.0001
}

// An attribute that holds one number, such as x="12%" or style="top: 12%;".
pub fn number(tab: BrowserTab, target: Str, name: Str) -> F64 {
  text = tab.attribute(target, name) else panic("there's no {name}")
  digits = (text.cut(':').1 else text).replace("%", "").replace(";", "")
  digits.trim().to_float() else panic("{text} isn't one number")
}
