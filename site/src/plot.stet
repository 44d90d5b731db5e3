// What the drawings share. They place everything in percent, so that they stretch to any width.

pub data Point { x: F64, y: F64 }

// An SVG path through the points.
pub fn line(points: [Point]) -> Text {
  if points.is_empty() { return "" }
  "M" + points.map(point => "{point.x.to_fixed(2)},{point.y.to_fixed(2)}").join(" ")
}

pub fn shape(corners: [Point]) -> Text { line(corners) + "Z" }

pub fn percent(part: Int, whole: Int) -> F64 { 100.0 * F64(part) / F64(whole) }

// At most `most` round numbers between 0 and `limit`, to label an axis with.
pub fn ticks(limit: Int, most: Int) -> List<Int> { multiples(round_step(limit, most), limit) }

pub fn multiples(step: Int, limit: Int) -> List<Int> {
  List.filled_by(max(limit - 1, 0) / step, i => (i + 1) * step)
}

// The least of 1, 2, 5, 10, 20 and so on that covers `span` in `most` steps.
pub fn round_step(span: Int, most: Int) -> Int {
  var power = 1
  loop {
    for digit in [1, 2, 5] {
      if digit * power * most >= span { return digit * power }
    }

    power *= 10
  }
}

expect line([Point { x: 0.0, y: 1.5 }, Point { x: 33.333, y: 2.0 }]) == "M0.00,1.50 33.33,2.00"
expect ticks(2400, 6) == [500, 1000, 1500, 2000]
expect ticks(100, 5) == [20, 40, 60, 80]
expect ticks(0, 5).is_empty()
