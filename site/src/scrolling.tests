import test_tabs { BrowserTab, css, open_blank_tab }
import ./entries { Field }

with test_tabs

const first_fields: List<Field> = [:length, :speed, :volume_a, :volume_b, :trucks]

fn open_on_phone() -> BrowserTab {
  tab = open_blank_tab()
  tab.add_touch_screen()
  tab.set_reduced_motion(true)
  tab.resize(390, 800)
  tab.visit("/")
  tab
}

fn scrolled(tab: BrowserTab) -> F64 { -tab.bounding_box(css("html")).y }

// `x` and `y` are in the window, and the finger moves by `right` and `down`.
fn swipe(tab: BrowserTab, x: F64, y: F64, right: F64, down: F64) {
  before = scrolled(tab)
  tab.finger_down(css("html"), x, y + before)
  tab.finger_move(css("html"), x + right, y + before + down)
  tab.finger_up()
  expect (scrolled(tab) - before) * down < 0.0
}

// A slider is just under its field, on a device that has them.
fn swipe_up_from_under(tab: BrowserTab, field: Field, along: F64, drift: F64) {
  tab.scroll_by(css("html"), 0.0, -scrolled(tab))
  box = tab.bounding_box(css(".input:has(#unit-{field.name})"))
  swipe(tab, box.x + box.width * along, box.y + box.height + 14.0, drift, -280.0)
}

test "a swipe from just under a field scrolls the page, and changes no figure" {
  tab = open_on_phone()
  (along, drift) = (each(0.25, 0.8), each(0.0, 30.0))
  for field in first_fields { swipe_up_from_under(tab, field, along, drift) }
  expect first_fields.map(field => tab.value(field.label)) == ["800", "25", "420", "300", "10"]
  expect tab.texts(css(".phases dd")) == ["41 s", "29 s", "30 s", "29 s"]
}

test "a swipe doesn't bring a closure back within capacity" {
  tab = open_on_phone()
  tab.type("Traffic from A", "900")
  swipe_up_from_under(tab, :volume_a, 0.25, 0.0)
  expect tab.value("Traffic from A") == "900" and tab.is_visible("Demand exceeds capacity.")
}
