import test_tabs { BrowserTab, css, wait }
import ./entries { Field }
import ./tabs { open_paused, phases }

with test_tabs

const first_fields: List<Field> = [:length, :speed, :volume_a, :volume_b, :trucks]

fn open_phone(is_touch_reported: Bool = true) -> BrowserTab {
  tab = open_paused("/", has_touch_screen: is_touch_reported)
  tab.resize(390, 800)
  tab
}

fn scrolled(tab: BrowserTab) -> F64 { -tab.bounding_box(css("html")).y }

// `x` and `y` are in the window, and the finger moves by `right` and `down`.
fn swipe(tab: BrowserTab, x: F64, y: F64, right: F64, down: F64) {
  before = scrolled(tab)
  tab.finger_down(css("html"), x, y + before)
  tab.finger_move(css("html"), x + right, y + before + down)
  tab.finger_up()
  expect (scrolled(tab) - before) * down < 0.0
}

// A slider is just under its field, on a device that has them.
fn swipe_up_from_under(tab: BrowserTab, field: Field, along: F64, drift: F64) {
  tab.scroll_by(css("html"), 0.0, -scrolled(tab))
  box = tab.bounding_box(css(".input:has(#unit-{field.name})"))
  swipe(tab, box.x + box.width * along, box.y + box.height + 14.0, drift, -280.0)
}

test "a swipe from just under a field scrolls the page, and changes no figure" {
  tab = open_phone()
  (along, drift) = (each(0.25, 0.8), each(0.0, 30.0))
  for field in first_fields { swipe_up_from_under(tab, field, along, drift) }
  expect first_fields.map(field => tab.value(field.label)) == ["800", "25", "420", "300", "10"]
  expect phases(tab) == ["41 s", "29 s", "30 s", "29 s"]
}

test "a swipe doesn't bring a closure back within capacity" {
  tab = open_phone()
  tab.type("Traffic from A", "900")
  swipe_up_from_under(tab, :volume_a, 0.25, 0.0)
  expect tab.value("Traffic from A") == "900" and tab.is_visible("Demand exceeds capacity.")
}

test "a touch screen has no sliders, and a tap on the diagram still picks a moment" {
  sliders = css("input[type=range]")
  expect open_phone(is_touch_reported: false).bounding_boxes(sliders).size == 6
  tab = open_phone()
  expect not tab.is_visible(sliders)
  tab.tap(css(".timeline"))
  expect tab.texts(css(".moment"))[0].starts_with("2:0")
}

test "a mouse or a key still moves a slider after a finger has scrolled from it" {
  tab = open_phone(is_touch_reported: false)
  swipe_up_from_under(tab, :volume_a, 0.8, 0.0)
  is_mouse = each(false, true)
  slider = "Adjust Traffic from A"
  if is_mouse { tab.click(slider) } else { tab.press_in(slider, "right") }
  expect tab.value("Traffic from A") == if is_mouse { "600" } else { "430" }
}

const controls = "input, textarea, button, summary, a, .timeline"

// A page can't always tell that it has a touch screen, or a pen.
test "scrolling changes nothing that the page shows, whichever control it starts on" {
  set_time_limit(3m)
  tab = open_phone(is_touch_reported: each(true, false))
  tab.paste("Hourly counts", "10 350 320")
  tab.type("Shift starts", "10")
  tab.type("Shift ends", "11")
  wait(1s)
  before = tab.screen()

  tab.scroll_by(css("html"), 0.0, -scrolled(tab))
  for i, box in tab.bounding_boxes(css(controls)) {
    (x, y) = (box.x + box.width * 0.7, box.y + box.height / 2.0)
    tab.scroll_by(css("html"), 0.0, y - 400.0 - scrolled(tab))

    // Every other swipe is downward, once there's something above to scroll back to.
    swipe(tab, x, y - scrolled(tab), 10.0, if i % 2 == 1 and y > 400.0 { 100.0 } else { -100.0 })
  }

  wait(1s)
  expect tab.screen() == before
}
