import test_tabs { BrowserTab, css, open_blank_tab, wait }

with test_tabs

const notice = "That link is damaged, so the fields start from the example job."
const plan_button = "Plan with these figures"
const long_phases: List<Text> = ["112 s", "89 s", "81 s", "89 s"]

fn open(address: Str) -> BrowserTab {
  tab = open_blank_tab()
  tab.set_reduced_motion(true)
  tab.visit(address)
  tab
}

fn phases(tab: BrowserTab) -> List<Text> { tab.texts(css(".phases dd")) }

fn link_for_3000_ft() -> Text {
  tab = open("/")
  tab.type("Closure length", "3,000")
  tab.click("Copy link")
  copied = tab.copied() else panic("nothing was copied")
  tab.close()
  "/?" + (copied.cut('?').1 else "")
}

fn cut_short(address: Str) -> Text { address.first_bytes(address.size - 10) }

fn settle_and_reload(tab: BrowserTab) {
  wait(1s)
  tab.reload()
}

// The notice is all that stands in the plan's place, with its button on the screen.
fn expect_no_plan(tab: BrowserTab) {
  tab.set_printing(true)
  expect tab.texts(css("main")) == [notice]
  tab.set_printing(false)
  expect tab.texts(css(".answers")) == ["{notice} {plan_button}"]
  expect tab.is_disabled("Print") and tab.is_disabled("Copy link")
}

test "a damaged link shows no plan on the screen or on paper, even after typing and reloading" {
  address = link_for_3000_ft()
  tab = open(address)
  expect phases(tab) == long_phases

  tab.visit(each(cut_short(address), "{address}."))
  expect_no_plan(tab)
  settle_and_reload(tab)
  expect_no_plan(tab)
  tab.type("Closure length", "3,000")
  expect_no_plan(tab)
  settle_and_reload(tab)
  expect_no_plan(tab)
}

test "after a damaged link, the button plans for what's in the fields, and a reload keeps that" {
  address = link_for_3000_ft()
  tab = open(cut_short(address))
  tab.type("Closure length", "3,000")
  tab.click(plan_button)
  expect phases(tab) == long_phases and not tab.is_visible(notice) and tab.is_enabled("Print")
  tab.reload()
  expect phases(tab) == long_phases and not tab.is_visible(notice)

  tab.set_clipboard("")
  tab.click("Copy link")
  expect tab.copied() is some(copied) and copied.ends_with(address)
}
