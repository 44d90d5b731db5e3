import random
import test_tabs { BrowserTab, css, open_tab, wait }
import ./tabs { copy_link, open_paused, phases, settle_and_reload, windows }

with test_tabs

const notice = "That link is damaged, so the fields start from the example job."
const plan_button = "Plan with these figures"
const long_phases: List<Text> = ["112 s", "89 s", "81 s", "89 s"]

fn link_for_3000_ft() -> Text {
  tab = open_paused("/")
  tab.type("Closure length", "3,000")
  address = copy_link(tab)
  tab.close()
  address
}

fn cut_short(address: Str) -> Text { address.first_bytes(address.size - 10) }

// The notice is all that stands in the plan's place, with its button on the screen.
fn expect_no_plan(tab: BrowserTab) {
  tab.set_printing(true)
  expect tab.texts(css("main")) == [notice]
  tab.set_printing(false)
  expect tab.texts(css(".answers")) == ["{notice} {plan_button}"]
  expect tab.is_disabled("Print") and tab.is_disabled("Copy link")
}

test "a link that's cut short, or out of range, says so" {
  tab = open_tab("/?job=" + each(`{"job":{"len`, `{"job":{"speed":0},"units":"us"}`))
  expect tab.is_visible(notice)
  expect tab.value("Speed through it") == "25"
}

test "a link with a letter missing says so, and doesn't fill in a figure of its own" {
  tab = open_tab("/")
  tab.type("Closure length", "3000")
  wait(1s)
  other = open_tab(tab.address().replace("length", "lenth"), browser: "phone")
  expect other.is_visible(notice)
}

test "a damaged link shows no plan on the screen or on paper, even after typing and reloading" {
  set_time_limit(120s)
  address = link_for_3000_ft()
  tab = open_paused(address)
  expect phases(tab) == long_phases

  tab.visit(each(cut_short(address), "{address}."))
  expect_no_plan(tab)
  settle_and_reload(tab)
  expect_no_plan(tab)
  tab.type("Closure length", "3,000")
  expect_no_plan(tab)
  settle_and_reload(tab)
  expect_no_plan(tab)
}

test "after a damaged link, the button plans for what's in the fields, and a reload keeps that" {
  address = link_for_3000_ft()
  tab = open_paused(cut_short(address))
  tab.type("Closure length", "3,000")
  tab.click(plan_button)
  expect phases(tab) == long_phases and not tab.is_visible(notice) and tab.is_enabled("Print")
  tab.reload()
  expect phases(tab) == long_phases and not tab.is_visible(notice)
  expect copy_link(tab) == address
}

// A changed digit can give another job, so no digit is dropped or added.
fn damaged(address: Str, edit rng: random.Rng) -> Text {
  start = "/?job=".size
  at = start + rng.below(address.size - start)
  match rng.below(3) {
    0 if not address[at].is_digit() => "{address.first_bytes(at)}{address[at + 1..]}"
    1 => "{address.first_bytes(at)}){address[at..]}"
    else => address.first_bytes(at)
  }
}

// All that someone can do, short of pressing the button.
type Move =
  | type_figure
  | type_mistake
  | press_enter
  | paste_day
  | switch_units
  | round
  | jump
  | reload

fn make(tab: BrowserTab, move: Move) {
  match move {
    :type_figure => tab.type("Traffic from A", "600")
    :type_mistake => tab.type("Traffic from A", "lots")
    :press_enter => tab.press_in("Closure length", "enter")
    :paste_day => tab.type("Hourly counts", "10 420 300")
    :switch_units => tab.click("Meters")
    :round => tab.click("Round times to 5 s")
    :jump => tab.visit("{tab.address().cut('#').0}#card")
    :reload => tab.reload()
  }
}

test "however a link is damaged, nothing but the button brings a plan" {
  set_time_limit(120s)
  var rng = random.new(each(0..8))
  tab = open_paused(damaged(link_for_3000_ft(), edit rng))
  var moves = Move.all.map(move => move)
  rng.shuffle(edit moves)
  for move in moves {
    make(tab, move)
    wait(1s)
    expect_no_plan(tab)
  }
}

test "the button's plan outlasts Back and a reload, even with the example's own figures" {
  tab = open_paused("/?job=")
  tab.visit("/?job=#card")
  tab.click(plan_button)
  if each(false, true) {
    tab.back()
    wait(1s)
  }

  tab.reload()
  expect phases(tab) == ["41 s", "29 s", "30 s", "29 s"]
}

test "a damaged link's refused fields start from the example too" {
  tab = open_paused("/?check=length&counts=7&job=%7B")
  expect_no_plan(tab)
  expect [tab.value("Closure length"), tab.value("Hourly counts")] == ["800", ""]
}

test "the button gives no plan for a figure that's refused" {
  tab = open_paused("/?job=%7B")
  tab.type("Closure length", "30,00")
  tab.click(plan_button)
  tab.reload()
  expect phases(tab).is_empty() and tab.is_visible("Check “Closure length” to see the plan.")
}

test "the button gives no plan for a paste that's refused, and a reload keeps the paste" {
  tab = open_paused("/?job=%7B")
  tab.click("Meters")
  tab.paste("Hourly counts", "7\t560\t")
  expect tab.has_text(css("#advice-counts"), "Line 1 needs")
  expect_no_plan(tab)

  tab.click(plan_button)
  for is_reloaded in [false, true] {
    if is_reloaded { tab.reload() }
    expect tab.is_visible("Check “Hourly counts” to see the plan.") and not tab.is_visible(notice)
    expect tab.value("Closure length") == "243.84" and tab.value("Hourly counts") == "7\t560\t"
    expect tab.has_text(css("#advice-counts"), "Line 1 needs")
  }

  tab.type("Hourly counts", "7\t560\t380")
  expect phases(tab) == ["41 s", "29 s", "30 s", "29 s"]
  expect windows(tab) == ["No hour works"]
}
