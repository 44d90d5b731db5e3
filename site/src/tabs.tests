// The steps and readings that the page tests share.
import test_tabs { BrowserTab, css, open_blank_tab, open_tab, wait }

// Playing the traffic would only slow a test down. This keeps it paused after a reload too.
pub fn open_paused(address: Str, has_touch_screen: Bool = false) -> BrowserTab {
  tab = open_blank_tab()
  if has_touch_screen { tab.add_touch_screen() }
  tab.set_reduced_motion(true)
  tab.visit(address)
  tab
}

// The address only catches up after a pause in the typing.
pub fn settle_and_reload(tab: BrowserTab) {
  wait(1s)
  tab.reload()
}

// Presses "Copy link", and gives what's copied as an address that a tab can visit.
pub fn copy_link(tab: BrowserTab) -> Text {
  tab.set_clipboard("")
  tab.click("Copy link")
  copied = tab.copied() else panic("nothing was copied")
  expect copied.starts_with("http")
  "/?" + (copied.cut('?').1 else "")
}

// Another browser has nothing to go by but the link.
pub fn follow_copied_link(tab: BrowserTab) -> BrowserTab {
  open_tab(copy_link(tab), browser: "phone")
}

// A's turn, STOP, B's turn and STOP.
pub fn phases(tab: BrowserTab) -> List<Text> { tab.texts(css(".phases dd")) }

pub fn card_rows(tab: BrowserTab) -> List<Text> {
  tab.texts(css("#card td")).chunks(5).map(row => row.join(" "))
}

pub fn what_if_rows(tab: BrowserTab) -> List<Text> {
  tab.texts(css("#what-if td")).chunks(5).map(row => row.join(" | "))
}

pub fn windows(tab: BrowserTab) -> List<Text> { tab.texts(css(".windows li")) }

// The figure and the reason in the panel "Longest closure".
pub fn limit_answer(tab: BrowserTab) -> List<Text> {
  tab.texts(css("#limit .answer :is(strong, p)"))
}

// The figure for the traffic fields, and then the shift's.
pub fn longest_closures(tab: BrowserTab) -> List<Text> { tab.texts(css(".answer :is(strong, dd)")) }

// Whether one of a panel's paragraphs is just these words.
pub fn says(tab: BrowserTab, panel: Str, words: Str) -> Bool {
  tab.texts(css("{panel} p")).has(words)
}
