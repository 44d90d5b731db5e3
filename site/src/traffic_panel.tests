import test_tabs { BrowserTab, css, open_blank_tab, open_tab, wait }

with test_tabs

fn moment(tab: BrowserTab) -> Text { tab.texts(css(".moment"))[0] }

test "the traffic plays until it's paused, and goes on from there" {
  // The picture is 2,642 ft wide, which takes 72 s to drive, so it plays at 9× speed.
  tab = open_tab("/")
  wait(2100ms)
  tab.click("Pause")
  expect moment(tab) == "0:18 · A flows"
  wait(5s)
  expect moment(tab) == "0:18 · A flows"

  tab.click("Play")
  wait(1s)
  expect moment(tab) == "0:27 · A flows"
}

test "nothing moves for someone who has asked for less motion" {
  tab = open_blank_tab()
  tab.set_reduced_motion(true)
  tab.visit("/")
  wait(2s)
  expect moment(tab) == "0:00 · A flows" and tab.is_visible("Play")
}

test "the paddles follow the cycle" {
  tab = open_tab("/")
  for (second, paddles) in [
    ("40", "SLOW STOP"), ("41", "STOP STOP"), ("70", "STOP SLOW"), ("100", "STOP STOP"),
    ("129", "SLOW STOP"),
  ] {
    tab.type("Time", second)
    expect tab.texts(css(".word")).join(" ") == paddles
  }
}

test "the road has the vehicles that are there at that moment" {
  tab = open_tab("/")
  tab.type("Time", "72")

  // B has been held for 101 s, with one due every 12 s. Nine are waiting and one is driving up.
  expect tab.count(css(".road .end-b .vehicle")) == 10
}

test "a click on the diagram stops at that moment" {
  tab = open_tab("/")

  // The diagram's 432 pixels cover 258 s.
  tab.point_at(css(".timeline"), 100.0, 145.5)
  tab.pointer_down()
  tab.pointer_up()
  expect moment(tab) == "1:26 · B flows" and tab.is_visible("Play")
}

test "the moment stays on the diagram when the cycle gets shorter" {
  tab = open_tab("/")
  tab.type("Time", "250")
  tab.type("Traffic from A", "0")
  tab.type("Traffic from B", "0")

  // Two cycles now take 156 s.
  expect moment(tab) == "1:34 · Lane empties"
  expect tab.count(css(".vehicle")) == 0
}
