import test_tabs { css, open_tab }
import ./tabs { phases }

with test_tabs

test "each end shows its own waits and queue" {
  tab = open_tab("/")
  expect tab.is_visible("This closure keeps up.")
  expect tab.texts(css("#queue-a dt")) == ["Average wait", "Longest wait", "Queue length"]
  expect tab.texts(css("#queue-a dd")) == ["45 s", "1 min 31 s", "525 ft"]
  expect tab.texts(css("#queue-b dd")) == ["51 s", "1 min 42 s", "375 ft"]
  expect tab.texts(css(".ends .note")) == [
    "That’s 16 vehicles. Allow 788 ft for a surge, which is 212 ft short of the junction.",
    "That’s 11 vehicles. Allow 563 ft for a surge.",
  ]

  tab.click("Meters")
  expect tab.texts(css("#queue-a dd")) == ["45 s", "1 min 31 s", "161 m"]
  expect tab.texts(css("#queue-a strong")) == ["64 m short of the junction"]
}

test "each junction that can be blocked is named" {
  tab = open_tab("/")
  tab.type("Junction behind B", "400")
  expect tab.is_visible("The queue can block the junction behind B.")
  expect tab.texts(css("#queue-b strong")) == ["163 ft past the junction"]

  tab.type("Junction behind A", "787")
  expect tab.is_visible("The queue can block the junction behind A and behind B.")
}

test "a junction that one truck would block isn't called clear" {
  tab = open_tab("/")
  tab.type("Traffic from B", "20")
  tab.type("Junction behind B", "50")
  expect tab.is_visible("The queue can block the junction behind B.")
  expect tab.texts(css("#queue-b dd"))[2] == "75 ft"
  expect tab.texts(css("#queue-b .note"))
    == ["That’s 1 vehicle. Allow 113 ft for a surge, which is 63 ft past the junction."]
  expect tab.texts(css(".verdict a")) == ["Longest closure: None"]

  tab.type("Junction behind B", "112")
  expect tab.is_visible("The queue can block the junction behind B.")
  tab.type("Junction behind B", "113")
  expect tab.is_visible("This closure keeps up.")
  expect tab.texts(css(".verdict a")) == ["Longest closure: 1,721 ft"]
}

test "over capacity, the first truck can block a quiet end's junction" {
  tab = open_tab("/")
  tab.type("Traffic from A", "1400")
  tab.type("Traffic from B", "20")
  tab.type("Junction behind B", "50")
  expect tab.is_visible("Demand exceeds capacity.")
  expect tab.texts(css("#queue-a dd"))[1] == "376 veh/h"
  expect tab.texts(css("#queue-b .note")) == [
    "This end keeps up, but the other doesn’t. A surge can block the junction in under a minute.",
  ]
}

test "over capacity, the page gives the growth and no waiting time" {
  tab = open_tab("/")
  tab.type("Traffic from A", "900")
  tab.type("Traffic from B", "600")
  expect tab.is_visible("Demand exceeds capacity.")
  expect tab.texts(css("#queue-a dd")) == ["707 veh/h", "193 veh/h"]
  expect tab.texts(css("#queue-b dd")) == ["471 veh/h", "129 veh/h"]
  expect tab.texts(css(".ends .note")) == [
    "It reaches 12,503 ft further back every hour. A surge can block the junction in about 1 min.",
    "It reaches 6,029 ft further back every hour.",
  ]
  expect not tab.has_text(css(".ends"), "wait")
}

test "end B has its own growth and its own junction, in meters too" {
  tab = open_tab("/")
  tab.type("Traffic from A", "600")
  tab.type("Traffic from B", "900")
  tab.type("Junction behind A", "")
  tab.type("Junction behind B", "6000")
  tab.click("Meters")

  // 6,028.1 ft is 1,837.4 m, and 12,502.7 ft is 3,810.8 m.
  expect tab.texts(css(".ends .note")) == [
    "It reaches 1,838 m further back every hour.",
    "It reaches 3,811 m further back every hour. A surge can block the junction in about 11 min.",
  ]
}

test "a queue that barely grows isn't given thousands of hours" {
  tab = open_tab("/")
  tab.type("Closure length", "5400")
  tab.type("Traffic from A", "407")
  tab.type("Junction behind A", "5000")
  expect tab.texts(css("#queue-a dd"))[1] == "1 veh/h"
  expect tab.texts(css("#queue-a strong"))
    == ["A surge can block the junction after a day or more."]
}

test "a queue that outruns its traffic says so" {
  tab = open_tab("/")
  tab.type("Speed through it", "5")
  tab.type("Traffic from B", "1000")
  expect tab.texts(css("#queue-b .note")) == [
    "It reaches over 26,400 ft further back every hour, which is faster than the traffic drives.",
  ]
}

test "a quiet end has no waiting time either, while the other is over capacity" {
  tab = open_tab("/")
  tab.type("Traffic from A", "1500")
  tab.type("Traffic from B", "10")
  expect tab.texts(css("#queue-b .note")) == ["This end keeps up, but the other doesn’t."]
  expect not tab.has_text(css(".ends"), "wait")
}

test "a foot more of closure doesn't put off the blocking of a junction" {
  tab = open_tab("/")
  tab.type("Junction behind A", "2500")
  tab.type("Junction behind B", "2000")
  tab.type("Closure length", "5131")
  expect tab.texts(css(".ends strong")) == ["763 ft past the junction", "363 ft past the junction"]

  // With room for a surge, 54 vehicles fit behind A and 42 behind B. The last of them are due after
  // 463 s and 504 s, and get to the back of their queues 45 s and 36 s sooner.
  tab.type("Closure length", "5132")
  expect tab.is_visible("Demand exceeds capacity.")
  expect tab.has_text(css("#queue-a"), "the junction in about 6 min.")
  expect tab.has_text(css("#queue-b"), "the junction in about 7 min.")
}

test "an end with no traffic has no figures" {
  tab = open_tab("/")
  tab.type("Traffic from B", "0")
  expect tab.is_visible("No traffic comes from this end, so nobody waits.")
  expect tab.count(css("#queue-b dd")) == 0
}

test "there's no verdict while a field is wrong" {
  tab = open_tab("/")
  tab.type("Traffic from A", "9000")
  expect not tab.is_visible("This closure keeps up.")
}

test "the verdict names the first wait that's over the limit, and the turns don't change" {
  tab = open_tab("/")
  tab.type("Longest wait allowed", "2")
  expect tab.texts(css(".verdict p")) == [
    "This closure keeps up. Both queues empty at every turn. Nobody waits over 2 min if no turn is held.",
  ]
  expect phases(tab) == ["41 s", "29 s", "30 s", "29 s"]

  tab.type("Longest wait allowed", "1")
  expect tab.texts(css(".verdict.bad strong"))
    == ["The wait at A is over the limit, at 1 min 31 s."]
  expect phases(tab) == ["41 s", "29 s", "30 s", "29 s"]

  tab.type("Longest wait allowed", "")
  expect tab.texts(css(".verdict p")) == ["This closure keeps up. Both queues empty at every turn."]
}

test "a wait may be just at the limit" {
  tab = open_tab("/")
  tab.type("Junction behind A", "")
  tab.type("Longest wait allowed", "2")
  tab.type("Traffic from A", "528")
  expect tab.texts(css("#queue-b dd"))[1] == "2 min" and tab.is_visible("This closure keeps up.")
  tab.type("Traffic from A", "529")
  expect tab.texts(css(".verdict strong")) == ["The wait at B is over the limit, at 2 min 1 s."]
}
