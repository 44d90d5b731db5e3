import test_tabs { css, open_tab }
import ./tabs { what_if_rows }

with test_tabs

test "each level of traffic has its own plan" {
  tab = open_tab("/")
  expect what_if_rows(tab) == [
    "Half | 16 s, 12 s | 86 s | Keeps up | 4,325 ft",
    "25% less | 26 s, 20 s | 104 s | Keeps up | 2,235 ft",
    "As entered | 41 s, 30 s | 129 s | Keeps up | 1,171 ft",
    "25% more | 66 s, 48 s | 172 s | Can block a junction | 548 ft",
    "50% more | 118 s, 85 s | 261 s | Can block a junction | 108 ft",
    "Double | 180 s, 130 s | 368 s | Over capacity | None",
  ]
}

test "levels beyond what can be entered are left out" {
  tab = open_tab("/")
  tab.type("Traffic from B", "2400")
  expect tab.texts(css("#what-if td:first-child")) == ["Half", "25% less", "As entered", "25% more"]
}

test "each level of traffic is held to the limit on waiting" {
  tab = open_tab("/")
  tab.type("Junction behind A", "")
  tab.type("Longest wait allowed", "2")
  expect what_if_rows(tab) == [
    "Half | 16 s, 12 s | 86 s | Keeps up | 1,465 ft",
    "25% less | 26 s, 20 s | 104 s | Keeps up | 1,245 ft",
    "As entered | 41 s, 30 s | 129 s | Keeps up | 988 ft",
    "25% more | 66 s, 48 s | 172 s | Wait too long at B | 731 ft",
    "50% more | 118 s, 85 s | 261 s | Wait too long at A | 401 ft",
    "Double | 180 s, 130 s | 368 s | Over capacity | None",
  ]
}
