import test_tabs { css, open_tab, role }
import ../helpers { Silent, heard, now_sounding, open_diatonic, still_held }
import ../sound/speaker { Speaker }

with test_tabs, Speaker = Silent {}

test "the help's chord is a major one, and opening the help doesn't leave it stuck" {
  tab = open_tab("/")
  tab.click("Piano")
  for key in ["a", "d", "g"] { tab.key_down(key) }
  tab.click("How it works")
  expect tab.has_text(role(:dialog), "hold A, D and G")
  for key in ["a", "d", "g"] { tab.key_up(key) }
  expect heard() == [261.6, 329.6, 392.0] and still_held() == []
  tab.click("Close")
  expect tab.count(role(:dialog)) == 0
}

test "the help explains modes and their keys, and its chord does turn minor" {
  tab = open_tab("/")
  tab.click("Piano")
  for key in ["a", "d", "g"] { tab.key_down(key) }
  for _ in 0..2 { tab.press("]") }
  expect now_sounding() == [261.6, 311.1, 392.0]
  tab.click("How it works")
  for words in ["In mode 2, seed 2 is home", "with [ and ]", "press ] twice", "Previous mode"] {
    expect tab.has_text(role(:dialog), words)
  }
}

test "the help says that a step can be typed" {
  tab = open_diatonic(1)
  tab.click("How it works")
  expect tab.has_text(role(:dialog), "Under the ruler, type either step in cents")
}

test "the help lists each command with its key" {
  tab = open_diatonic(2)
  tab.click("How it works")
  expect tab.texts(css("dt, dd")).chunks(2).map(row => row.join(": ")) == [
    "Narrow the angle: ←",
    "Widen the angle: →",
    "Move the typing keys lower: ↓",
    "Move the typing keys higher: ↑",
    "Play the next seed counterclockwise: Shift ←",
    "Play the next seed clockwise: Shift →",
    "Stop everything: Esc",
    "Previous mode: [",
    "Next mode: ]",
  ]
}
