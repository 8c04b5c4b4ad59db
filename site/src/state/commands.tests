import test_tabs { css, open_tab, role, wait }
import ../listening { Silent, heard, still_held }
import ../sound/speaker { Speaker }

with test_tabs, Speaker = Silent {}

test "the arrows turn the angle and move the typing keys" {
  tab = open_tab("/?angle=7/12&scale=7")
  for key in ["right", "right", "left", "up", "a", "down", "down", "down", "a"] { tab.press(key) }
  expect tab.texts(css("#degrees")) == ["210.010°"]
  expect heard() == [523.3, 130.8]
}

test "an arrow on a slider moves only that slider" {
  tab = open_tab("/?angle=7/12&seeds=20")
  tab.press_in("Seeds", "right")
  tab.press_in("Angle", "right")
  expect tab.texts(css("#degrees, #seed-count")) == ["210.100°", "21"]
}

test "after a typed angle, ↑ moves the typing keys as far as they go, and leaves the angle" {
  tab = open_tab("/?scale=7")
  tab.type("Fraction of a turn", "7/12")
  for key in ["enter", "up", "a", "up", "up", "up", "a"] { tab.press(key) }
  expect tab.value("Fraction of a turn") == "7/12"
  expect heard() == [523.3, 1046.5]
}

test "after a typed angle, → and ← nudge it there and back" {
  tab = open_tab("/")
  tab.type("Fraction of a turn", "18/31")
  tab.press("enter")
  tab.press("right")
  expect tab.texts(css("#degrees")) == ["209.042°"]
  tab.press("left")
  expect tab.value("Fraction of a turn") == "18/31"
}

test "on the Seeds slider, ↓ moves the typing keys and → adds a seed" {
  tab = open_tab("/")
  tab.click("Piano")
  tab.type("Seeds", "100")
  tab.press("down")
  tab.press("a")
  expect tab.texts(css("#seed-count")) == ["100"] and heard() == [130.8]
  tab.press("right")
  expect tab.texts(css("#seed-count")) == ["101"] and tab.value("Fraction of a turn") == "7/12"
}

test "Escape stops everything" {
  tab = open_tab("/?seeds=20")
  for button in ["Drone", "Scale", "Drift"] { tab.click(button) }
  tab.press("escape")
  wait(2s)
  expect heard() == [130.8, 261.6] and still_held() == []
  expect tab.attribute("Drift", "aria-pressed") == "false"
}

test "the help's chord is a major one, and opening the help doesn't leave it stuck" {
  tab = open_tab("/")
  tab.click("Piano")
  for key in ["a", "d", "g"] { tab.key_down(key) }
  tab.click("How it works")
  expect tab.has_text(role(:dialog), "hold A, D and G")
  for key in ["a", "d", "g"] { tab.key_up(key) }
  expect heard() == [261.6, 329.6, 392.0] and still_held() == []
  tab.click("Close")
  expect tab.count(role(:dialog)) == 0
}

test "Escape also lets go of a key that's stuck down" {
  tab = open_tab("/?seeds=20")
  tab.key_down("a")
  tab.press("escape")
  expect heard() == [261.6] and still_held() == []
}
