import test_tabs { css, open_tab, wait }
import ../helpers { Silent, heard, open_diatonic, open_head, still_held }
import ../sound/speaker { Speaker }

with test_tabs, Speaker = Silent {}

test "Scale runs up an octave and back, and then stops" {
  tab = open_head("7/12", 3)
  tab.click("Scale")
  expect tab.attribute("Scale", "aria-pressed") == "true"
  wait(10s)
  expect heard() == [261.6, 293.7, 392.0, 523.3, 392.0, 293.7, 261.6] and still_held() == []
  expect tab.attribute("Scale", "aria-pressed") == "false"
}

test "each spiral is strummed in turn, until the button is pressed again" {
  // Seven fifths are a semitone up, so these spirals climb from C, and then from G.
  tab = open_head("7/12", 28)
  tab.click("7 rising spirals")
  expect tab.attribute(css(".strummed"), "points") == "0,-33 64,-112 155,-90 218,0"
  wait(1100ms)
  tab.click("7 rising spirals")
  wait(5s)
  expect heard() == [261.6, 277.2, 293.7, 311.1, 392.0, 415.3] and still_held() == []
  expect tab.count(css(".strummed")) == 0
}

test "a falling spiral falls, and takes over from the scale" {
  tab = open_head("7/12", 28)
  tab.click("Scale")
  tab.click("5 falling spirals")
  wait(500ms)
  expect heard() == [261.6, 261.6, 493.9, 466.2, 440.0] and still_held() == [440.0]
}

test "threads follow the plainest spirals, or those being strummed, but never cross open ground" {
  tab = open_head("377/987", 233)
  expect tab.count(css(".thread")) == 34
  tab.click("21 rising spirals")
  expect tab.count(css(".thread")) == 21
  tab.type("Angle", "210000")
  expect tab.count(css(".thread")) == 0
}

test "playing stops when there's nothing left to play" {
  tab = open_head("7/12", 28)
  tab.click(each("Scale", "7 rising spirals"))
  tab.type("Seeds", "1")
  wait(1s)
  tab.type("Seeds", "28")
  wait(1s)
  expect heard() == [261.6] and still_held() == []
}

test "Scale runs up from home" {
  open_diatonic(2).click("Scale")
  wait(10s)
  rising: List<F64> = [261.6, 293.7, 329.6, 349.2, 392.0, 440.0, 493.9]
  expect heard() == rising + [523.3] + rising.reversed()
}

test "the spirals begin on home, even partway along one, and the next is played in full" {
  // Seed 7 is the second of its five. The next spiral begins with seed 3.
  open_tab("/?angle=7/12&seeds=24&scale=7&mode=7").click("5 falling spirals")
  wait(1s)
  expect heard() == [261.6, 493.9, 466.2, 440.0, 415.3, 392.0]
}
