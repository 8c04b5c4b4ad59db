import test_tabs { css }
import ../listening { Silent, open_head, press_flower, still_held }
import ../sound/speaker { Speaker }

with test_tabs, Speaker = Silent {}

test "each note of the scale has a petal, which is the same key as its seeds" {
  tab = open_head("7/12", 24)
  tab.click("Scale of 5 notes")
  expect tab.count(css(".petal")) == 5 and tab.count(css(".seed.in-scale")) == 10
  press_flower(tab, -360.0, 0.0)
  expect still_held() == [440.0]
  expect tab.attribute(css(".petal.lit"), "transform") == "rotate(270)"
  expect tab.count(css(".seed.lit")) == 2 and tab.count(css(".ruler .lit:last-child")) == 1
}

test "the rim shows a major scale's two small steps, below G and below C" {
  tab = open_head("7/12", 24)
  tab.click("Scale of 7 notes")
  expect tab.count(css(`.arc.step-large[stroke-dasharray="2 12"]`)) == 5

  // A circle's dashes start at three o'clock, so these start at six and at eleven.
  expect tab.count(css(`.arc.step-small[transform="rotate(90)"]`)) == 1
  expect tab.count(css(`.arc.step-small[transform="rotate(240)"]`)) == 1
}
