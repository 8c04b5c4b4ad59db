import test_tabs { css, open_tab }
import ../helpers { Silent, open_diatonic, open_head, press_flower, still_held }
import ../sound/speaker { Speaker }

with test_tabs, Speaker = Silent {}

test "each note of the scale has a petal, which is the same key as its seeds" {
  tab = open_head("7/12", 24)
  tab.click("Scale of 5 notes")
  expect tab.count(css(".petal")) == 5 and tab.count(css(".seed.in-scale")) == 10
  press_flower(tab, -360.0, 0.0)
  expect still_held() == [440.0]
  expect tab.attribute(css(".petal.lit"), "transform") == "rotate(270)"
  expect tab.count(css(".seed.lit")) == 2 and tab.count(css(".ruler .lit:last-child")) == 1
}

test "the rim shows a major scale's two small steps, below G and below C" {
  tab = open_head("7/12", 24)
  tab.click("Scale of 7 notes")
  expect tab.count(css(`.arc.step-large[stroke-dasharray="2 12"]`)) == 5

  // A circle's dashes start at three o'clock, so these start at six and at eleven.
  expect tab.count(css(`.arc.step-small[transform="rotate(90)"]`)) == 1
  expect tab.count(css(`.arc.step-small[transform="rotate(240)"]`)) == 1
}

test "the petals point at the scale's notes, and just the seeds of those pitches are gold" {
  tab = open_tab("/?angle=7/12&seeds=15&scale=5")
  for degrees in [0, 60, 120, 210, 270] {
    expect tab.count(css(".petal[transform='rotate({degrees})']")) == 1
  }

  // The seeds are drawn in order, after the last spoke.
  gold = List
    .filled_by(15, seed => seed)
    .filter(seed => tab.count(css(".spoke{" + .seed".repeat(seed + 1)}.in-scale")) == 1)
  expect gold == [0, 1, 2, 3, 4, 12, 13, 14]
}

test "a large scale has as many notes, petals and gold seeds as its button says" {
  tab = open_tab("/?angle=1/400&seeds=400&scale=399")
  expect tab.texts(css("#scale-size, .counts [aria-pressed=true]")) == ["399 notes", "399"]
  expect tab.count(css(".petal")) == 399 and tab.count(css(".seed.in-scale")) == 399
}

test "the petals and the rim turn with the head" {
  tab = open_diatonic(2)
  for degrees in [0, 60, 120, 150, 210, 270, 330] {
    expect tab.count(css(":is(.petal, .stud)[transform='rotate({degrees})']")) == 2
  }

  // The small steps start at four o'clock and at eleven.
  expect tab.count(css(`.arc.step-small:is([transform="rotate(30)"], [transform="rotate(240)"])`))
    == 2
  press_flower(tab, 180.0, 311.8)
  expect still_held() == [349.2] and tab.attribute(css(".petal.lit"), "transform") == "rotate(150)"
}
