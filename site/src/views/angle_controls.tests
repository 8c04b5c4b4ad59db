import test_tabs { css, open_tab, role }
import ../helpers { Silent, angle_field, enter, now_sounding, open_diatonic, settled_address }
import ../sound/speaker { Speaker }

with test_tabs, Speaker = Silent {}

test "the slider and its buttons turn the angle" {
  tab = open_tab("/")
  tab.type("Angle", "210000")
  expect tab.value(angle_field) == "7/12"
  tab.click("Widen the angle")
  expect tab.texts(css("#degrees")) == ["210.010°"]
  tab.click("Narrow the angle")
  expect tab.value(angle_field) == "7/12"
}

test "a typed fraction, or degrees, is shown in its lowest terms" {
  tab = open_tab("/")
  tab.type(angle_field, each("2/8", "90"))
  tab.press(each("enter", "tab"))
  expect tab.value(angle_field) == "1/4"
  expect tab.texts(css("#degrees")) == ["90.000°"]
}

test "a number below 1 is a share of a turn, unless it has a degree sign" {
  tab = open_tab("/?seeds=5")
  for (typed, shown) in [
    ("0.25", "1/4"),
    ("0.618", "309/500"),
    (".25", "1/4"),
    ("0.999", "999/1000"),
    ("0.142857", "1/7"),
    ("137.5 °", "55/144"),
    ("0.25°", "1/1438"),
    ("1", "1/360"),
    ("51.429", "1/7"),
  ] {
    enter(tab, angle_field, typed)
    expect tab.value(angle_field) == shown
  }

  enter(tab, angle_field, "-0.25")
  expect tab.texts(role(:alert)) == ["The angle has to be from nothing up to one full turn."]
  expect tab.texts(css("#degrees")) == ["51.429°"]
}

test "the advice and the help give all three ways to type an angle" {
  tab = open_tab("/?seeds=5")
  enter(tab, angle_field, "a fifth")
  expect tab.texts(role(:alert))
    == ["Type a fraction (7/12), a share of a turn (0.25) or degrees (137.5°)."]
  tab.click("How it works")
  for form in [
    "a fraction such as 7/12",
    "a share of a turn such as 0.25",
    "degrees such as 137.5",
  ] {
    expect tab.has_text(role(:dialog), form)
  }
}

test "a mistyped fraction changes nothing, and its advice goes when the angle next moves" {
  tab = open_tab("/")
  enter(tab, angle_field, "3/0")
  expect tab.texts(role(:alert)) == ["The bottom of the fraction has to be from 1 to 360,000."]
  expect tab.texts(css("#degrees")) == ["137.508°"]
  tab.type("Angle", "90000")
  expect tab.texts(role(:alert)) == []
  expect tab.value(angle_field) == "1/4"
}

test "Escape abandons what was typed" {
  tab = open_tab("/")
  tab.type(angle_field, "1/3")
  tab.press("escape")
  tab.press("tab")
  expect tab.value(angle_field) == "377/987"
}

test "a key that's holding a note doesn't repeat into the angle, but does once it's pressed there" {
  tab = open_diatonic(2)
  tab.key_down("2")
  tab.press_in(angle_field, "end")
  for _ in 0..2 { tab.key_repeat("2") }
  tab.click(css("h1"))
  expect settled_address(tab) == "/?angle=7/12&seeds=24&scale=7&mode=2"
  expect tab.value(angle_field) == "7/12" and now_sounding() == [1174.7]
  tab.key_up("2")
  tab.press_in(angle_field, "end")
  tab.key_down("2")
  tab.key_repeat("2")
  expect tab.value(angle_field) == "7/1222"
}

test "a preset sets its angle and scale, and its story goes when the angle moves on" {
  tab = open_tab("/")
  tab.type("Seeds", "3")
  tab.click("Piano")
  expect tab.texts(css(".panel [aria-pressed=true]")) == ["Piano", "7"]
  expect tab.has_text(css("#story"), "A piano's fifth")
  tab.click("Widen the angle")
  expect tab.texts(css(".panel [aria-pressed=true]")) == ["7"]
  expect tab.texts(css("#story"))
    == ["Each seed is 700.0¢ past the last. A piano's keys are 100¢ apart."]
}

test "advice about a mistake doesn't move the buttons" {
  tab = open_tab("/")
  before = tab.bounding_box("Piano")
  enter(tab, angle_field, "7/")
  expect tab.is_visible(role(:alert)) and tab.bounding_box("Piano") == before
  expect not tab.bounding_box(role(:alert)).overlaps(before)
}
