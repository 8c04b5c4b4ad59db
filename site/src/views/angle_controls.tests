import test_tabs { css, open_tab, role, wait }
import ../listening { Silent, now_sounding, open_diatonic }
import ../sound/speaker { Speaker }

with test_tabs, Speaker = Silent {}

test "the slider and its buttons turn the angle" {
  tab = open_tab("/")
  tab.type("Angle", "210000")
  expect tab.value("Fraction of a turn") == "7/12"
  tab.click("Widen the angle")
  expect tab.texts(css("#degrees")) == ["210.010°"]
  tab.click("Narrow the angle")
  expect tab.value("Fraction of a turn") == "7/12"
}

test "a typed fraction, or degrees, is shown in its lowest terms" {
  tab = open_tab("/")
  tab.type("Fraction of a turn", each("2/8", "90"))
  tab.press(each("enter", "tab"))
  expect tab.value("Fraction of a turn") == "1/4"
  expect tab.texts(css("#degrees")) == ["90.000°"]
}

test "a number below 1 is a share of a turn, unless it has a degree sign" {
  tab = open_tab("/?seeds=5")
  for (typed, shown) in [
    ("0.25", "1/4"),
    ("0.618", "309/500"),
    (".25", "1/4"),
    ("0.999", "999/1000"),
    ("0.142857", "1/7"),
    ("137.5 °", "55/144"),
    ("0.25°", "1/1438"),
    ("1", "1/360"),
    ("51.429", "1/7"),
  ] {
    tab.type("Fraction of a turn", typed)
    tab.press("enter")
    expect tab.value("Fraction of a turn") == shown
  }

  tab.type("Fraction of a turn", "-0.25")
  tab.press("enter")
  expect tab.texts(role(:alert)) == ["The angle has to be from nothing up to one full turn."]
  expect tab.texts(css("#degrees")) == ["51.429°"]
}

test "the advice and the help give all three ways to type an angle" {
  tab = open_tab("/?seeds=5")
  tab.type("Fraction of a turn", "a fifth")
  tab.press("enter")
  expect tab.texts(role(:alert))
    == ["Type a fraction (7/12), a share of a turn (0.25) or degrees (137.5°)."]
  tab.click("How it works")
  for form in [
    "a fraction such as 7/12",
    "a share of a turn such as 0.25",
    "degrees such as 137.5",
  ] {
    expect tab.has_text(role(:dialog), form)
  }
}

test "a mistyped fraction changes nothing, and its advice goes when the angle next moves" {
  tab = open_tab("/")
  tab.type("Fraction of a turn", "3/0")
  tab.press("enter")
  expect tab.texts(role(:alert)) == ["The bottom of the fraction has to be from 1 to 360,000."]
  expect tab.texts(css("#degrees")) == ["137.508°"]
  tab.type("Angle", "90000")
  expect tab.texts(role(:alert)) == []
  expect tab.value("Fraction of a turn") == "1/4"
}

test "Escape abandons what was typed" {
  tab = open_tab("/")
  tab.type("Fraction of a turn", "1/3")
  tab.press("escape")
  tab.press("tab")
  expect tab.value("Fraction of a turn") == "377/987"
}

test "a key that's holding a note doesn't repeat into the angle, but does once it's pressed there" {
  tab = open_diatonic(2)
  tab.key_down("2")
  tab.press_in("Fraction of a turn", "end")
  for _ in 0..2 { tab.key_repeat("2") }
  tab.click(css("h1"))
  wait(1s)
  expect tab.value("Fraction of a turn") == "7/12" and now_sounding() == [1174.7]
  expect tab.address() == "/?angle=7/12&seeds=24&scale=7&mode=2"
  tab.key_up("2")
  tab.press_in("Fraction of a turn", "end")
  tab.key_down("2")
  tab.key_repeat("2")
  expect tab.value("Fraction of a turn") == "7/1222"
}

test "a preset sets its angle and scale, and its story goes when the angle moves on" {
  tab = open_tab("/")
  tab.type("Seeds", "3")
  tab.click("Piano")
  expect tab.texts(css(".panel [aria-pressed=true]")) == ["Piano", "7"]
  expect tab.has_text(css("#story"), "A piano's fifth")
  tab.click("Widen the angle")
  expect tab.texts(css(".panel [aria-pressed=true]")) == ["7"]
  expect tab.texts(css("#story"))
    == ["Each seed is 700.0¢ past the last. A piano's keys are 100¢ apart."]
}

test "advice about a mistake doesn't move the buttons" {
  tab = open_tab("/")
  before = tab.bounding_box("Piano")
  tab.type("Fraction of a turn", "7/")
  tab.press("enter")
  expect tab.is_visible(role(:alert)) and tab.bounding_box("Piano") == before
  expect not tab.bounding_box(role(:alert)).overlaps(before)
}
