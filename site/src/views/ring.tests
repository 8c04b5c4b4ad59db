import test_tabs { css, open_tab }
import ../helpers { Silent, angle_field, flower, heard, open_head, press_flower }
import ../sound/speaker { Speaker }

with test_tabs, Speaker = Silent {}

test "dragging the ring a quarter turn takes the last seed, and the knob, just as far" {
  tab = open_head("1/4", 101)
  press_flower(tab, 0.0, -468.0)

  // The hand strays onto the seeds, which stay silent.
  tab.point_at(flower(), 250.0, 0.0)
  tab.pointer_up()
  tab.point_at(flower(), 0.0, 468.0)
  expect tab.texts(css("#degrees")) == ["90.900°"] and heard() == []
  expect tab.attribute(css(".knob"), "transform") == "rotate(90) translate(0 -468)"
}

test "a strum that runs onto the ring doesn't turn it" {
  tab = open_head("1/4", 101)
  press_flower(tab, 0.0, -250.0)
  tab.point_at(flower(), 0.0, -468.0)
  tab.point_at(flower(), 468.0, 0.0)
  expect tab.value(angle_field) == "1/4"
}

test "touching the ring without turning it keeps a fraction that's finer than the dial" {
  tab = open_head("46368/121393", 101)
  press_flower(tab, 0.0, -468.0)
  tab.point_at(flower(), 0.0, -460.0)
  expect tab.value(angle_field) == "46368/121393"
}

test "the piano's notes go clockwise from C at the top" {
  tab = open_head("1/4", 9)
  expect tab.texts(css(`.ring text[y="-468"]`)) == ["C"]
  expect tab.texts(css(`.ring text[x="468"]`)) == ["E♭"]
}

test "in any mode, the ring turns the angle just as far, and the knob stays under the hand" {
  tab = open_tab("/?angle=1/4&seeds=101&scale=3&mode=3")
  press_flower(tab, 0.0, -468.0)
  tab.point_at(flower(), 468.0, 0.0)
  expect tab.texts(css("#degrees")) == ["90.900°"]
    and tab.texts(css(`.ring text[y="-468"]`)) == ["C"]
  expect tab.attribute(css(".knob"), "transform") == "rotate(90) translate(0 -468)"
}
