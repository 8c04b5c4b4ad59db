import test_tabs { css }
import ../listening { Silent, flower, heard, open_head, still_held }
import ../sound/speaker { Speaker }

with test_tabs, Speaker = Silent {}

// At a quarter of a turn, the spokes are C at the top, then E♭, F♯ and A.
test "a seed sounds while it's pressed, and lights all the seeds of its key" {
  tab = open_head("1/4", 9)
  tab.point_at(flower(), -200.0, 0.0)
  tab.pointer_down()
  expect still_held() == [440.0]
  expect tab.count(css(".seed.lit")) == 2 and tab.count(css(".spoke.lit")) == 1
  expect tab.texts(css("#readout > *")) == ["A", "Seed 4 · 900.0¢ above C · 440.0 Hz"]
  tab.pointer_up()
  expect heard() == [440.0] and still_held() == []
  expect tab.count(css(".lit")) == 0
}

test "the bare ground between the spokes is silent" {
  tab = open_head("1/4", 9)
  tab.point_at(flower(), 150.0, 150.0)
  tab.pointer_down()
  expect heard() == []
}

test "the readout follows its seed as the angle turns, and goes when the seed does" {
  tab = open_head("7/12", 5)
  tab.press("b")
  tab.type("Angle", "30000")
  expect tab.texts(css("#readout > *")) == ["E♭", "Seed 4 · 300.0¢ above C · 155.6 Hz"]
  tab.type("Seeds", "3")
  expect tab.is_visible("Drag over the seeds to play")
}
