import test_tabs { css, open_tab }
import ../helpers { Silent, heard, open_diatonic, open_head, press_flower, still_held }
import ../sound/speaker { Speaker }

with test_tabs, Speaker = Silent {}

// At a quarter of a turn, the spokes are C at the top, then E♭, F♯ and A.
test "a seed sounds while it's pressed, and lights all the seeds of its key" {
  tab = open_head("1/4", 9)
  press_flower(tab, -200.0, 0.0)
  expect still_held() == [440.0]
  expect tab.count(css(".seed.lit")) == 2 and tab.count(css(".spoke.lit")) == 1
  expect tab.texts(css("#readout > *")) == ["A", "Seed 4 · 900.0¢ above C · 440.0 Hz"]
  tab.pointer_up()
  expect heard() == [440.0] and still_held() == []
  expect tab.count(css(".lit")) == 0
}

test "the bare ground between the spokes is silent" {
  tab = open_head("1/4", 9)
  press_flower(tab, 150.0, 150.0)
  expect heard() == []
}

test "the readout follows its seed as the angle turns, and goes when the seed does" {
  tab = open_head("7/12", 5)
  tab.press("b")
  tab.type("Angle", "30000")
  expect tab.texts(css("#readout > *")) == ["E♭", "Seed 4 · 300.0¢ above C · 155.6 Hz"]
  tab.type("Seeds", "3")
  expect tab.is_visible("Drag over the seeds to play")
}

test "in mode 2, the second seed points up, and each seed sounds the pitch that it points to" {
  tab = open_diatonic(2)
  for (x, y, readout) in [
    (0.0, -61.5, "Seed 2 · 0.0¢ above C · 261.6 Hz"),
    (0.0, -184.4, "Seed 2 · 0.0¢ above C · 261.6 Hz"),
    (0.0, 137.4, "Seed 8 · 600.0¢ above C · 370.0 Hz"),
    (17.7, 30.7, "Seed 1 · 500.0¢ above C · 349.2 Hz"),
  ] {
    press_flower(tab, x, y)
    tab.pointer_up()
    expect tab.texts(css("#readout span")) == [readout]
  }

  expect heard() == [261.6, 261.6, 370.0, 349.2] and tab.texts(css("#readout strong")) == ["F"]
  expect tab.count(css(`.seed[cy="137.4"]:not(.in-scale)`)) == 1
}

test "with no scale, the first seed is home whichever mode was picked" {
  tab = open_tab("/?angle=1/2&seeds=8&mode=2")
  press_flower(tab, 0.0, -54.7)
  expect tab.texts(css("#readout span")) == ["Seed 1 · 0.0¢ above C · 261.6 Hz"]
}
