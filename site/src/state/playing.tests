import test_tabs { css, open_tab, wait }
import ../helpers { Silent, angle_field, flower, heard, now_sounding, open_diatonic, steps, typed }

with test_tabs, Speaker = Silent {}

test "a held major chord turns minor over the drone, and a note outside the scale is let go" {
  tab = open_diatonic(3)
  tab.click("Drone")
  for key in ["a", "d", "g"] { tab.key_down(key) }
  tab.finger_down(flower(), -68.7, -119.0)
  expect now_sounding() == [130.8, 261.6, 329.6, 392.0, 493.9]
  tab.press("]")
  expect heard().size == 5 and now_sounding() == [130.8, 261.6, 311.1, 392.0]
  expect tab.texts(css(".down .legend")) == ["A", "D", "G", ",", "/"]
  tab.key_up("d")
  expect now_sounding() == [130.8, 261.6, 392.0]
}

test "the readout follows a note that glides, and otherwise stays with its seed" {
  tab = open_diatonic(3)
  tab.key_down("e")
  tab.press("]")
  expect tab.texts(css("#readout > *")) == ["E♭", "Seed 1 · 300.0¢ above C · 622.3 Hz"]
  tab.key_up("e")
  tab.press("]")
  expect tab.texts(css("#readout > *")) == ["A♭", "Seed 1 · 800.0¢ above C · 830.6 Hz"]
}

test "held notes bend round home as the angle turns, even after they've glided" {
  tab = open_diatonic(1)
  for key in ["a", "f"] { tab.key_down(key) }
  tab.press("]")
  tab.type("Angle", "207000")
  expect heard() == [261.6, 370.0] and now_sounding() == [261.6, 351.3]
}

test "a held note jumps an octave as its seed passes home, and jumps back, all in one tone" {
  tab = open_tab("/?angle=599/1000&seeds=24&scale=7&mode=2")
  tab.key_down("j")
  for (arrow, presses, hertz) in [("right", 35, 523.2), ("right", 2, 261.7), ("left", 37, 521.4)] {
    for _ in 0..presses { tab.press(arrow) }
    expect now_sounding() == [hertz]
  }

  expect heard() == [521.4] and tab.value(angle_field) == "599/1000"
}

test "held notes are let go if the seeds, the count or the angle move home, but not the drone" {
  tab = open_diatonic(7)
  tab.click("Drone")
  tab.key_down("s")
  tab.type("Seeds", "12")
  tab.click("Scale of 8 notes")
  expect now_sounding() == [130.8, 277.2]
  match each(1, 2, 3) {
    1 => tab.type("Seeds", "5")
    2 => tab.click("Scale of 5 notes")
    else => tab.type("Angle", "180000")
  }

  expect now_sounding() == [130.8] and tab.count(css(".lit")) == 0
}

test "a spiral plays on through a change of mode" {
  // Its second note is seed 8, which isn't in the scale.
  tab = open_diatonic(1)
  tab.click("7 rising spirals")
  wait(200ms)
  tab.press("]")
  expect now_sounding() == []
  wait(100ms)
  expect heard() == [261.6, 277.2, 392.0]
}

type FewParts = Int where 3 <= it <= 20
type Presses = List<Bool> where it.size <= 4

test "after any steps, held keys sound as they would afresh, and only the mode has changed" (
  share: u8,
  parts: FewParts,
  size: FewParts,
  presses: Presses,
) {
  set_time_limit(120s)
  tab = open_tab(
    "/?angle={1 + Int(share) % (parts - 1)}/{parts}&seeds=21&scale={size}&mode={share}"
  )
  figures = css("#degrees, #seed-count, #scale-size, .counts, #steps")
  before = (tab.texts(figures) + steps(tab), tab.count(css(".in-scale")))
  for key in ["x", "a", "f"] { tab.key_down(key) }
  started = heard()
  for is_next in presses {
    tab.press(if is_next { "]" } else { "[" })
  }

  glided = now_sounding()
  expect heard() == started
  expect (tab.texts(figures) + steps(tab), tab.count(css(".in-scale"))) == before
  for key in ["x", "a", "f"] { tab.key_up(key) }
  expect now_sounding() == [] and typed(tab, "xaf") == glided
}
