import test_tabs { BrowserTab, css, open_tab, role, wait }
import ../helpers {
  Silent, flower, heard, now_sounding, open_diatonic, press_flower, shown_mode, typed,
}
import ../sound/speaker { Speaker }

with test_tabs, Speaker = Silent {}

fn go_to(tab: BrowserTab, mode: Str) {
  tab.click(css("#mode"))
  tab.click("Mode {mode}")
}

test "the mode's buttons step once for a click or a key, and wrap round" {
  tab = open_diatonic(7)
  tab.click("Next mode")
  expect shown_mode(tab) == ["Mode 1 of 7", "Lydian"]
  tab.press_in("Previous mode", each("enter", "space"))
  expect shown_mode(tab) == ["Mode 7 of 7", "Locrian"]
  tab.click("Previous mode")
  expect shown_mode(tab) == ["Mode 6 of 7", "Phrygian"] and heard() == []
}

test "a tap steps the mode once, even while another finger holds a note, and scrolling doesn't" {
  tab = open_diatonic(2)
  tab.resize(390, 900)
  tab.tap("Next mode")
  expect shown_mode(tab) == ["Mode 3 of 7", "Mixolydian"]
  tab.finger_down(flower(), 110.8, 64.0, finger: 1)
  tab.finger_down("Next mode", 20.0, 20.0, finger: 2)
  tab.finger_up(finger: 2)
  expect heard() == [329.6] and now_sounding() == [311.1]
  tab.finger_up(finger: 1)
  tab.finger_down("Next mode", 20.0, 20.0)
  tab.finger_move("Next mode", 20.0, -100.0)
  tab.finger_up()
  expect shown_mode(tab) == ["Mode 4 of 7", "Dorian"]
}

test "the last mode stands in while there are too few notes, and the picked one comes back" {
  tab = open_diatonic(7)
  tab.key_down("s")
  tab.type("Seeds", "5")
  expect shown_mode(tab) == ["Mode 5 of 5"] and now_sounding() == []
  tab.type("Seeds", "1")
  expect tab.count(css(".modes")) == 0
  tab.type("Seeds", "24")
  expect shown_mode(tab) == ["Mode 7 of 7", "Locrian"]
}

test "a link's mode waits for a scale that's large enough" {
  tab = open_diatonic(9)
  expect shown_mode(tab) == ["Mode 7 of 7", "Locrian"]
  tab.click("Scale of 11 notes")
  expect shown_mode(tab) == ["Mode 9 of 11"]
}

test "a mode is named by its steps, at any angle" {
  expect shown_mode(open_diatonic(2)) == ["Mode 2 of 7", "Major"]
  meantone = open_tab("/?angle=18/31&seeds=24&scale=7&mode=2")
  expect shown_mode(meantone) == ["Mode 2 of 7", "Major"] and typed(meantone, "d") == [327.2]
  tab = open_tab("/?angle=5/12&seeds=24&scale=7")
  expect shown_mode(tab) == ["Mode 1 of 7", "Locrian"]
  expect typed(tab, "[[") == [] and shown_mode(tab) == ["Mode 6 of 7", "Major"]
}

test "Piano is major, Mavila bends its held notes, and Sunflower moves home and lets them go" {
  tab = open_tab("/")
  tab.click("Piano")
  expect shown_mode(tab) == ["Mode 2 of 7", "Major"]
  for key in ["a", "f"] { tab.key_down(key) }
  tab.click("Mavila")
  expect heard() == [261.6, 349.2] and now_sounding() == [261.6, 353.5]
  expect shown_mode(tab) == ["Mode 2 of 7"]
  tab.click("Sunflower")
  expect shown_mode(tab) == ["Mode 1 of 13"] and now_sounding() == []
}

test "an angle that's picked replaces the mode, even from a head with no scale" {
  tab = open_tab("/?angle=1/2&seeds=24&mode=3")
  (preset, mode) = each(
    ("Pure fifths", "1 of 5"),
    ("Quarter tones", "1 of 7"),
    ("Orwell", "1 of 9"),
    ("Mavila", "2 of 7"),
  )
  tab.click(preset)
  expect shown_mode(tab) == ["Mode {mode}"]
}

test "going straight to a mode has a held chord glide there, and closes the list" {
  tab = open_diatonic(2)
  for key in ["a", "d", "g"] { tab.key_down(key) }
  go_to(tab, "5 Minor")
  expect heard().size == 3 and now_sounding() == [261.6, 311.1, 392.0]
  expect shown_mode(tab) == ["Mode 5 of 7", "Minor"] and tab.count(css(".options")) == 0
}

test "going to the mode that's standing in picks it, and lets go of nothing" {
  // The spiral's second note isn't in the scale.
  tab = open_diatonic(9)
  tab.click("7 rising spirals")
  wait(150ms)
  go_to(tab, "7 Locrian")
  expect now_sounding() == [277.2]
  tab.click("Scale of 11 notes")
  expect shown_mode(tab) == ["Mode 7 of 11"]
}

test "mode 200 of 377 is one pick away, and goes into the link" {
  set_time_limit(120s)
  tab = open_tab("/?angle=377/987&seeds=400&scale=377")
  go_to(tab, "200")
  expect typed(tab, "asd") == [261.6, 262.2, 262.5]
  tab.click("Copy link")
  expect (tab.copied() else "").ends_with("/?angle=377/987&seeds=400&scale=377&mode=200")
}

test "a link to mode 200 of 377 opens the head turned that far, and the list opens at that mode" {
  set_time_limit(120s)
  tab = open_tab("/?angle=377/987&seeds=400&scale=377&mode=200")
  press_flower(tab, -0.7, -9.9)
  tab.pointer_up()
  expect tab.texts(css("#readout span")) == ["Seed 1 · 1186.6¢ above C · 519.2 Hz"]
  tab.click(css("#mode"))
  expect tab.bounding_box("Mode 200").overlaps(tab.bounding_box(css(".options")))
}

test "after a click between the modes, the keyboard still scrolls their list" {
  tab = open_tab("/?angle=1/100&seeds=99&scale=99&mode=99")
  tab.click(css("#mode"))
  list = tab.bounding_box(css(".options"))
  expect not tab.bounding_box("Mode 1").overlaps(list)
  tab.point_at(css(".options"), 3.0, 40.0)
  tab.pointer_down()
  tab.pointer_up()
  tab.press("home")
  expect tab.bounding_box("Mode 1").overlaps(list)
}

test "with the list of modes open, all the keys still work, and Escape stops everything" {
  tab = open_diatonic(2)
  for target in [Text("Drone"), css("#mode")] { tab.click(target) }
  tab.focus(each(Text("Mode 2 Major"), css(".options"), css("#mode")))
  tab.press("up")
  expect typed(tab, "]]d") == [622.3]
  tab.press("escape")
  expect now_sounding() == [] and tab.count(css(".options")) == 0
}

test "on a phone, either way up, the mode's controls are large enough and the list is in view" {
  set_time_limit(120s)
  tab = open_tab("/?angle=1/400&seeds=400&scale=399&mode=399")
  for (width, height) in [(320, 568), (390, 844), (568, 320), (844, 390)] {
    tab.resize(width, height)
    tab.click(css("#mode"))
    list = tab.bounding_box(css(".options"))
    expect list.x >= 0.0 and list.x + list.width <= F64(width)
    expect list.y >= 0.0 and list.y + list.height <= F64(height)
    expect tab.bounding_boxes(css(".modes button")).all(box => min(box.width, box.height) >= 44.0)
    expect not tab.overflows_horizontally(css("html, .modes, #mode, .options"))
    tab.click("Mode 399")
  }
}

test "on a small phone, no mode's name moves the buttons or the keys" {
  tab = open_diatonic(1)
  tab.resize(320, 1800)
  parts = css(".modes button, .board")
  before = tab.bounding_boxes(parts)
  for _ in 0..6 {
    tab.press("]")
    expect tab.bounding_boxes(parts) == before and not tab.overflows_horizontally(css("#mode"))
  }
}

test "the list of modes fills its popover" {
  tab = open_diatonic(1)
  tab.click(css("#mode"))
  (popover, list) = (tab.bounding_box(role(:dialog)), tab.bounding_box(css(".options")))
  expect popover.width - list.width <= 2.0 and popover.height - list.height <= 2.0
}
