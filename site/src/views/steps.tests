import test_tabs { css, open_tab, role, wait }
import ../helpers {
  Silent, angle_field, enter, heard, large_field, now_sounding, open_diatonic, settled_address,
  shown_mode, small_field, steps, typed,
}
import ../sound/speaker { Speaker }

with test_tabs, Speaker = Silent {}

test "a large step of 193.2 gives meantone, which plays at once and goes into the link" {
  tab = open_diatonic(2)
  enter(tab, large_field, "193.2")
  expect tab.value(angle_field) == "1161/2000" and shown_mode(tab) == ["Mode 2 of 7", "Major"]
  expect steps(tab) == ["5 large of 193.2¢", "2 small of 117.0¢"]
  expect typed(tab, "asdfghjk") == [261.6, 292.5, 327.0, 349.9, 391.2, 437.4, 489.1, 523.3]
  tab.click("Copy link")
  expect (tab.copied() else "").ends_with("?angle=1161/2000&seeds=24&scale=7&mode=2")
}

test "the example in README.md plays a major scale, a minor one and then meantone" {
  tab = open_tab("/")
  tab.click("Piano")
  expect typed(tab, "asdfghjk") == [261.6, 293.7, 329.6, 349.2, 392.0, 440.0, 493.9, 523.3]
  expect typed(tab, "]]]asdfghjk") == [261.6, 293.7, 311.1, 349.2, 392.0, 415.3, 466.2, 523.3]
  expect shown_mode(tab) == ["Mode 5 of 7", "Minor"] and typed(tab, "[[[") == []
  enter(tab, large_field, "193.2")
  expect tab.value(angle_field) == "1161/2000"
  expect typed(tab, "asdfghjk") == [261.6, 292.5, 327.0, 349.9, 391.2, 437.4, 489.1, 523.3]
}

test "either step sets the angle, exactly if that fits, and the other changes to suit" {
  tab = open_diatonic(2)
  enter(tab, small_field, "90¢")
  expect tab.value(angle_field) == "117/200"
    and steps(tab) == ["5 large of 204.0¢", "2 small of 90.0¢"]
  expect typed(tab, "g") == [392.4]
  enter(tab, large_field, "200")
  expect tab.value(angle_field) == "7/12"
  enter(tab, large_field, "193.157")
  expect tab.value(angle_field) == "78195/134707"
    and steps(tab) == ["5 large of 193.2¢", "2 small of 117.1¢"]
}

test "the sunflower's rounded figure changes nothing, and a typed one keeps its seeds" {
  tab = open_tab("/")
  tab.focus(large_field)
  expect tab.value(large_field) == "108.2"
  tab.press("enter")
  expect tab.value(angle_field) == "377/987" and not tab.is_focused(large_field)
  enter(tab, large_field, "120")
  expect tab.value(angle_field) == "19/50"
    and steps(tab) == ["8 large of 120.0¢", "5 small of 48.0¢"]
  expect tab.value("Seeds") == "233" and typed(tab, "asd") == [261.6, 269.0, 288.3]
}

test "a scale of fourths keeps its mode, and Mavila its two large steps" {
  tab = open_tab("/?angle=5/12&seeds=24&scale=7&mode=6")
  enter(tab, large_field, "204")
  expect tab.value(angle_field) == "83/200" and shown_mode(tab) == ["Mode 6 of 7", "Major"]
  tab.click("Mavila")
  enter(tab, large_field, "225")
  expect tab.value(angle_field) == "9/16"
    and steps(tab) == ["2 large of 225.0¢", "5 small of 150.0¢"]
  expect typed(tab, "f") == [354.3]
}

test "a held chord bends to a typed step over the drone, and no tone starts" {
  tab = open_diatonic(5)
  tab.click("Drone")
  for key in ["a", "d", "g"] { tab.key_down(key) }
  enter(tab, large_field, "210")
  expect tab.value(angle_field) == "47/80" and heard() == [130.8, 261.6, 311.1, 392.0]
  expect now_sounding() == [130.8, 261.6, 308.4, 393.1]
}

test "a scale that's standing in becomes the picked one, and the keys stay where they were moved" {
  tab = open_tab("/?angle=18/31&seeds=24&scale=8")
  tab.press("up")
  enter(tab, large_field, "200")
  expect tab.value(angle_field) == "7/12" and tab.texts(css("#scale-size")) == ["7 notes"]
  expect tab.is_visible("Scale of 8 notes") and typed(tab, "a") == [523.3]
  expect settled_address(tab) == "/?angle=7/12&seeds=24&scale=7"
}

test "a mode that's standing in stays in use, and the picked one is kept" {
  tab = open_tab("/?angle=18/31&seeds=24&scale=8&mode=8")
  tab.key_down("s")
  enter(tab, large_field, "200")
  expect shown_mode(tab) == ["Mode 7 of 7", "Locrian"] and now_sounding() == [277.2]
  expect settled_address(tab) == "/?angle=7/12&seeds=24&scale=7&mode=8"
}

test "the largest scale takes the finest step that keeps it, and refuses a finer one" {
  set_time_limit(120s)
  tab = open_tab("/?angle=1/400&seeds=400&scale=399&mode=399")
  enter(tab, small_field, "0.001")
  expect tab.texts(role(:alert))
    == ["That's so near this step's limit that the nearest angle would lose the scale."]
  enter(tab, small_field, "0.002")
  expect steps(tab) == ["1 large of 1198.673¢", "398 small of 0.003¢"]
  expect settled_address(tab) == "/?angle=1/360000&seeds=400&scale=399&mode=399"
}

test "text that isn't a size is refused with advice, until Escape brings back the figure" {
  set_time_limit(120s)
  tab = open_diatonic(1)
  field = each(large_field, small_field)
  for text in ["abc", "-5", "193.1574", ""] {
    enter(tab, field, text)
    expect tab.texts(role(:alert))
      == ["Type a number of cents above zero, with up to three decimals, such as 193.2."]
    expect tab.is_focused(field) and tab.attribute(field, "aria-invalid") == "true"
    expect tab.value(angle_field) == "7/12" and heard() == [] and tab.value(field) == text
    tab.press("escape")
    expect steps(tab) == ["5 large of 200.0¢", "2 small of 100.0¢"] and tab.count(role(:alert)) == 0
  }
}

test "a size that would lose the scale bends no note, and doesn't pick a stand-in" {
  (link, advice) = each(
    (
      "/?angle=18/31&seeds=24&scale=8&mode=2",
      "To keep this scale, the large step has to be over 171.429¢ and under 240¢.",
    ),
    (
      "/?angle=7/12&seeds=24&scale=13&mode=2",
      "This scale has two steps only at this exact angle, so their sizes can't change.",
    ),
  )

  tab = open_tab(link)
  tab.key_down("d")
  tab.type(large_field, each("160", "250"))
  tab.press(each("enter", "tab"))
  expect tab.texts(role(:alert)) == [advice] and settled_address(tab) == link
  expect heard().size == 1 and now_sounding() == heard()
}

test "going into either field stops a drift" {
  tab = open_diatonic(1)
  tab.set_frame_rate(5)
  tab.click("Drift")
  wait(500ms)
  expect tab.attribute("Drift", "aria-pressed") == "true"
  tab.focus(each(large_field, small_field))
  expect tab.attribute("Drift", "aria-pressed") == "false"
}

test "with no scale, there are no fields" {
  expect open_diatonic(1).count(css(".in-use input")) == 2
  expect open_tab("/?angle=1/2").count(css(".in-use input")) == 0
}

test "leaving a field accepts its text, unless that's the figure or Escape has put it back" {
  tab = open_tab("/?angle=18/31&seeds=24&scale=8")
  tab.focus(large_field)
  for key in ["tab", "tab"] { tab.press(key) }
  tab.type(large_field, "200")
  for key in ["escape", "tab", "enter"] { tab.press(key) }
  expect settled_address(tab) == "/?angle=18/31&seeds=24&scale=8"
  tab.type(large_field, "204")
  tab.press("tab")
  expect tab.value(angle_field) == "117/200" and tab.value(small_field) == "90.0"
}

test "a rounded figure that's typed again is taken as it's typed" {
  tab = open_tab("/?angle=78195/134707&seeds=24&scale=7")
  tab.type(large_field, "193.2")
  tab.press(each("enter", "tab"))
  expect tab.value(angle_field) == "1161/2000"
}

test "refused text goes when the angle or the scale changes, or the other step is typed" {
  tab = open_diatonic(1)
  enter(tab, large_field, "250")
  figure = match each(0..3) {
    0 => {
      tab.click("Mavila")
      "205.5"
    }
    1 => {
      tab.click("Scale of 5 notes")
      "300.0"
    }
    else => {
      tab.type(small_field, "9")
      "200.0"
    }
  }

  expect tab.value(large_field) == figure and tab.count(role(:alert)) == 0
}

test "no key plays or runs a command in a field, and they all do after Enter" {
  set_time_limit(120s)
  tab = open_diatonic(2)
  tab.type(each(large_field, small_field), "1")
  for key in ["a", "]", "up", "right", "shift+right", "escape", "enter"] { tab.press(key) }
  expect heard() == [] and settled_address(tab) == "/?angle=7/12&seeds=24&scale=7&mode=2"
  for key in ["a", "]", "up", "a", "right"] { tab.press(key) }
  expect heard() == [261.6, 523.3] and shown_mode(tab)[0] == "Mode 3 of 7"
  expect tab.texts(css("#degrees")) == ["210.010°"]
}

test "a key that's holding a note doesn't repeat into a field, though any other does" {
  tab = open_diatonic(5)
  tab.key_down("g")
  tab.type(large_field, "2")
  tab.key_repeat("g")
  tab.key_down("0")
  tab.key_repeat("0")
  expect tab.value(large_field) == "200" and now_sounding() == [392.0]
  tab.key_up("g")
  expect now_sounding() == []
}

test "the fields and their advice fit a laptop and a phone, and the advice moves nothing" {
  set_time_limit(120s)
  tab = open_tab(each("/?angle=102113/351427&seeds=265&scale=265", "/?angle=1/360000&scale=2"))
  parts = css("#steps input, .modes, .board")
  for (width, height) in [(320, 568), (390, 844), (568, 320), (844, 390), (1366, 768)] {
    tab.resize(width, height)
    tab.type(large_field, "193.157¢")
    before = tab.bounding_boxes(parts)
    tab.press("enter")
    advice = tab.bounding_box(role(:alert))
    expect tab.bounding_boxes(parts) == before and not before.any(part => part.overlaps(advice))
    expect not tab.overflows_horizontally(css("html, #steps, #steps input"))
    if width == 1366 {
      expect tab.bounding_box(css(".page")).height <= 768.0
    } else {
      expect tab.bounding_boxes(css("#steps input")).all(box => min(box.width, box.height) >= 44.0)
    }

    tab.press("escape")
  }
}

test "on a phone, Enter leaves the steps in view" {
  tab = open_diatonic(2)
  tab.resize(390, 600)
  tab.type(large_field, "204")
  before = tab.bounding_box(large_field)
  tab.press("enter")
  expect tab.value(angle_field) == "117/200"
    and (tab.bounding_box(large_field).y - before.y).abs() < 30.0
}
