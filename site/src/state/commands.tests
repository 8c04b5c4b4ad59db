import test_tabs { css, open_tab, role, wait }
import ../helpers {
  Silent, angle_field, control_count, enter, heard, large_field, open_diatonic, settled_address,
  small_field, still_held, typed,
}
import ../sound/speaker { Speaker }

with test_tabs, Speaker = Silent {}

test "the arrows turn the angle and move the typing keys" {
  tab = open_tab("/?angle=7/12&scale=7")
  for key in ["right", "right", "left", "up", "a", "down", "down", "down", "a"] { tab.press(key) }
  expect tab.texts(css("#degrees")) == ["210.010°"]
  expect heard() == [523.3, 130.8]
}

test "→ on a slider moves only that slider" {
  tab = open_tab("/?angle=7/12&seeds=20")
  tab.press_in("Seeds", "right")
  tab.press_in("Angle", "right")
  expect tab.texts(css("#degrees, #seed-count")) == ["210.100°", "21"]
}

test "a slider keeps Home, End and ←" {
  tab = open_tab("/?angle=7/12&seeds=20")
  for (key, degrees, seeds) in [
    ("end", "359.900°", "400"),
    ("left", "359.800°", "399"),
    ("home", "0.000°", "1"),
  ] {
    for slider in ["Angle", "Seeds"] { tab.press_in(slider, key) }
    expect tab.texts(css("#degrees, #seed-count")) == [degrees, seeds]
  }
}

test "the arrows run no command in the fraction field, or in the help" {
  tab = open_tab("/?angle=7/12&seeds=20&scale=7")
  tab.click(each(angle_field, "How it works"))
  for key in ["up", "right", "escape"] { tab.press(key) }
  tab.press_in("Seeds", "a")
  expect tab.value(angle_field) == "7/12" and heard() == [261.6]
}

test "after a typed angle, ↑ moves the typing keys as far as they go, and leaves the angle" {
  tab = open_tab("/?scale=7")
  enter(tab, angle_field, "7/12")
  for key in ["up", "a", "up", "up", "up", "a"] { tab.press(key) }
  expect tab.value(angle_field) == "7/12"
  expect heard() == [523.3, 1046.5]
}

test "after a typed angle, → and ← nudge it there and back" {
  tab = open_tab("/")
  enter(tab, angle_field, "18/31")
  tab.press("right")
  expect tab.texts(css("#degrees")) == ["209.042°"]
  tab.press("left")
  expect tab.value(angle_field) == "18/31"
}

test "on the Seeds slider, ↓ moves the typing keys and → adds a seed" {
  tab = open_tab("/")
  tab.click("Piano")
  tab.type("Seeds", "100")
  tab.press("down")
  tab.press("a")
  expect tab.texts(css("#seed-count")) == ["100"] and heard() == [130.8]
  tab.press("right")
  expect tab.texts(css("#seed-count")) == ["101"] and tab.value(angle_field) == "7/12"
}

test "whichever control has the focus, ↑ and ↓ move the typing keys and never the tuning" {
  set_time_limit(120s)
  tab = open_tab("/?angle=7/12&seeds=20&scale=7")
  var sliders_met = 0
  for _ in 0..control_count(tab) {
    tab.press("tab")
    sliders_met += tab.count(css(`[type="range"]:focus`))
    for (arrow, hertz) in [("up", 523.3), ("down", 261.6)] {
      for modifier in ["", "shift+", "ctrl+", "alt+", "meta+"] {
        tab.press("{modifier}{arrow}")
        expect tab.texts(css("#degrees, #seed-count")) == ["210.000°", "20"]
      }

      if [angle_field, large_field, small_field].any(field => tab.is_focused(field)) { continue }
      tab.press("a")
      expect heard().last() == hertz
    }
  }

  expect sliders_met == tab.count(css(`[type="range"]`))
}

test "a held ↑ or ↓ leaves a slider alone once the keys can go no further, or if there are none" {
  (fraction, degrees) = each(("7/12", "210.000°"), ("1/2", "180.000°"))
  arrow = each("up", "down")
  tab = open_tab("/?angle={fraction}&seeds=20&scale=7")
  tab.focus(each("Angle", "Seeds"))
  tab.key_down(arrow)
  for _ in 0..4 { tab.key_repeat(arrow) }
  expect tab.texts(css("#degrees, #seed-count")) == [degrees, "20"]
  expect tab.is_disabled(if arrow == "up" { "Higher" } else { "Lower" })
}

test "the keyboard alone can play the piano's F, which is in none of its scales" {
  tab = open_tab("/?angle=7/12&seeds=12&scale=7")
  for key in ["d", "shift+right"] { tab.press(key) }
  wait(1s)
  expect heard() == [329.6, 349.2] and still_held() == []
  expect tab.texts(css("#readout > *")) == ["F", "Seed 12 · 500.0¢ above C · 349.2 Hz"]
}

test "Shift and an arrow begin on home, and go round from there" {
  tab = open_diatonic(2)
  for key in [each("shift+right", "shift+left"), "shift+left", "shift+right", "shift+right"] {
    tab.press(key)
  }

  expect heard() == [261.6, 493.9, 261.6, 277.2]
}

type Few = Int where 1 <= it <= 8

test "Shift and an arrow go round every key of any head" (share: Few, parts: Few, seeds: Few) {
  set_time_limit(120s)
  tab = open_tab("/?angle={share % parts}/{parts}&seeds={seeds}")
  pitches = Set.of(List.filled_by(seeds, seed => seed * share % parts)).keys().sorted()
  rising = pitches.map(pitch => (261.6256 * (F64(pitch) / F64(parts)).exp2()).round_to(1))
  for _ in 0..=rising.size { tab.press("shift+right") }
  for _ in rising { tab.press("shift+left") }
  expect heard() == rising + [261.6] + rising.reversed()
}

test "Escape stops everything" {
  tab = open_tab("/?seeds=20")
  for button in ["Drone", "Scale", "Drift"] { tab.click(button) }
  tab.press("escape")
  wait(2s)
  expect heard() == [130.8, 261.6] and still_held() == []
  expect tab.attribute("Drift", "aria-pressed") == "false"
}

test "Escape stops the drone whichever control has the focus, and in the help" {
  set_time_limit(120s)
  tab = open_tab("/?angle=7/12&seeds=20&scale=7")
  for tabs in 0..control_count(tab) {
    tab.click("Drone")
    for _ in 0..tabs { tab.press("tab") }
    tab.press("escape")
    expect still_held() == []
  }

  for button in ["Drone", "How it works"] { tab.click(button) }
  expect still_held() == [130.8]
  tab.press("escape")
  expect still_held() == [] and tab.count(role(:dialog)) == 0
}

test "Escape lets go of a key that's stuck down" {
  tab = open_tab("/?seeds=20")
  tab.key_down("a")
  tab.press("escape")
  expect heard() == [261.6] and still_held() == []
}

test "one Escape closes the message about a link, and stops the drone, a spiral and the drift" {
  tab = open_diatonic(2)
  tab.set_frame_rate(5)
  for button in ["Drone", "7 rising spirals", "Drift", "Copy link"] { tab.click(button) }
  for _ in 0..10 {
    if not tab.is_focused("Dismiss") { tab.press("shift+tab") }
  }

  wait(500ms)
  expect tab.is_focused("Dismiss") and still_held().size == 2
  tab.press("escape")
  expect still_held() == [] and Speaker.silence.calls.size == 1
  (tones, degrees) = (heard(), tab.texts(css("#degrees")))
  wait(1s)
  expect tab.count("Dismiss") == 0 and heard() == tones and tab.texts(css("#degrees")) == degrees
}

// Each of these keeps Escape for itself. Shift+Tab goes on from it to every control in reach.
test "with a message, the help or the list of modes open, one Escape anywhere does all its work" {
  set_time_limit(120s)
  tab = open_tab("/?angle=7/12&seeds=8&scale=3")
  opener = each(Text("Copy link"), Text("How it works"), css("#mode"))
  var was_on_message = false
  for tabs in 0..control_count(tab) {
    tab.type(large_field, "x")
    for button in [Text("Drone"), Text("Copy link"), opener] { tab.click(button) }
    for _ in 0..tabs { tab.press("shift+tab") }
    was_on_message = was_on_message or tab.count(css(`[aria-label="Dismiss"]:focus`)) == 1
    expect still_held() == [130.8] and tab.value(large_field) == "x"
    tab.press("escape")
    expect still_held() == [] and tab.value(large_field) == "500.0"

    // If that closed the message, the help is still open.
    tab.press("escape")
    wait(10s)
  }

  expect was_on_message
}

test "] three times turns major to minor in silence, and [ keeps a move made with ↑" {
  tab = open_diatonic(2)
  expect typed(tab, "]]]") == []
  expect typed(tab, "asdfghjk") == [261.6, 293.7, 311.1, 349.2, 392.0, 415.3, 466.2, 523.3]
  tab.press("up")
  expect typed(tab, "[a") == [523.3]
}

test "[ and ] wrap round, and step from the mode in use" {
  tab = open_diatonic(7)
  tab.press("]")
  expect settled_address(tab) == "/?angle=7/12&seeds=24&scale=7"
  tab.press("[")
  expect settled_address(tab) == "/?angle=7/12&seeds=24&scale=7&mode=7"
  tab.type("Seeds", "5")
  tab.press("[")
  expect settled_address(tab) == "/?angle=7/12&seeds=5&scale=7&mode=4"
}

test "] goes by position, steps once while it's held, and leaves a browser's shortcuts alone" {
  tab = open_diatonic(1)
  for key in ["ctrl+]", "alt+]", "meta+]", "shift+]"] { tab.press(key) }
  tab.key_down("]")
  tab.key_repeat("]")
  expect settled_address(tab).ends_with("&mode=3")
}

test "] does nothing with no scale" {
  tab = open_tab("/?angle=1/2&seeds=8&mode=2")
  tab.press("]")
  expect settled_address(tab) == "/?angle=1/2&seeds=8&mode=2"
}

test "] leaves the mode alone in the angle's field, and in the help" {
  tab = open_diatonic(2)
  tab.click(each(angle_field, "How it works"))
  tab.press("]")
  expect settled_address(tab).ends_with("&mode=2")
}

test "changing the mode stops neither a drift nor the scale that's playing" {
  tab = open_diatonic(3)
  tab.set_frame_rate(5)
  for button in ["Drift", "Scale"] { tab.click(button) }
  wait(100ms)
  tab.press("]")
  expect heard() == [261.6]
  wait(600ms)
  for button in ["Drift", "Scale"] { expect tab.attribute(button, "aria-pressed") == "true" }
  expect heard().size == 3 and tab.has_text(css("#readout strong"), "E♭")
}
