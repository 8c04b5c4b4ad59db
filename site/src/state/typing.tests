import test_tabs { css, open_tab, wait }
import ../helpers {
  Silent, angle_field, control_count, heard, open_diatonic, settled_address, still_held, typed,
}
import ../sound/speaker { Speaker }

with test_tabs, Speaker = Silent {}

test "] three times turns major to minor in silence, and [ keeps a move made with ↑" {
  tab = open_diatonic(2)
  expect typed(tab, "]]]") == []
  expect typed(tab, "asdfghjk") == [261.6, 293.7, 311.1, 349.2, 392.0, 415.3, 466.2, 523.3]
  tab.press("up")
  expect typed(tab, "[a") == [523.3]
}

test "[ and ] wrap round, and step from the mode in use" {
  tab = open_diatonic(7)
  tab.press("]")
  expect settled_address(tab) == "/?angle=7/12&seeds=24&scale=7"
  tab.press("[")
  expect settled_address(tab) == "/?angle=7/12&seeds=24&scale=7&mode=7"
  tab.type("Seeds", "5")
  tab.press("[")
  expect settled_address(tab) == "/?angle=7/12&seeds=5&scale=7&mode=4"
}

test "] goes by position, steps once while it's held, and leaves a browser's shortcuts alone" {
  tab = open_diatonic(1)
  for key in ["ctrl+]", "alt+]", "meta+]", "shift+]"] { tab.press(key) }
  tab.key_down("]")
  tab.key_repeat("]")
  expect settled_address(tab).ends_with("&mode=3")
}

test "] does nothing with no scale" {
  tab = open_tab("/?angle=1/2&seeds=8&mode=2")
  tab.press("]")
  expect settled_address(tab) == "/?angle=1/2&seeds=8&mode=2"
}

test "] leaves the mode alone in the angle's field, and in the help" {
  tab = open_diatonic(2)
  tab.click(each(angle_field, "How it works"))
  tab.press("]")
  expect settled_address(tab).ends_with("&mode=2")
}

test "changing the mode stops neither a drift nor the scale that's playing" {
  tab = open_diatonic(3)
  tab.set_frame_rate(5)
  for button in ["Drift", "Scale"] { tab.click(button) }
  wait(100ms)
  tab.press("]")
  expect heard() == [261.6]
  wait(600ms)
  for button in ["Drift", "Scale"] { expect tab.attribute(button, "aria-pressed") == "true" }
  expect heard().size == 3 and tab.has_text(css("#readout strong"), "E♭")
}

test "no key that's holding a note types into any field, and each goes on sounding" {
  set_time_limit(120s)
  tab = open_diatonic(2)
  keys = each(layouts.rows).lower_ascii().chars.map(letter => "{letter}")
  for key in keys { tab.key_down(key) }
  field = css(`input:not([type="range"]):focus`)
  var fields_met = 0
  for _ in 0..control_count(tab) {
    tab.press("tab")
    if tab.count(field) == 0 { continue }
    figure = tab.value(field)
    for key in keys { tab.key_repeat(key) }
    expect tab.value(field) == figure
    fields_met += 1
  }

  expect fields_met == tab.count(css(`input:not([type="range"])`))
  expect still_held().size == 10 and still_held() == heard()
}
