import test_tabs { css }
import ../helpers { Silent, control_count, heard, open_diatonic, still_held }
import ../sound/speaker { Speaker }

with test_tabs, Speaker = Silent {}

test "no key that's holding a note types into any field, and each goes on sounding" {
  set_time_limit(120s)
  tab = open_diatonic(2)
  keys = each(layouts.rows).lower_ascii().chars.map(letter => "{letter}")
  for key in keys { tab.key_down(key) }
  field = css(`input:not([type="range"]):focus`)
  var fields_met = 0
  for _ in 0..control_count(tab) {
    tab.press("tab")
    if tab.count(field) == 0 { continue }
    figure = tab.value(field)
    for key in keys { tab.key_repeat(key) }
    expect tab.value(field) == figure
    fields_met += 1
  }

  expect fields_met == tab.count(css(`input:not([type="range"])`))
  expect still_held().size == 10 and still_held() == heard()
}
