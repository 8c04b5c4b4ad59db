import test_tabs { BrowserTab, css, role }
import ../listening { Silent, flower, heard, large_field, now_sounding, open_diatonic }
import ../rules/angle { Angle }
import ../rules/disc { Disc }
import ../rules/head { Head }
import ../sound/speaker { Speaker }

with test_tabs, Speaker = Silent {}

const angle_field = "Fraction of a turn"

fn touch_seed_four(tab: BrowserTab) {
  place = Disc(Head(Angle(7, 12), 24).turned_to(1)).places[3]
  tab.finger_down(flower(), place.x, place.y)
}

fn touch_s(tab: BrowserTab) {
  tab.finger_down(css(".caps:nth-child(3) > :nth-child(2)"), 9.0, 9.0)
}

test "a finger leaves the field that's being edited, and plays what was typed unless it's refused" {
  set_time_limit(120s)
  (field, text, angle, hertz, advice_count) = each(
    (large_field, "220", "71/120", 297.1, 0),
    (angle_field, "117/200", "117/200", 294.3, 0),
    (large_field, "300", "7/12", 293.7, 1),
  )

  tab = open_diatonic(2)
  tab.type(field, text)
  if each(true, false) { touch_seed_four(tab) } else { touch_s(tab) }
  expect heard() == [hertz] and now_sounding() == [hertz]
  expect tab.value(angle_field) == angle and not tab.is_focused(field)
  expect tab.count(role(:alert)) == advice_count
}
