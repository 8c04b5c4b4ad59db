import test_tabs
import ../listening { Silent, flower, heard, open_head, press_flower, still_held }
import ../sound/speaker { Speaker }

with test_tabs, Speaker = Silent {}

test "a stroke along a spoke sounds its one key once" {
  tab = open_head("1/4", 100)
  press_flower(tab, -60.0, 0.0)
  tab.point_at(flower(), -260.0, 0.0)
  expect heard() == [440.0] and still_held() == [440.0]
}

test "one quick stroke sounds every key that it crosses, in order" {
  // This crosses the spokes at eleven, twelve and one o'clock, and ends on bare ground.
  tab = open_head("7/12", 300)
  press_flower(tab, -180.0, -200.0)
  tab.point_at(flower(), 180.0, -200.0)
  expect heard() == [493.9, 261.6, 277.2] and still_held() == []
}

test "the pointer plays nothing once its button is up" {
  tab = open_head("1/4", 100)
  press_flower(tab, -200.0, 0.0)
  tab.pointer_up()
  tab.point_at(flower(), 200.0, 0.0)
  expect heard() == [440.0]
}

test "each finger holds its own note, until the touch is interrupted" {
  tab = open_head("1/4", 100)
  tab.finger_down(flower(), 0.0, -200.0, finger: 1)
  tab.finger_down(flower(), -200.0, 0.0, finger: 2)
  tab.finger_down(flower(), -100.0, 0.0, finger: 3)
  tab.finger_up(finger: 2)
  expect still_held() == [261.6, 440.0]
  tab.cancel_touch()
  expect still_held() == []
}

test "leaving the tab ends a strum" {
  tab = open_head("1/4", 100)
  press_flower(tab, -200.0, 0.0)
  tab.hide()
  tab.show()
  tab.point_at(flower(), 200.0, 0.0)
  expect heard() == [440.0] and still_held() == []
}
