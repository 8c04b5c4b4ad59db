import test_tabs { open_tab, wait }
import ../helpers { Silent, heard, open_diatonic, still_held }
import ../sound/speaker { Speaker }

with test_tabs, Speaker = Silent {}

test "a new voice gives a sample of itself, and plays from then on" {
  tab = open_tab("/")
  tab.press("s")
  tab.click("Organ")
  tab.click("Chime")
  tab.press("s")
  wait(1s)
  expect Speaker.start.calls.map(call => call.args.voice) == [:harp, :organ, :chime, :chime]
  expect still_held() == []
}

test "the drone holds a low C under the other notes, until it's pressed again" {
  tab = open_tab("/")
  tab.click("Drone")
  tab.press("a")
  wait(1m)
  expect still_held() == [130.8] and Speaker.start.calls[0].args.voice == :organ
  tab.click("Drone")
  expect heard() == [130.8, 261.6] and still_held() == []
}

test "a voice's first sample, and the drone, are C in any mode" {
  tab = open_diatonic(2)
  for button in ["Organ", "Drone"] { tab.click(button) }
  expect heard() == [261.6, 130.8]
}
