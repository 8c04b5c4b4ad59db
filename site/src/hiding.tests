// Hiding the tab, which app.stet hears.
import test_tabs { BrowserTab, css, open_tab, wait }
import ./helpers { Silent, heard, still_held }
import ./sound/speaker { Speaker }

with test_tabs, Speaker = Silent {}

// The count on this button changes as the angle drifts.
fn rising_spirals() -> Text { css("button", showing: "rising spiral") }

test "hiding the tab stops the drone, a spiral and the drift, and showing it starts none of them" {
  tab = open_tab("/")
  tab.set_frame_rate(5)
  for button in ["Piano", "Drone", "7 rising spirals", "Drift"] { tab.click(button) }
  wait(1s)
  buttons: List<Text> = ["Drone", rising_spirals(), "Drift"]
  for button in buttons { expect tab.attribute(button, "aria-pressed") == "true" }
  before = heard()
  tab.hide()
  expect still_held() == []
  wait(5s)
  tab.show()
  wait(1s)
  for button in buttons { expect tab.attribute(button, "aria-pressed") == "false" }
  tab.press("a")
  expect heard() == before + [261.6]
}

// A strum needs Chromium, so touch.tests has that.
type Step = drone | scale | spiral | drift | sample | type_key | press_cap | pause | leave
type Steps = List<Step> where it.size <= 8

test "whatever was playing, a hidden tab is silent, and stays so on coming back" (steps: Steps) {
  set_time_limit(120s)
  tab = open_tab("/?angle=7/12&seeds=28&scale=7")
  tab.set_frame_rate(5)
  for i, step in steps + [Step.leave] {
    match step {
      :drone => tab.click("Drone")
      :scale => tab.click("Scale")
      :spiral => tab.click(rising_spirals())
      :drift => tab.click("Drift")
      :sample => tab.click("Organ")
      :type_key => tab.key_down("{i}")
      :press_cap => tab.press_in("Key A: C", "enter")
      :pause => wait(200ms)
      :leave => leave_in_silence(tab)
    }
  }
}

fn leave_in_silence(tab: BrowserTab) {
  (tones, degrees) = (heard(), tab.texts(css("#degrees")))
  tab.hide()
  expect still_held() == []
  wait(2s)
  tab.show()
  wait(1s)
  expect heard() == tones and tab.texts(css("#degrees")) == degrees
}
