import test_tabs { BrowserTab, wait }
import ../helpers { angle_field, open_head }

with test_tabs

fn start_drifting() -> BrowserTab {
  tab = open_head("1/4", 37)
  tab.set_frame_rate(20)
  tab.click("Drift")
  wait(500ms)
  tab
}

test "Drift widens the angle until it's pressed again" {
  tab = start_drifting()
  tab.click("Drift")
  wait(1s)

  // The ring turns 14.4° a second, which is shared among 36 seeds. The slider rounds to 0.1°.
  expect tab.value("Angle") == "90200"
}

test "setting the angle stops the drift" {
  tab = start_drifting()
  tab.click("Piano")
  wait(500ms)
  expect tab.value(angle_field) == "7/12"
  expect tab.attribute("Drift", "aria-pressed") == "false"
}

test "the drift doesn't overwrite a fraction that's being typed" {
  tab = start_drifting()
  tab.type(angle_field, "5/")
  wait(500ms)
  expect tab.value(angle_field) == "5/"
}
