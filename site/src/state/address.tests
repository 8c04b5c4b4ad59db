import test_tabs { BrowserTab, css, open_tab, wait }
import ../helpers { Silent, angle_field, enter, settled_address, typed }
import ../sound/speaker { Speaker }

// A page that's reloading can't reach a fake Speaker, so only the tests that listen have one.
with test_tabs

fn shown(tab: BrowserTab) -> List<Text> {
  tab.texts(css("#degrees, #seed-count, .counts [aria-pressed=true]"))
}

test "the tuning lasts through a reload, and saving it leaves the focus alone" {
  tab = open_tab("/")
  tab.click("Piano")
  tab.type("Seeds", "60")
  wait(1s)
  expect tab.is_focused("Seeds")
  tab.reload()
  expect shown(tab) == ["210.000°", "60", "7"]
}

test "seeds and a scale that are picked during a drift last through a reload" {
  tab = open_tab("/")
  tab.set_frame_rate(5)
  tab.click("Drift")
  tab.type("Seeds", "100")
  tab.click("Scale of 5 notes")
  wait(2s)
  tab.reload()
  expect shown(tab)[1..] == ["100", "5"]
}

test "an angle that's set just before a drift lasts through a reload" {
  tab = open_tab("/")
  tab.set_frame_rate(5)
  for button in ["Piano", "Drift"] { tab.click(button) }
  wait(1s)
  tab.reload()
  expect 210.0 <= degrees(shown(tab)[0]) < 210.1
}

test "a link that's copied straight after a change has that change" {
  tab = open_tab("/")
  tab.click("Orwell")
  tab.click("Copy link")
  expect (tab.copied() else "").ends_with("/?angle=69/305&seeds=233&scale=9")
  expect tab.is_visible("Copied a link to this tuning.")
}

test "a link's angle is read as a typed one is" {
  tab = open_tab("/?angle={each("0.25", "90", "90%20%C2%B0")}")
  expect tab.value(angle_field) == "1/4"
}

test "a damaged link opens the sunflower" {
  expect shown(open_tab("/?angle=1/0&seeds=401&scale=many")) == ["137.508°", "233", "13"]
}

test "a link can't choose a scale that has three step sizes" {
  expect shown(open_tab("/?angle=7/12&seeds=6&scale=6")) == ["210.000°", "6", "5"]
}

test "a mode that's missing, or isn't a whole number from 1 to 400, is 1, and is left out"
    with Speaker = Silent {} {
  mode = each("", "&mode=1", "&mode=0", "&mode=401", "&mode=x", "&mode=2.5", "&mode=-2", "&mode=")
  tab = open_tab("/?angle=7/12&seeds=24&scale=7{mode}")
  expect typed(tab, "f") == [370.0]
  tab.click("Copy link")
  expect (tab.copied() else "").ends_with("/?angle=7/12&seeds=24&scale=7")
}

test "the address keeps the picked mode while another stands in" with Speaker = Silent {} {
  tab = open_tab("/?angle=7/12&seeds=24&scale=7&mode=400")
  tab.type("Seeds", "5")
  expect settled_address(tab) == "/?angle=7/12&seeds=5&scale=7&mode=400"
  expect typed(tab, "asdfg") == [261.6, 311.1, 349.2, 415.3, 466.2]
}

test "mode 200 of 377 lasts through a reload" {
  tab = open_tab("/?angle=377/987&seeds=400&scale=377&mode=199")
  tab.click("Next mode")
  wait(1s)
  tab.reload()
  expect tab.texts(css("#mode")) == ["Mode 200 of 377"]
  for (key, hertz) in [("a", "261.6"), ("s", "262.2"), ("d", "262.5")] {
    tab.press(key)
    expect tab.has_text(css("#readout"), "· {hertz} Hz")
  }
}

fn shown_with_mode(tab: BrowserTab) -> List<Text> { shown(tab) + tab.texts(css("#mode")) }

type Change = drift | preset | typed_angle | nudge | seeds | scale | mode
type Changes = List<Change> where it.size <= 4

test "whatever the player sets, in any order, lasts through a reload" (changes: Changes) {
  set_time_limit(120s)
  tab = open_tab("/?seeds=40&scale=5")
  tab.set_frame_rate(5)
  for i, change in changes {
    match change {
      :drift => tab.click("Drift")
      :preset => tab.click("Orwell")
      :typed_angle => { enter(tab, angle_field, "18/31") }
      :nudge => tab.click("Widen the angle")
      :seeds => tab.type("Seeds", "{41 + i}")
      :scale => tab.click("Scale of 3 notes")
      :mode => tab.click("Previous mode")
    }
  }

  wait(1s)
  before = shown_with_mode(tab)

  // A drift has taken the angle on by less than half a degree since the last change.
  leeway = if tab.attribute("Drift", "aria-pressed") == "true" { 0.5 } else { 0.0 }
  tab.reload()
  expect shown_with_mode(tab)[1..] == before[1..]
  expect 0.0 <= degrees(before[0]) - degrees(shown(tab)[0]) <= leeway
}

fn degrees(text: Str) -> F64 {
  text.strip_suffix("°")?.to_float() else panic("it's an angle")
}
