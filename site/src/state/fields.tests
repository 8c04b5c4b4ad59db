import test_tabs { BrowserTab, css, open_tab, role }
import ../helpers {
  Silent, angle_field, control_count, enter, flower, heard, large_field, now_sounding,
  open_diatonic, small_field, steps, still_held, typed,
}
import ../sound/speaker { Speaker }

with test_tabs, Speaker = Silent {}

const angle_advice = "Type a fraction (7/12), a share of a turn (0.25) or degrees (137.5°)."
const large_advice = "To keep this scale, the large step has to be over 171.429¢ and under 240¢."

type Target = seed_four | key_s | ring

// The finger goes to where its target is drawn now, and stays down.
fn touch(tab: BrowserTab, target: Target) {
  match target {
    :seed_four => touch_seed(tab, 4)
    :key_s => tab.finger_down(css(".caps:nth-child(3) > :nth-child(2)"), 9.0, 9.0)
    :ring => {
      tab.finger_down(flower(), 0.0, -468.0)
      tab.finger_move(flower(), 100.0, -457.0)
    }
  }
}

// Seeds are numbered from 1, as in the readout.
fn touch_seed(tab: BrowserTab, number: Int, finger: Int = 1) {
  seed = css(":nth-child({number} of .seed)")
  tab.finger_down(
    flower(),
    coordinate(tab, seed, "cx"),
    coordinate(tab, seed, "cy"),
    finger: finger,
  )
}

fn coordinate(tab: BrowserTab, target: Str, name: Str) -> F64 {
  tab.attribute(target, name)?.to_float() else panic("a seed has a center")
}

test "a finger leaves the field that's being edited, and plays what was typed unless it's refused" {
  set_time_limit(120s)
  (field, text, angle, hertz, advice_count) = each(
    (large_field, "220", "71/120", 297.1, 0),
    (angle_field, "117/200", "117/200", 294.3, 0),
    (large_field, "300", "7/12", 293.7, 1),
  )

  tab = open_diatonic(2)
  tab.type(field, text)
  touch(tab, each(Target.seed_four, Target.key_s))
  expect heard() == [hertz] and now_sounding() == [hertz]
  expect tab.value(angle_field) == angle and not tab.is_focused(field)
  expect tab.count(role(:alert)) == advice_count
}

test "two fingers that leave a field start one tone each, in the new tuning, and both let go" {
  tab = open_diatonic(2)
  tab.type(large_field, "220")
  touch_seed(tab, 4, finger: 1)
  touch_seed(tab, 6, finger: 2)
  expect not tab.is_focused(large_field) and heard() == [297.1, 337.3] and now_sounding() == heard()
  for finger in [1, 2] { tab.finger_up(finger: finger) }
  expect heard().size == 2 and still_held() == []
}

test "a finger on the ring leaves a field, and turns on from the angle that was typed" {
  tab = open_diatonic(2)
  tab.type(large_field, "220")
  tab.finger_down(flower(), 0.0, -468.0)
  tab.finger_move(flower(), 468.0, 0.0)
  expect not tab.is_focused(large_field) and heard() == []
  expect tab.texts(css("#degrees")) == ["216.913°"]
}

test "a quick tap that leaves a field sounds once and is let go, even in the largest scale" {
  set_time_limit(120s)
  tab = open_tab("/?angle=1/400&seeds=400&scale=399")
  tab.type(small_field, "2")
  tab.tap(css(".caps:nth-child(3) > :nth-child(2)"))
  expect tab.value(angle_field) == "1/600" and heard() == [261.9] and now_sounding() == []
}

// These angles take seed 4 far away, move home, shrink the scale, and leave no scale at all.
test "whatever was typed, a finger does just what it would have after Enter" {
  set_time_limit(120s)
  (field, text) = each(
    (small_field, "10"),
    (small_field, "abc"),
    (angle_field, "2/5"),
    (angle_field, "1/2"),
    (angle_field, "7/"),
  )

  (tab, target) = (open_diatonic(7), each(Target.all))
  after_enter = outcome(tab, field, text, target, is_entered: true)
  expect outcome(tab, field, text, target, is_entered: false) == after_enter
}

// The tones that start, what's then sounding, and what the page shows.
data Outcome { started: List<F64>, sounding: List<F64>, shown: List<Text> }

fn outcome(tab: BrowserTab, field: Str, text: Str, target: Target, is_entered: Bool) -> Outcome {
  // The typing keys start a row up, so that they go back if the scale's size changes.
  enter(tab, angle_field, "7/12")
  for key in ["down", "down", "up", "up"] { tab.press(key) }
  before = heard().size
  tab.type(field, text)
  if is_entered {
    tab.press("enter")
    tab.click(css("h1"))
  }

  touch(tab, target)
  expect not tab.is_focused(field)
  found = Outcome {
    started: heard()[before..],
    sounding: now_sounding(),
    shown: tab.texts(css(`#degrees, #mode-number, [role="alert"]`)),
  }

  tab.finger_up()
  expect now_sounding() == []
  found
}

test "a refused angle stays through a change of scale or mode, and goes when the angle changes" {
  tab = open_diatonic(2)
  enter(tab, angle_field, "abc")
  for button in ["Scale of 5 notes", "Next mode"] { tab.click(button) }
  expect tab.value(angle_field) == "abc" and tab.texts(role(:alert)) == [angle_advice]
  tab.click("Widen the angle")
  expect tab.value(angle_field) == "1669/2861" and tab.count(role(:alert)) == 0
}

test "a refused step stays through a change of mode or seeds, and goes when the scale changes" {
  tab = open_diatonic(2)
  enter(tab, large_field, "300")
  tab.click("Next mode")
  tab.type("Seeds", "30")
  expect tab.value(large_field) == "300" and tab.texts(role(:alert)) == [large_advice]
  tab.type("Seeds", "6")
  expect steps(tab) == ["2 large of 300.0¢", "3 small of 200.0¢"] and tab.count(role(:alert)) == 0
}

test "a field's advice stays while its text is corrected, until Enter accepts that" {
  tab = open_diatonic(2)
  enter(tab, large_field, "300")
  tab.type(large_field, "220")
  expect tab.texts(role(:alert)) == [large_advice] and tab.value(angle_field) == "7/12"
  tab.press("enter")
  expect tab.count(role(:alert)) == 0 and tab.value(angle_field) == "71/120"
  enter(tab, angle_field, "abc")
  tab.type(angle_field, "18/31")
  expect tab.texts(role(:alert)) == [angle_advice] and tab.texts(css("#degrees")) == ["213.000°"]
  tab.press("enter")
  expect tab.count(role(:alert)) == 0 and tab.texts(css("#degrees")) == ["209.032°"]
}

test "Shift+Escape stops the drone and puts back a step's figure, whose field keeps the focus" {
  tab = open_diatonic(2)
  tab.click("Drone")
  tab.type(large_field, "220")
  tab.press("shift+escape")
  expect heard() == [130.8] and still_held() == []
  expect tab.value(large_field) == "200.0" and tab.is_focused(large_field)
  expect tab.value(angle_field) == "7/12"
}

test "one Escape puts back the figures in fields that have been left, even if it closes the help" {
  tab = open_diatonic(2)
  tab.type(large_field, "300")
  tab.type(angle_field, "abc")
  tab.click(css("h1"))
  expect tab.count(role(:alert)) == 2
  if each(false, true) { tab.click("How it works") }
  tab.press("escape")
  expect tab.count(role(:dialog)) == 0 and tab.count(role(:alert)) == 0
  expect tab.value(large_field) == "200.0" and tab.value(angle_field) == "7/12"
  expect typed(tab, "s") == [293.7]
}

test "whichever control has the focus, Escape leaves every field with its figure and no advice" {
  set_time_limit(120s)
  tab = open_diatonic(2)
  step_field = each(large_field, small_field)
  for tabs in 0..control_count(tab) {
    for field in [step_field, angle_field] { tab.type(field, "x") }
    tab.focus("Harp")
    for _ in 0..tabs { tab.press("tab") }
    expect tab.count(role(:alert)) == 2
    tab.press("escape")
    expect [angle_field, large_field, small_field].map(field => tab.value(field))
      == ["7/12", "200.0", "100.0"]
    expect tab.count(css(`[role="alert"], [aria-invalid="true"]`)) == 0
  }
}

test "hiding the tab isn't Escape, and keeps refused text" {
  tab = open_diatonic(2)
  enter(tab, large_field, "300")
  tab.hide()
  tab.show()
  expect tab.value(large_field) == "300" and tab.count(role(:alert)) == 1
}
