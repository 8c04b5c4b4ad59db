import test_tabs { BrowserTab, css, open_tab, wait }
import ../helpers { Silent, angle_field, heard, open_diatonic, open_head, still_held, typed }
import ../sound/speaker { Speaker }

with test_tabs, Speaker = Silent {}

// The notes are C, D, E, G and A.
fn open_pentatonic() -> BrowserTab {
  tab = open_head("7/12", 24)
  tab.click("Scale of 5 notes")
  tab
}

test "the home row plays the scale upward, and the other rows are octaves of it" {
  tab = open_pentatonic()
  for key in ["a", "s", "d", "f", "g", "h", "b", "t", "5"] { tab.press(key) }
  expect heard() == [261.6, 293.7, 329.6, 392.0, 440.0, 523.3, 220.0, 880.0, 1760.0]
  expect still_held() == []
}

test "each key is marked with how far it is from a piano's" {
  tab = open_head("377/987", 5)
  expect tab.texts(css(".caps:nth-child(3) .cap"))[..6]
    == ["A C", "S D −25¢", "D F −42¢", "F F♯ +33¢", "G A +17¢", "H C"]
  expect tab.texts(css(".caps:nth-child(3) .home-note")) == ["A C", "H C"]
}

test "a held key sounds once, and stops even if the scale has gone meanwhile" {
  tab = open_pentatonic()
  tab.key_down("g")
  tab.key_repeat("g")
  tab.key_down("a")
  expect heard() == [440.0, 261.6] and still_held() == heard()
  expect tab.texts(css(".down .legend")) == ["A", "G", "N", "/"]
  tab.type("Angle", "180000")
  tab.key_up("g")
  expect still_held() == [261.6]
}

test "a held note follows its seed as the angle turns" {
  tab = open_pentatonic()
  tab.key_down("f")
  tab.type("Angle", "270000")
  expect Speaker.retune.calls.map(call => call.args.hertz.round()) == [440.0]
}

test "leaving the tab, or pressing Command, lets go of the keys" {
  tab = open_pentatonic()
  tab.key_down("g")
  if each(true, false) { tab.hide() } else { tab.key_down("meta") }
  expect heard() == [440.0] and still_held() == []
}

test "typing a fraction or a browser's shortcut is silent, and Enter goes back to playing" {
  tab = open_pentatonic()
  tab.press("ctrl+a")
  tab.type(angle_field, "18/31")
  expect heard() == []
  tab.press("enter")
  tab.press("a")
  expect heard() == [261.6]
}

test "Lower and Higher move the keys as far as they may, and a new scale starts at middle C" {
  tab = open_pentatonic()
  tab.click("Lower")
  tab.press("g")
  expect tab.is_disabled("Lower")
  for _ in 0..3 { tab.click("Higher") }
  tab.press("g")
  expect tab.is_disabled("Higher")
  tab.click("Scale of 7 notes")
  tab.press("a")
  expect heard() == [220.0, 1760.0, 261.6]
}

test "a key on the screen sounds once, whether it's clicked or activated without a pointer" {
  tab = open_pentatonic()
  if each(true, false) { tab.click("Key G: A") } else { tab.press_in("Key G: A", "enter") }
  wait(1s)
  expect heard() == [440.0] and still_held() == []
}

test "a key on the screen stops, even if it went blank under the pointer" {
  tab = open_pentatonic()
  tab.hover("Key G: A")
  tab.pointer_down()
  tab.press_in("Seeds", "home")
  expect still_held() == [440.0] and tab.count(css(".cap.blank")) == 40
  tab.pointer_up()
  tab.press("a")
  expect heard() == [440.0] and still_held() == []
}

test "a spiral lights the typing key of a seed that has merged into it" {
  // The third note is seed 15, which is on the same key as seed 3.
  tab = open_pentatonic()
  tab.click("7 rising spirals")
  wait(350ms)
  expect still_held() == [293.7] and tab.texts(css(".down .legend")) == ["S", "M"]
}

// The rows from A up then have all of the scale, and each pitch has a label of its own.
type FewParts = Int where 3 <= it <= 30

test "the typing keys light just the pitch that's sounding" (share: u8, parts: FewParts) {
  set_time_limit(120s)
  tab = open_tab("/?angle={1 + Int(share) % (parts - 1)}/{parts}&seeds={2 * parts}&scale={parts}")
  tab.click(css(".stage .choices > :last-child"))
  for _ in 0..8 {
    in_scale = if tab.count(css(".petal.lit")) > 0 { tab.texts(css("#readout strong")) } else { [] }
    expect Set.of(tab.texts(css(".down .note"))) == Set.of(in_scale)
    wait(140ms)
  }
}

test "the keys, their labels and highlights, and the ruler all go up from home" {
  tab = open_diatonic(2)
  expect typed(tab, "asdfghjk") == [261.6, 293.7, 329.6, 349.2, 392.0, 440.0, 493.9, 523.3]
  expect tab.texts(css(".caps:nth-child(3) .cap"))[..4] == ["A C", "S D", "D E", "F F"]
  expect tab.texts(css(".caps:nth-child(3) .home-note")) == ["A C", "K C"]
  expect tab.name_of(css(".ruler"))
    == "The steps up from C: large, large, small, large, large, large, small"
  tab.key_down("f")
  expect tab.texts(css(".down .legend")) == ["F"] and tab.count(css(".step.lit:nth-child(4)")) == 1
}
