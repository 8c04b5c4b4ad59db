// What the page tests share: ways to listen to the Speaker port, to use the page and to read it.
import test_tabs { BrowserTab, css, open_tab, wait }
import ./sound/speaker { Speaker, Voice }

pub data Silent {}

pub Silent is Speaker {
  fn start(self, _id: Int, _hertz: F64, _voice: Voice) {}
  fn retune(self, _id: Int, _hertz: F64) {}
  fn release(self, _id: Int) {}
  fn silence(self) {}
}

// The frequency of every tone so far.
pub fn heard() -> List<F64> { Speaker.start.calls.map(call => call.args.hertz.round_to(1)) }

// The same, for the tones that haven't been released.
pub fn still_held() -> List<F64> { held_tones().map(tone => tone.first_hertz.round_to(1)) }

// What those tones sound now, after any bends and glides.
pub fn now_sounding() -> List<F64> {
  held_tones().map(tone => {
    bend = Speaker.retune.calls.last_where(call => call.args.id == tone.id)
    (bend?.args.hertz else tone.first_hertz).round_to(1)
  })
}

data HeldTone { id: Int, first_hertz: F64 }

fn held_tones() -> List<HeldTone> {
  released = Speaker.release.calls.map(call => call.args.id)
  Speaker.start.calls
    .filter(call => not released.has(call.args.id))
    .map(call => HeldTone { id: call.args.id, first_hertz: call.args.hertz })
}

pub const angle_field = "Fraction of a turn"
pub const large_field = "Size of the large step, in cents"
pub const small_field = "Size of the small step, in cents"

pub fn flower() -> Text { css(".flower") }

pub fn open_head(fraction: Str, seeds: Int) -> BrowserTab {
  tab = open_tab("/")
  set_head(tab, fraction, seeds)
  tab
}

// Seven of the piano's fifths are gold, among 24 seeds.
pub fn open_diatonic(mode: Int) -> BrowserTab {
  open_tab("/?angle=7/12&seeds=24&scale=7&mode={mode}")
}

pub fn set_head(tab: BrowserTab, fraction: Str, seeds: Int) {
  enter(tab, angle_field, fraction)
  tab.type("Seeds", "{seeds}")
}

pub fn enter(tab: BrowserTab, field: Str, text: Str) {
  tab.type(field, text)
  tab.press("enter")
}

// Presses a typing key for each letter, and returns what they sound.
pub fn typed(tab: BrowserTab, letters: Str) -> List<F64> {
  before = heard().size
  for letter in letters.chars { tab.press("{letter}") }
  heard()[before..]
}

pub fn press_flower(tab: BrowserTab, x: F64, y: F64) {
  tab.point_at(flower(), x, y)
  tab.pointer_down()
}

// How many controls Tab stops at. A test that tabs this often covers any that's added later.
pub fn control_count(tab: BrowserTab) -> Int {
  tab.count(css(`:is(button, input):not([tabindex="-1"])`))
}

// Each step as it reads, with what's in its field.
pub fn steps(tab: BrowserTab) -> List<Text> {
  fields = [large_field, small_field]
  words = tab.texts(css("#steps form"))
  List.filled_by(words.size, i => words[i].replace("¢", "{tab.value(fields[i])}¢"))
}

// The mode's number, and its name if it has one.
pub fn shown_mode(tab: BrowserTab) -> List<Text> { tab.texts(css("#mode-number, #mode-name")) }

// The address lags a moment behind the controls, so this waits for it.
pub fn settled_address(tab: BrowserTab) -> Text {
  wait(1s)
  tab.address()
}
