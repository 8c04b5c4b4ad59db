// Helpers for page tests, which listen to the Speaker port.
import test_tabs { BrowserTab, css, open_tab }
import ./sound/speaker { Speaker, Voice }

pub data Silent {}

pub Silent is Speaker {
  fn start(self, _id: Int, _hertz: F64, _voice: Voice) {}
  fn retune(self, _id: Int, _hertz: F64) {}
  fn release(self, _id: Int) {}
  fn silence(self) {}
}

// The frequency of every tone so far.
pub fn heard() -> List<F64> { Speaker.start.calls.map(call => call.args.hertz.round_to(1)) }

// The same, for the tones that haven't been released.
pub fn still_held() -> List<F64> {
  released = Speaker.release.calls.map(call => call.args.id)
  Speaker.start.calls
    .filter(call => not released.has(call.args.id))
    .map(call => call.args.hertz.round_to(1))
}

// What those tones sound now, after any bends and glides.
pub fn now_sounding() -> List<F64> {
  released = Speaker.release.calls.map(call => call.args.id)
  Speaker.start.calls.filter(call => not released.has(call.args.id)).map(start => {
    bend = Speaker.retune.calls.last_where(call => call.args.id == start.args.id)
    (bend?.args.hertz else start.args.hertz).round_to(1)
  })
}

pub fn open_head(fraction: Str, seeds: Int) -> BrowserTab {
  tab = open_tab("/")
  set_head(tab, fraction, seeds)
  tab
}

// Seven of the piano's fifths are gold, among 24 seeds.
pub fn open_diatonic(mode: Int) -> BrowserTab {
  open_tab("/?angle=7/12&seeds=24&scale=7&mode={mode}")
}

// Presses a typing key for each letter, and returns what they sound.
pub fn typed(tab: BrowserTab, letters: Str) -> List<F64> {
  before = heard().size
  for letter in letters.chars { tab.press("{letter}") }
  heard()[before..]
}

pub fn enter(tab: BrowserTab, field: Str, text: Str) {
  tab.type(field, text)
  tab.press("enter")
}

pub fn set_head(tab: BrowserTab, fraction: Str, seeds: Int) {
  enter(tab, "Fraction of a turn", fraction)
  tab.type("Seeds", "{seeds}")
}

pub const large_field = "Size of the large step, in cents"
pub const small_field = "Size of the small step, in cents"

// Each step as it reads, with what's in its field.
pub fn steps(tab: BrowserTab) -> List<Text> {
  fields = [large_field, small_field]
  words = tab.texts(css("#steps form"))
  List.filled_by(words.size, i => words[i].replace("¢", "{tab.value(fields[i])}¢"))
}

pub fn flower() -> Text { css(".flower") }

pub fn press_flower(tab: BrowserTab, x: F64, y: F64) {
  tab.point_at(flower(), x, y)
  tab.pointer_down()
}
