// The keys that run a command, and what each does. typing.stet has the ones that play the scale.
import browser
import widgets/shortcuts { Command, Keys }
import ../rules/head { Key }
import ../rules/note { Note }
import ../sound/speaker { Speaker }
import ./autoplay
import ./drift
import ./fields
import ./playing
import ./tuning
import ./typing

// How a command's key is heard:
// - by Stet's shortcuts, which go by what's printed on a key;
// - by its position, as the typing keys are;
// - on the window, before a dialog, a popover or a toast can keep it.
pub type Hearing = shortcut | position(code: Str) | window

pub table Action | label: Str                            | keys: Keys    | hearing: Hearing {
  narrow         | "Narrow the angle"                    | "left"        | :shortcut
  widen          | "Widen the angle"                     | "right"       | :shortcut
  lower          | "Move the typing keys lower"          | "down"        | :shortcut
  higher         | "Move the typing keys higher"         | "up"          | :shortcut
  key_below      | "Play the next seed counterclockwise" | "shift+left"  | :shortcut
  key_above      | "Play the next seed clockwise"        | "shift+right" | :shortcut
  stop           | "Stop everything"                     | "escape"      | :window
  previous_mode  | "Previous mode"                       | "["           | :position("BracketLeft")
  next_mode      | "Next mode"                           | "]"           | :position("BracketRight")
}

fn run(action: Action) {
  match action {
    :narrow => tuning.narrow()
    :widen => tuning.widen()
    :lower => typing.shift_by(-1)
    :higher => typing.shift_by(1)
    :key_below => play_next(pitch => tuning.head.key_below(pitch))
    :key_above => play_next(pitch => tuning.head.key_above(pitch))
    :stop => {
      hush()
      fields.drop_drafts()
    }
    :previous_mode => playing.step_mode(-1)
    :next_mode => playing.step_mode(1)
  }
}

// Goes on from the last note that was played, or starts at home.
fn play_next(key_after: fn(Int) -> Key) {
  next = playing.latest.map(note => key_after(tuning.head.pitch(note.seed)))
  playing.tap(Note { seed: next?.first_seed else tuning.home })
}

pub fn hush() {
  claim Speaker.silence called and Speaker.start never called

  autoplay.stop()
  drift.stop()
  playing.silence()
}

// The help lists these.
pub live all = Action.all.map(id => Command { id, label: id.label, keys: id.keys })

live as_shortcuts = @all.filter(command => command.id.hearing == :shortcut)
var listener = shortcuts.Listener()

pub fn press(event: KeyEvent) {
  if @listener.press(event, @as_shortcuts) is some(action) { run(action) }
  if action_at(event.code) is some(action) and typing.is_for_playing(event) {
    event.prevent_default()
    if not event.repeat { run(action) }
  }

  // The window has already heard Escape. If it gets this far it has closed nothing, and the browser
  // shouldn't act on it either.
  if shortcuts.keys_of(event) == Action.stop.keys { event.prevent_default() }
}

fn action_at(code: Str) -> Action? {
  Action.all.first_where(action => action.hearing is :position(own) and own == code)
}

pub fn listen_for_escape() {
  window.on_keydown(key => press_on_window(key), capture: true)
}

fn press_on_window(key: KeyboardEvent) {
  // An input method uses Escape to drop what it's composing.
  if key.key == "Escape" and not key.is_composing { run(:stop) }
}

// A slider calls this. It keeps ← and →, which then run no command, and gives up ↑ and ↓. Those
// would move it even with a modifier such as Shift, when no command takes them.
pub fn share_arrows(event: KeyEvent) {
  match event.key {
    "ArrowLeft" | "ArrowRight" => event.stop_propagation()
    "ArrowUp" | "ArrowDown" => event.prevent_default()
    else => {}
  }
}
