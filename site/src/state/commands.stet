// The arrows and Escape. typing.stet has the keys that play the scale.
import browser
import widgets/shortcuts { Command }
import ../rules/head { Key }
import ../rules/note { Note }
import ../sound/speaker { Speaker }
import ./autoplay
import ./drift
import ./fields
import ./playing
import ./tuning
import ./typing

pub type Action = narrow | widen | lower | higher | key_below | key_above | hush

pub live all: List<Command<Action>> = [
  Command { id: :narrow, label: "Narrow the angle", keys: "left" },
  Command { id: :widen, label: "Widen the angle", keys: "right" },
  Command { id: :lower, label: "Move the typing keys lower", keys: "down" },
  Command { id: :higher, label: "Move the typing keys higher", keys: "up" },
  Command { id: :key_below, label: "Play the next seed counterclockwise", keys: "shift+left" },
  Command { id: :key_above, label: "Play the next seed clockwise", keys: "shift+right" },
  Command { id: :hush, label: "Stop everything", keys: "escape" },
]

var listener = shortcuts.Listener()

pub fn press(event: KeyEvent) {
  match (@listener.press(event, @all) else return) {
    :narrow => tuning.narrow()
    :widen => tuning.widen()
    :lower => typing.shift_by(-1)
    :higher => typing.shift_by(1)
    :key_below => play_next(pitch => tuning.head.key_below(pitch))
    :key_above => play_next(pitch => tuning.head.key_above(pitch))
    :hush => {}  // `listen_for_escape` has already heard it.
  }
}

// Goes on from the last note that was played, or starts at home.
fn play_next(key_after: fn(Int) -> Key) {
  next = playing.latest.map(note => key_after(tuning.head.pitch(note.seed)))
  playing.tap(Note { seed: next?.first_seed else tuning.home })
}

// A slider calls this. It keeps ← and →, which then run no command, and gives up ↑ and ↓. Those
// would move it even with a modifier such as Shift, when no command takes them.
pub fn share_arrows(event: KeyEvent) {
  match event.key {
    "ArrowLeft" | "ArrowRight" => event.stop_propagation()
    "ArrowUp" | "ArrowDown" => event.prevent_default()
    else => {}
  }
}

// A dialog, a popover or a toast keeps the Escape that closes it, so this hears that first.
pub fn listen_for_escape() { window.on_keydown(key => escape_on(key), capture: true) }

fn escape_on(key: KeyboardEvent) {
  // An input method uses Escape to drop what it's composing.
  if key.key != "Escape" or key.is_composing { return }
  hush()
  fields.drop_drafts()
}

pub fn hush() {
  claim Speaker.silence called and Speaker.start never called

  autoplay.stop()
  drift.stop()
  playing.silence()
}
