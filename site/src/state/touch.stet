// What each finger, or the mouse, is doing on the flower and the typing keys.
import ../rules/dial { Twist }
import ../rules/finger { Finger }
import ../rules/layout { Place }
import ../rules/note { Note }
import ../rules/point { Point }
import ../rules/stroke
import ./drift
import ./fields
import ./playing
import ./tuning
import ./typing

// Where a gesture begins decides which kind it is.
type Gesture = strum(Finger) | twist(Twist)

var gestures = Map<Int, Gesture>()

// A press goes by the flower that the player saw, though leaving a field may then turn it.
//
// This and `press_key` start their note after a wait. The browser takes no input during that one,
// so `lift` can't come first and leave the note stuck.
pub action press(pointer: Int, at: Point) {
  overlap if running

  if dial.is_on_dial(at) {
    @gestures[pointer] = :twist(Twist { direction: at.direction() })
    await fields.leave()
  } else {
    spot = stroke.spot_at(tuning.disc, tuning.scale, at)
    @gestures[pointer] = :strum(Finger(spot))
    await fields.leave()
    play(pointer, spot.pressed)
  }
}

// Leaving a field may give the key another note, or none.
pub action press_key(pointer: Int, place: Place) {
  overlap if running

  await fields.leave()
  if typing.note_at(place) is some(note) { playing.hold(:pointer(pointer), note) }
}

// `pixel` is how long a pixel of the screen is in the flower's picture.
pub fn move(pointer: Int, to: Point, pixel: F64) {
  match (@gestures.get(pointer) else return) {
    :strum(finger) => move_on_head(pointer, finger, to, pixel)
    :twist(twist) => move_on_ring(pointer, twist, to)
  }
}

fn move_on_head(pointer: Int, take finger: Finger, to: Point, pixel: F64) {
  if finger.is_tremor(to, pixel, drift.is_on) { return }
  var last = finger.spot
  for spot in finger.move(tuning.disc, tuning.scale, to) {
    held = playing.note_of(:pointer(pointer))?.seed
    next = stroke.held_after(tuning.disc, held, last, spot)
    if next != held { play(pointer, next) }
    last = spot
  }

  @gestures[pointer] = :strum(finger)
}

fn move_on_ring(pointer: Int, take twist: Twist, to: Point) {
  tuning.turn_by(twist.follow(to, tuning.seed_count))
  @gestures[pointer] = :twist(twist)
}

fn play(pointer: Int, next: Int?) {
  playing.let_go(:pointer(pointer))
  if next is some(seed) { playing.hold(:pointer(pointer), Note { seed }) }
}

pub fn lift(pointer: Int) {
  @gestures.swap_remove(pointer)
  playing.let_go(:pointer(pointer))
}

pub fn lift_all() {
  for pointer in @gestures.keys() { lift(pointer) }
}

// A rest on each frame of a drift would have a moving finger skip the keys that drift to meet it.
// A change of seed count isn't a turn, unless it moves home.
task rest_when_head_turns {
  restart on drift.still_angle, tuning.home

  for _, edit gesture in @gestures {
    if edit gesture is :strum(finger) { finger.rest(tuning.disc, tuning.scale) }
  }
}
