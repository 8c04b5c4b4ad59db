// What each finger, or the mouse, is doing on the flower.
import ../rules/corolla
import ../rules/dial { Twist }
import ../rules/note { Note }
import ../rules/point { Point }
import ./playing
import ./tuning

// A quick stroke jumps over several seeds between two events, so its path is felt along in steps
// that are shorter than the smallest seed.
const stroke_step = 5.0

// `seed` stands for the key that the finger is on.
data Strum { at: Point, seed: Int? }

// Where a gesture begins decides which kind it is.
type Gesture = strum(Strum) | twist(Twist)

var gestures = Map<Int, Gesture>()

pub fn press(pointer: Int, at: Point) {
  if dial.is_on_dial(at) {
    @gestures[pointer] = :twist(Twist { direction: at.direction() })
  } else {
    @gestures[pointer] = :strum(reach(pointer, Strum { at, seed: none }, at))
  }
}

pub fn move(pointer: Int, to: Point) {
  gesture = @gestures.get(pointer) else return
  @gestures[pointer] = match gesture {
    :strum(strum) => :strum(stroke(pointer, strum, to))
    :twist(twist) => :twist(turn(twist, to))
  }
}

pub fn lift(pointer: Int) {
  @gestures.swap_remove(pointer)
  playing.let_go(:pointer(pointer))
}

pub fn lift_all() {
  for pointer in @gestures.keys() { lift(pointer) }
}

fn turn(take twist: Twist, to: Point) -> Twist {
  ticks = twist.follow(to, tuning.seed_count)
  tuning.turn_by(ticks)
  twist
}

fn stroke(pointer: Int, from: Strum, to: Point) -> Strum {
  var strum = from
  for point in from.at.path_to(to, stroke_step) { strum = reach(pointer, strum, point) }
  strum
}

// A key sounds once as the finger comes onto it, however many seeds it has.
fn reach(pointer: Int, strum: Strum, at: Point) -> Strum {
  seed = seed_at(at)
  if seed != strum.seed {
    playing.let_go(:pointer(pointer))
    if seed is some(struck) { playing.hold(:pointer(pointer), Note { seed: struck }) }
  }

  Strum { at, seed }
}

fn seed_at(point: Point) -> Int? {
  if tuning.disc.key_at(point) is some(key) { return key.first_seed }
  corolla.petal_at(try tuning.scale, point)?.first_seed
}
