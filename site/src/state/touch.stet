// What each finger, or the mouse, is doing on the flower.
import ../rules/dial { Twist }
import ../rules/note { Note }
import ../rules/point { Point }
import ../rules/stroke { Spot }
import ./playing
import ./tuning

// Where a gesture begins decides which kind it is.
type Gesture = strum(Spot) | twist(Twist)

var gestures = Map<Int, Gesture>()

pub fn press(pointer: Int, at: Point) {
  if dial.is_on_dial(at) {
    @gestures[pointer] = :twist(Twist { direction: at.direction() })
  } else {
    spot = stroke.spot_at(tuning.disc, tuning.scale, at)
    @gestures[pointer] = :strum(spot)
    play(pointer, spot.pressed)
  }
}

pub fn move(pointer: Int, to: Point) {
  gesture = @gestures.get(pointer) else return
  @gestures[pointer] = match gesture {
    :strum(from) => {
      spots = stroke.spots_along(tuning.disc, tuning.scale, from, to)
      :strum(play_through(pointer, from, spots))
    }
    :twist(twist) => :twist(turn(twist, to))
  }
}

pub fn lift(pointer: Int) {
  @gestures.swap_remove(pointer)
  playing.let_go(:pointer(pointer))
}

pub fn lift_all() {
  for pointer in @gestures.keys() { lift(pointer) }
}

fn turn(take twist: Twist, to: Point) -> Twist {
  ticks = twist.follow(to, tuning.seed_count)
  tuning.turn_by(ticks)
  twist
}

// Returns the last spot.
fn play_through(pointer: Int, from: Spot, spots: [Spot]) -> Spot {
  var last = from
  for spot in spots {
    held = playing.note_of(:pointer(pointer))?.seed
    next = stroke.held_after(tuning.disc, held, last, spot)
    if next != held { play(pointer, next) }
    last = spot
  }

  last
}

fn play(pointer: Int, next: Int?) {
  playing.let_go(:pointer(pointer))
  if next is some(seed) { playing.hold(:pointer(pointer), Note { seed }) }
}
