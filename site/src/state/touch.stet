// What each finger, or the mouse, is doing on the flower.
import ../rules/dial { Twist }
import ../rules/note { Note }
import ../rules/point { Point }
import ../rules/stroke { Spot }
import ./playing
import ./tuning

// Where a gesture begins decides which kind it is. A strum rests when the head turns under it.
type Gesture = strum(Spot) | rest(Spot) | twist(Twist)

var gestures = Map<Int, Gesture>()

pub fn press(pointer: Int, at: Point) {
  if dial.is_on_dial(at) {
    @gestures[pointer] = :twist(Twist { direction: at.direction() })
  } else {
    spot = stroke.spot_at(tuning.disc, tuning.scale, at)
    @gestures[pointer] = :strum(spot)
    play(pointer, spot.pressed)
  }
}

pub fn move(pointer: Int, to: Point) {
  gesture = @gestures.get(pointer) else return
  @gestures[pointer] = match gesture {
    :strum(from) => {
      spots = stroke.spots_along(tuning.disc, tuning.scale, from, to)
      :strum(play_through(pointer, from, spots))
    }
    :rest(from) => {
      spots = stroke.spots_along(tuning.disc, tuning.scale, from, to)
      match spots.find_where(spot => not spot.is_like(from)) {
        some(left) => :strum(play_through(pointer, from, spots[left..]))
        none => :rest(spots.last() else from)
      }
    }
    :twist(twist) => :twist(turn(twist, to))
  }
}

pub fn lift(pointer: Int) {
  @gestures.swap_remove(pointer)
  playing.let_go(:pointer(pointer))
}

pub fn lift_all() {
  for pointer in @gestures.keys() { lift(pointer) }
}

// No finger is quite still, and its next tremor would sound whichever key had come beneath it.
task rest_when_home_moves {
  restart on tuning.home

  for _, edit gesture in @gestures {
    if gesture is :strum(spot) | :rest(spot) {
      gesture = :rest(stroke.spot_at(tuning.disc, tuning.scale, spot.at))
    }
  }
}

fn turn(take twist: Twist, to: Point) -> Twist {
  ticks = twist.follow(to, tuning.seed_count)
  tuning.turn_by(ticks)
  twist
}

// Returns the last spot.
fn play_through(pointer: Int, from: Spot, spots: [Spot]) -> Spot {
  var last = from
  for spot in spots {
    held = playing.note_of(:pointer(pointer))?.seed
    next = stroke.held_after(tuning.disc, held, last, spot)
    if next != held { play(pointer, next) }
    last = spot
  }

  last
}

fn play(pointer: Int, next: Int?) {
  playing.let_go(:pointer(pointer))
  if next is some(seed) { playing.hold(:pointer(pointer), Note { seed }) }
}
