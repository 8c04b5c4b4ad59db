// What each finger, or the mouse, is doing on the flower and the typing keys.
import ../rules/dial { Twist }
import ../rules/layout { Place }
import ../rules/note { Note }
import ../rules/point { Point }
import ../rules/stroke { Spot }
import ./drift
import ./fields
import ./playing
import ./tuning
import ./typing

// A finger that stays within two pixels of one spot, across and down, never goes this far.
const tremor_pixels = 6.0

// Where a gesture begins decides which kind it is. A strum rests when the head turns under it. Once
// it really moves, it slides until it leaves what the turn brought beneath it, and then strums.
type Gesture = strum(Spot) | rest(Spot) | slide(Spot) | twist(Twist)

var gestures = Map<Int, Gesture>()

// A press goes by the flower that the player saw, though leaving a field may then turn it.
pub action press(pointer: Int, at: Point) {
  overlap if running

  if dial.is_on_dial(at) {
    @gestures[pointer] = :twist(Twist { direction: at.direction() })
    await fields.leave()
  } else {
    spot = stroke.spot_at(tuning.disc, tuning.scale, at)
    @gestures[pointer] = :strum(spot)
    await fields.leave()
    play(pointer, spot.pressed)
  }
}

// Leaving a field may give the key another note, or none.
pub action press_key(pointer: Int, place: Place) {
  overlap if running

  await fields.leave()
  if typing.note_at(place) is some(note) { playing.hold(:pointer(pointer), note) }
}

// `pixel` is how long a pixel of the screen is in the flower's picture.
pub fn move(pointer: Int, to: Point, pixel: F64) {
  gesture = @gestures.get(pointer) else return

  // The gesture keeps its old spot, so that the small moves of a slow stroke add up.
  if steadied_at(gesture) is some(at) and at.distance_to(to) <= tremor_pixels * pixel { return }

  @gestures[pointer] = match gesture {
    :strum(from) => {
      spots = stroke.spots_along(tuning.disc, tuning.scale, from, to)
      :strum(play_through(pointer, from, spots))
    }
    :rest(from) | :slide(from) => {
      spots = stroke.spots_along(tuning.disc, tuning.scale, from, to)
      match spots.find_where(spot => not spot.is_like(from)) {
        some(left) => :strum(play_through(pointer, from, spots[left..]))
        none => :slide(spots.last() else from)
      }
    }
    :twist(twist) => :twist(turn(twist, to))
  }
}

pub fn lift(pointer: Int) {
  @gestures.swap_remove(pointer)
  playing.let_go(:pointer(pointer))
}

pub fn lift_all() {
  for pointer in @gestures.keys() { lift(pointer) }
}

// No finger is quite still, and its next tremor would sound whichever key had come beneath it. So
// while the head has turned under a finger, or is drifting, that counts as being where it last was.
fn steadied_at(gesture: Gesture) -> Point? {
  match gesture {
    :rest(spot) => spot.at
    :strum(spot) | :slide(spot) if drift.is_on => spot.at
    else => none
  }
}

// A rest on each frame of a drift would have a moving finger skip the keys that drift to meet it.
task rest_when_head_turns {
  restart on drift.still_angle, tuning.home

  for _, edit gesture in @gestures {
    if gesture is :strum(spot) | :rest(spot) | :slide(spot) {
      gesture = :rest(stroke.spot_at(tuning.disc, tuning.scale, spot.at))
    }
  }
}

fn turn(take twist: Twist, to: Point) -> Twist {
  ticks = twist.follow(to, tuning.seed_count)
  tuning.turn_by(ticks)
  twist
}

// Returns the last spot.
fn play_through(pointer: Int, from: Spot, spots: [Spot]) -> Spot {
  var last = from
  for spot in spots {
    held = playing.note_of(:pointer(pointer))?.seed
    next = stroke.held_after(tuning.disc, held, last, spot)
    if next != held { play(pointer, next) }
    last = spot
  }

  last
}

fn play(pointer: Int, next: Int?) {
  playing.let_go(:pointer(pointer))
  if next is some(seed) { playing.hold(:pointer(pointer), Note { seed }) }
}
