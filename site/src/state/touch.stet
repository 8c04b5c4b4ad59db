// What each finger, or the mouse, is doing on the flower.
import ../rules/corolla
import ../rules/note { Note }
import ../rules/point { Point }
import ./playing
import ./tuning

// A quick stroke jumps over several seeds between two events, so its path is felt along in steps
// that are shorter than the smallest seed.
const stroke_step = 5.0

// `seed` stands for the key that the finger is on.
data Strum { at: Point, seed: Int? }

var strums = Map<Int, Strum>()

pub fn press(pointer: Int, at: Point) {
  @strums[pointer] = reach(pointer, Strum { at, seed: none }, at)
}

pub fn move(pointer: Int, to: Point) {
  var strum = @strums.get(pointer) else return
  for point in strum.at.path_to(to, stroke_step) { strum = reach(pointer, strum, point) }
  @strums[pointer] = strum
}

pub fn lift(pointer: Int) {
  @strums.swap_remove(pointer)
  playing.let_go(:pointer(pointer))
}

pub fn lift_all() {
  for pointer in @strums.keys() { lift(pointer) }
}

// A key sounds once as the finger comes onto it, however many seeds it has.
fn reach(pointer: Int, strum: Strum, at: Point) -> Strum {
  seed = seed_at(at)
  if seed != strum.seed {
    playing.let_go(:pointer(pointer))
    if seed is some(struck) { playing.hold(:pointer(pointer), Note { seed: struck }) }
  }

  Strum { at, seed }
}

fn seed_at(point: Point) -> Int? {
  if tuning.disc.key_at(point) is some(key) { return key.first_seed }
  corolla.petal_at(try tuning.scale, point)?.first_seed
}
