// Which keys a finger passes over, on the seeds and the petals, and which of them it plays.
import ./corolla
import ./disc { Disc, has_faint_spokes, is_pressed, is_touched }
import ./point { Point }
import ./scale { Scale }

// A quick stroke jumps over several seeds between two events, so its path is felt along in strides
// that are far shorter than the smallest seed is wide.
const stride = 2.5

// Overlapping seeds leave each other just a sliver, but no two centers are as close as this.
const finest_step = 0.33

// A seed stands for its key. `pressed` is the one that a press here sounds, and `strummed` is the
// one that a moving finger does.
pub data Spot { at: Point, pressed: Int?, strummed: Int? }

pub fn Spot.is_like(self, other: Spot) -> Bool {
  @pressed == other.pressed and @strummed == other.strummed
}

pub fn spot_at(disc: Disc, scale: Scale?, at: Point) -> Spot {
  if disc.key_at(at) is some(key) {
    // A spiral crosses many faint spokes, and their notes would bury its own.
    is_strummed = not has_faint_spokes(disc.head) or disc.is_on_a_seed(at)
    return Spot {
      at,
      pressed: key.first_seed,
      strummed: if is_strummed { key.first_seed } else { none },
    }
  }

  seed = petal_seed_at(scale, at)
  Spot { at, pressed: seed, strummed: seed }
}

fn petal_seed_at(scale: Scale?, point: Point) -> Int? {
  corolla.petal_at(try scale, point)?.first_seed
}

// The spots that follow `from`, in order. The last is at `to`.
pub fn spots_along(disc: Disc, scale: Scale?, from: Spot, to: Point) -> List<Spot> {
  var spots = List<Spot>(), last = from
  for point in from.at.path_to(to, stride) {
    next = spot_at(disc, scale, point)
    spots += spots_up_to(disc, scale, last, next)
    last = next
  }

  spots
}

// Where the key changes, others may lie in between, so this looks in each half.
fn spots_up_to(disc: Disc, scale: Scale?, from: Spot, to: Spot) -> List<Spot> {
  if from.is_like(to) or from.at.distance_to(to.at) <= finest_step { return [to] }
  middle = spot_at(disc, scale, from.at.toward(to.at, 0.5))
  spots_up_to(disc, scale, from, middle) + spots_up_to(disc, scale, middle, to)
}

// The key that a finger holds once it has moved from one spot to the next.
pub fn held_after(disc: Disc, held: Int?, from: Spot, to: Spot) -> Int? {
  if held is some(seed) and is_kept(disc, seed, to) { return held }

  // A key that was stopped under the finger, as by Escape, waits for it to come on again.
  if held is none and from.strummed == to.strummed { return none }
  to.strummed
}

fn is_kept(disc: Disc, held: Int, spot: Spot) -> Bool {
  if not has_faint_spokes(disc.head) { return spot.pressed == held }
  if spot.pressed is some(seed) and disc.head.pitch(seed) == disc.head.pitch(held) { return true }

  // Faint spokes can overlap, so a press on this one might have found another.
  spot.strummed is none and disc.is_on_held_spoke(held, spot.at)
}

// In a head with faint spokes, a moving finger starts no note but that of a seed or a petal that it
// touches.
pub proof fn no_stray_note(disc: Disc, scale: Scale?, held: Int?, from: Spot, to: Point) {
  require 24 < disc.head.keys.size < disc.head.seed_count

  spec next = held_after(disc, held, from, spot_at(disc, scale, to))
  claim if next is some(started) and next != held {
    next == petal_seed_at(scale, to) or any seed in 0..disc.places.size {
      disc.head.pitch(seed) == disc.head.pitch(started) and is_touched(disc, seed, to)
    }
  }
}

// In any head, a finger that comes onto a seed is then holding that seed's pitch.
pub proof fn no_silent_seed(
  disc: Disc,
  scale: Scale?,
  held: Int?,
  from: Spot,
  to: Point,
  seed: Int,
) {
  require 0 <= seed < disc.places.size and is_pressed(disc, seed, to)
  require from.strummed.map(other => disc.head.pitch(other)) != disc.head.pitch(seed)

  claim held_after(disc, held, from, spot_at(disc, scale, to)) is some(next)
    and disc.head.pitch(next) == disc.head.pitch(seed)
}
