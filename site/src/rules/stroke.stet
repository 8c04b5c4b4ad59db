// Which keys a finger passes over, on the seeds and the petals.
import ./corolla
import ./disc { Disc }
import ./point { Point }
import ./scale { Scale }

// A quick stroke jumps over several seeds between two events, so its path is felt along in strides
// that are shorter than the thinnest spoke is wide.
const stride = 2.5

// Overlapping seeds leave each other just a sliver, but no two centers are as close as this.
const finest_step = 0.33

// `seed` stands for the key that's there.
pub data Spot { at: Point, seed: Int? }

pub fn spot_at(disc: Disc, scale: Scale?, at: Point) -> Spot {
  Spot { at, seed: seed_at(disc, scale, at) }
}

fn seed_at(disc: Disc, scale: Scale?, point: Point) -> Int? {
  if disc.key_at(point) is some(key) { return key.first_seed }
  corolla.petal_at(try scale, point)?.first_seed
}

// The spots that follow `from`, in order. The last is at `to`.
pub fn spots_along(disc: Disc, scale: Scale?, from: Spot, to: Point) -> List<Spot> {
  var spots = List<Spot>(), last = from
  for point in from.at.path_to(to, stride) {
    next = spot_at(disc, scale, point)
    spots += spots_up_to(disc, scale, last, next)
    last = next
  }

  spots
}

// Where the key changes, others may lie in between, so this looks in each half.
fn spots_up_to(disc: Disc, scale: Scale?, from: Spot, to: Spot) -> List<Spot> {
  if from.seed == to.seed or from.at.distance_to(to.at) <= finest_step { return [to] }
  middle = spot_at(disc, scale, from.at.toward(to.at, 0.5))
  spots_up_to(disc, scale, from, middle) + spots_up_to(disc, scale, middle, to)
}
