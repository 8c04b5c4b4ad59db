// Which keys a finger passes over, on the seeds and the petals.
import ./corolla
import ./disc { Disc }
import ./point { Point }
import ./scale { Scale }

// A quick stroke jumps over several seeds between two events, so its path is felt along in steps
// that are shorter than the smallest seed.
const stride = 5.0

// `seed` stands for the key that's there.
pub data Spot { at: Point, seed: Int? }

pub fn spot_at(disc: Disc, scale: Scale?, at: Point) -> Spot {
  Spot { at, seed: seed_at(disc, scale, at) }
}

fn seed_at(disc: Disc, scale: Scale?, point: Point) -> Int? {
  if disc.key_at(point) is some(key) { return key.first_seed }
  corolla.petal_at(try scale, point)?.first_seed
}

// The spots that follow `from`, in order. The last is at `to`.
pub fn spots_along(disc: Disc, scale: Scale?, from: Spot, to: Point) -> List<Spot> {
  from.at.path_to(to, stride).map(point => spot_at(disc, scale, point))
}
