// The ring of petals. Each note of the scale has one, in the direction of its seed.
import ./disc
import ./head { Key }
import ./point { Point, turns_between }
import ./scale { Scale }

pub const tip_radius = 432.0

// In turns. Petals get narrower as they get more crowded.
pub fn petal_width(scale: Scale) -> F64 { min(0.075, 1.05 / F64(scale.size())) }

pub fn petal_at(scale: Scale, point: Point) -> Key? {
  if not (disc.radius < point.radius() <= tip_radius) { return none }
  nearest = try scale.head.keys.min_by(key => turns_apart(scale, key, point))
  if turns_apart(scale, nearest, point) <= petal_width(scale) / 2.0 { nearest } else { none }
}

fn turns_apart(scale: Scale, key: Key, point: Point) -> F64 {
  turns_between(scale.head.turns_to(key.first_seed), point.direction()).abs()
}
