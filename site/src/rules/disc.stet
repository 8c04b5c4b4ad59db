// Where a head's seeds lie in the picture.
import ./angle { Angle }
import ./head { SeedCount }
import ./point { Point }

pub const radius = 296.0

pub data Disc { angle: Angle, seed_count: SeedCount }

// Every seed gets the same area, as in a real sunflower. This is the radius of a circle that size.
pub fn Disc.spacing(self) -> F64 { radius / (F64(@seed_count).sqrt() + 1.0) }

pub fn Disc.place(self, seed: Int) -> Point {
  Point.polar(@angle.turns_to(seed), @spacing() * (F64(seed) + 0.5).sqrt())
}
