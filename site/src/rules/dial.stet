// The ring around the flower, which turns the angle.
import ./angle { ticks_per_turn }
import ./head { SeedCount }
import ./point { Point, turns_between }

pub const radius = 468.0
pub const width = 48.0

// The ring can be grabbed a little way beyond its edges.
const reach = 0.7 * width

pub fn is_on_dial(point: Point) -> Bool { (point.radius() - radius).abs() <= reach }

// The outermost seed moves hundreds of times as far as the angle does. Gearing the dial to that
// seed makes the spirals bend smoothly, and in mode 1 the rim of the head follows the finger.
pub fn geared_seed(seed_count: SeedCount) -> Int { max(seed_count - 1, 1) }

// `spare_ticks` keeps what's too small to have turned the angle yet, so that a slow drag adds up.
pub data Twist { direction: F64, spare_ticks: F64 = 0.0 }

// Returns how many ticks this move turns the angle by.
pub fn Twist.follow(edit self, to: Point, seed_count: SeedCount) -> Int {
  turns = turns_between(@direction, to.direction()) / F64(geared_seed(seed_count))
  ticks = @spare_ticks + turns * F64(ticks_per_turn)
  @direction = to.direction()
  @spare_ticks = ticks - ticks.round()
  ticks.round().to_int_clamped()
}
