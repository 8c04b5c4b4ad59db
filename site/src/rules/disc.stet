// Where a head's seeds lie in the picture, and which key is under a finger.
import ./head { Head, Key }
import ./point { Point }

pub const radius = 296.0

pub type Disc {
  // Every seed gets the same area, as in a real sunflower. This is the radius of a circle that
  // size.
  pub readonly spacing: F64,
  pub readonly places: List<Point>,
  keys: List<Key>,
}

pub fn Disc.new(head: Head) -> Disc {
  spacing = radius / (F64(head.seed_count).sqrt() + 1.0)
  places = List.filled_by(head.seed_count, seed => {
    Point.polar(head.angle.turns_to(seed), spacing * (F64(seed) + 0.5).sqrt())
  })

  Disc { spacing, places, keys: head.keys }
}

// A key reaches a little past the seeds that are drawn, and all along the spoke that joins them.
pub fn Disc.key_at(self, point: Point) -> Key? {
  nearest = try @keys.min_by(key => @distance(key, point))
  if @distance(nearest, point) <= @spacing { nearest } else { none }
}

fn Disc.distance(self, key: Key, point: Point) -> F64 {
  point.distance_to_line(@places[key.first_seed], @places[key.last_seed])
}
