// Where a head's seeds lie in the picture, and which key is under a finger.
import ./head { Head, Key }
import ./point { Point }

pub const radius = 296.0

// The width of the line round each seed, half of which lies outside its radius.
pub const outline_width = 1.5

// Spokes that are any closer together would hide the spirals in a thicket, so they're drawn faint.
const most_bold_spokes = 24

pub type Disc {
  // Every seed gets the same area, as in a real sunflower. This is the radius of a circle that
  // size.
  pub readonly spacing: F64,
  pub readonly seed_radius: F64,
  pub readonly places: List<Point>,
  pub readonly head: Head,
}
  claim @places.size == @head.seed_count

pub fn Disc.new(head: Head) -> Disc {
  claim result.head == head

  spacing = radius / (F64(head.seed_count).sqrt() + 1.0)
  places = List.filled_by(head.seed_count, seed => {
    Point.polar(head.turns_to(seed), spacing * (F64(seed) + 0.5).sqrt())
  })

  // Seeds shrink to show the spokes that they're on.
  seed_radius = (if has_bold_spokes(head) { 0.52 } else { 0.76 }) * spacing
  Disc { spacing, seed_radius, places, head }
}

pub fn has_bold_spokes(head: Head) -> Bool {
  head.has_merged_seeds() and head.keys.size <= most_bold_spokes
}

pub fn has_faint_spokes(head: Head) -> Bool {
  head.has_merged_seeds() and not has_bold_spokes(head)
}

pub fn Disc.faint_spoke_width(self) -> F64 { 0.2 * @spacing }

// A faint spoke is this wide too, while its key is held.
pub fn Disc.bold_spoke_width(self) -> F64 { 0.52 * @spacing }

pub fn Disc.is_on_held_spoke(self, seed: Int, point: Point) -> Bool {
  @head.key_of(seed) is some(key) and @distance(key, point) <= @bold_spoke_width() / 2.0
}

pub fn Disc.is_on_a_seed(self, point: Point) -> Bool {
  claim every seed in 0..@places.size {
    if is_pressed(self, seed, point) { result }
  }

  @is_on_seed(@nearest_seed(point), point)
}

fn Disc.is_on_seed(self, seed: Int, point: Point) -> Bool {
  point.distance_to(@places[seed]) <= @seed_radius + outline_width / 2.0
}

spec fn is_nearest(disc: Disc, seed: Int, point: Point) -> Bool {
  every other in 0..disc.places.size {
    other == seed or point.distance_to(disc.places[seed]) < point.distance_to(disc.places[other])
  }
}

// The point is on this seed as it's drawn.
pub spec fn is_touched(disc: Disc, seed: Int, point: Point) -> Bool {
  point.distance_to(disc.places[seed]) <= disc.seed_radius + outline_width / 2.0
}

// It's also nearer to that seed's center than to any other's.
pub spec fn is_pressed(disc: Disc, seed: Int, point: Point) -> Bool {
  is_touched(disc, seed, point) and is_nearest(disc, seed, point)
}

// Seeds are drawn over the spokes, so they come first. Off them, a key reaches a little past its
// seeds, and along the spoke that joins them.
pub fn Disc.key_at(self, point: Point) -> Key? {
  claim every seed in 0..@places.size {
    if is_pressed(self, seed, point) { result?.pitch == @head.pitch(seed) }
  }

  // The page plays a key's first seed, so it isn't enough that its pitch is right.
  claim if result is some(found) { @head.pitch(found.first_seed) == found.pitch }

  // In a crowded head, only a spoke that's really under the point beats the nearest seed.
  claim if not has_bold_spokes(@head) and result is some(found) {
    every seed in 0..@places.size {
      if is_nearest(self, seed, point) and found.pitch != @head.pitch(seed) {
        @distance(found, point) <= @faint_spoke_width() / 2.0
      }
    }
  }

  near_seed = @nearest_seed(point)
  if @is_on_seed(near_seed, point) { return @head.key_of(near_seed) }

  // Faint spokes are so close together that any more reach would fill a spiral with their notes.
  near_key = try @head.keys.min_by(key => @distance(key, point))
  has_room = has_bold_spokes(@head) or near_key.pitch == @head.pitch(near_seed)
  reach = if has_room { @spacing } else { @faint_spoke_width() / 2.0 }
  if @distance(near_key, point) <= reach { near_key } else { none }
}

fn Disc.nearest_seed(self, point: Point) -> Int {
  seeds = List.filled_by(@places.size, seed => seed)
  seeds.min_by(seed => point.distance_to(@places[seed])) else panic("a head has a seed")
}

fn Disc.distance(self, key: Key, point: Point) -> F64 {
  point.distance_to_line(@places[key.first_seed], @places[key.last_seed])
}
