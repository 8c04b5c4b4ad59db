import ./angle { Angle }
import ./find_angle
import ./head { Head, SeedCount }

// Seeds and petals crowd together when the angle is within a degree of a simple fraction.
type Simple = Int where 1 <= it <= 12
data Crowding { share: u8, parts: Simple, offset: i8 }

fn Crowding.angle(self) -> Angle {
  find_angle.from_ticks(Angle(@share, @parts).ticks() + 8 * Int(@offset))
}

// A straight stroke through a point, by its direction and how far it goes on either side.
data Crossing { direction: u8, before: u8, after: u8 }

fn Crossing.seeds_met(self, disc: Disc, point: Point) -> List<Int> {
  way = Point.polar(F64(@direction) / 256.0, 0.1)
  ahead = Point { x: point.x + way.x, y: point.y + way.y }
  (from, to) = (point.toward(ahead, -F64(@before)), point.toward(ahead, F64(@after)))
  holds(disc, [from, to]).filter_map(held => held)
}

// What a finger holds as it's pressed on the first point, and each change as it visits the rest.
fn holds(disc: Disc, path: [Point]) -> List<Int?> {
  var last = spot_at(disc, none, path[0])
  var changes: List<Int?> = [last.pressed]
  for point in path[1..] {
    for spot in spots_along(disc, none, last, point) {
      held = changes[changes.size - 1]
      next = held_after(disc, held, last, spot)
      if next != held { changes.push(next) }
      last = spot
    }
  }

  changes
}

test "any stroke over a seed's center meets its key" (
  crowding: Crowding,
  count: SeedCount,
  pick: u8,
  crossing: Crossing,
) {
  angle = crowding.angle()
  disc = Disc(Head(angle, count))
  for seed in Int(pick) % min(count, 50)..count by 50 {
    met = crossing.seeds_met(disc, disc.places[seed])
    expect met.any(other => angle.parts_from_first(other) == angle.parts_from_first(seed))
  }
}

test "a stroke round the petals meets each in order, if they're a fifth of a cent apart" (
  crowding: Crowding,
  count: SeedCount,
) {
  scale = Scale.of(Head(crowding.angle(), count)) else return
  if scale.small * 6000 < scale.head.angle.parts { return }
  disc = Disc(Head(crowding.angle(), 1))
  var spots: List<Spot> = [spot_at(disc, scale, Point.polar(0.0, 400.0))]
  for corner in 1..=6 {
    spots += spots_along(disc, scale, spots[spots.size - 1], Point.polar(F64(corner) / 6.0, 400.0))
  }

  met = Set.of(spots.filter_map(spot => spot.strummed))
  expect met.keys() == scale.head.keys.map(key => key.first_seed)
}

test "a stroke across the thinnest spoke sounds it only if it's pressed there" (before: u8) {
  disc = Disc(Head(Angle(1, 399), 400))
  changes = holds(disc, [Point { x: -0.1 * F64(before), y: -150.0 }, Point { x: 10.0, y: -150.0 }])
  expect changes[1..].all(held => held is none)
}

// Any angle with this many parts has faint spokes, once it has more seeds than parts.
type Many = Int where 25 <= it <= 399
data Thicket { share: u16, parts: Many, extra: SeedCount }

fn Thicket.disc(self) -> Disc {
  var share = Int(@share)
  while share.gcd(@parts) != 1 { share += 1 }
  Disc(Head(Angle(share, @parts), min(@parts + @extra, 400)))
}

test "among faint spokes, any stroke over a seed's center sounds it" (
  thicket: Thicket,
  pick: u8,
  crossing: Crossing,
) {
  disc = thicket.disc()
  for seed in Int(pick) % 25..disc.places.size by 25 {
    expect crossing.seeds_met(disc, disc.places[seed]).has(seed % thicket.parts)
  }
}

test "a finger keeps its key anywhere on the lit spoke, unless a seed lies over that" (
  thicket: Thicket,
  pick: u16,
  aside: i8,
) {
  disc = thicket.disc()
  spokes = disc.head.keys.filter(key => key.first_seed < key.last_seed)
  spoke = spokes[Int(pick) % spokes.size]
  across = disc.head.angle.turns_from_first(spoke.first_seed) + 0.25
  offset = Point.polar(across, 0.25 * disc.spacing * F64(aside) / 128.0)
  from = spot_at(disc, none, disc.places[spoke.first_seed])
  for middle in from.at.path_to(disc.places[spoke.last_seed], 5.0) {
    point = Point { x: middle.x + offset.x, y: middle.y + offset.y }
    if disc.places.any(place => point.distance_to(place) <= disc.seed_radius + 0.75) { continue }
    expect held_after(disc, spoke.first_seed, from, spot_at(disc, none, point)) == spoke.first_seed
  }
}

test "with bold spokes or none, a moving finger holds just what a press would sound" (
  share: u16,
  parts: SeedCount,
  count: SeedCount,
  corners: (u8, u8),
) {
  angle = Angle(share, parts)
  disc = Disc(Head(angle, if angle.parts <= 24 { count } else { min(count, angle.parts) }))
  var last = spot_at(disc, none, Point.polar(F64(corners.0) / 256.0, 300.0))
  for spot in spots_along(disc, none, last, Point.polar(F64(corners.1) / 256.0, 100.0)) {
    expect held_after(disc, last.pressed, last, spot) == disc.key_at(spot.at)?.first_seed
    last = spot
  }
}
