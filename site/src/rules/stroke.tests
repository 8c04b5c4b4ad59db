import ./angle { Angle }
import ./head { Head, SeedCount }

// Seeds and petals crowd together when the angle is within a degree of a simple fraction.
type Simple = Int where 1 <= it <= 12
data Crowding { share: u8, parts: Simple, offset: i8 }

fn Crowding.angle(self) -> Angle {
  Angle.from_ticks(Angle(@share, @parts).ticks() + 8 * Int(@offset))
}

// A straight stroke through a point, by its direction and how far it goes on either side.
data Crossing { direction: u8, before: u8, after: u8 }

fn Crossing.seeds_met(self, disc: Disc, scale: Scale?, point: Point) -> List<Int> {
  way = Point.polar(F64(@direction) / 256.0, 0.1)
  ahead = Point { x: point.x + way.x, y: point.y + way.y }
  from = spot_at(disc, scale, point.toward(ahead, -F64(@before)))
  spots = spots_along(disc, scale, from, point.toward(ahead, F64(@after)))
  ([from] + spots).filter_map(spot => spot.seed)
}

test "any stroke over a seed's center meets its key" (
  crowding: Crowding,
  count: SeedCount,
  pick: u8,
  crossing: Crossing,
) {
  angle = crowding.angle()
  disc = Disc(Head(angle, count))
  for seed in Int(pick) % min(count, 50)..count by 50 {
    met = crossing.seeds_met(disc, none, disc.places[seed])
    expect met.any(other => angle.pitch(other) == angle.pitch(seed))
  }
}

test "a stroke round the petals meets each in order, if they're a fifth of a cent apart" (
  crowding: Crowding,
  count: SeedCount,
) {
  scale = Scale.of(Head(crowding.angle(), count)) else return
  if scale.small * 6000 < scale.head.angle.parts { return }
  disc = Disc(Head(crowding.angle(), 1))
  var spots: List<Spot> = [spot_at(disc, scale, Point.polar(0.0, 400.0))]
  for corner in 1..=6 {
    spots += spots_along(disc, scale, spots[spots.size - 1], Point.polar(F64(corner) / 6.0, 400.0))
  }

  met = Set.of(spots.filter_map(spot => spot.seed))
  expect met.keys() == scale.head.keys.map(key => key.first_seed)
}

test "a stroke across the thinnest spoke meets it, wherever it starts" (before: u8) {
  disc = Disc(Head(Angle(1, 399), 400))
  crossing = Crossing { direction: 64, before, after: 100 }
  expect crossing.seeds_met(disc, none, Point { x: 0.0, y: -150.0 }).has(0)
}
