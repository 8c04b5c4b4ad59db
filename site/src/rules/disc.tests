import ./angle { Angle, Parts }
import ./head { SeedCount }
import ./note { Note }

fn cross() -> Disc { Disc(Head(Angle(1, 4), 9)) }

test "quarter turns go up, right, down and left, each further out" {
  expect cross().places[..4].map(place => (place.x.round(), place.y.round()))
    == [(0.0, -52.0), (91.0, 0.0), (0.0, 117.0), (-138.0, 0.0)]
}

test "whichever seed is home, every seed sounds the pitch that it points to" (
  share: u32,
  parts: Parts,
  count: SeedCount,
  pick: u16,
) {
  plain = Head(Angle(share, parts), count)
  disc = Disc(plain.turned_to(Int(pick) % plain.keys.size))
  expect disc.places[disc.head.home].direction() == 0.0
  for seed, place in disc.places {
    hertz = 261.6256 * place.direction().floor_mod(1.0).exp2()
    expect (Note { seed }.hertz(disc.head) - hertz).abs() < 0.000001
  }
}

test "the last seed has its room inside the disc" (share: u32, parts: Parts, count: SeedCount) {
  disc = Disc(Head(Angle(share, parts), count))
  from_center = disc.places[count - 1].distance_to(Point { x: 0.0, y: 0.0 })
  expect from_center + disc.spacing < radius
}

test "a spoke is one key from end to end, and there's none between two spokes" {
  expect cross().key_at(Point { x: each(91.0, 130.0, 174.0), y: 0.0 })?.first_seed == 1
  expect cross().key_at(Point { x: 150.0, y: 150.0 }) is none
}

test "a spoke is its own key except where it runs under another key's seed" {
  // The spoke of seeds 7 and 151 passes under seed 62, which is 144 from the center.
  angle = Angle(55, 144)
  disc = Disc(Head(angle, 233))
  found =
    [72.0, 144.0, 203.0].filter_map(out => disc.key_at(Point.polar(angle.turns_from_first(7), out)))
  expect found.map(key => key.first_seed) == [7, 62, 7]
}

test "a bold spoke sounds from beside it, and a faint one only beside its own seeds" {
  // Each point is 8 from the spoke at the top, and on no seed.
  bold = Disc(Head(Angle(7, 24), 100))
  faint = Disc(Head(Angle(7, 25), 100))
  expect bold.key_at(Point { x: -8.0, y: -75.0 })?.pitch == 0
  expect faint.key_at(Point { x: 8.0, y: -75.0 }) is none
  expect faint.key_at(Point { x: 8.0, y: -163.0 })?.pitch == 0
}

test "every seed of a full sunflower can be hit" {
  disc = Disc(Head(Angle(377, 987), 400))
  for seed, place in disc.places { expect disc.key_at(place)?.first_seed == seed }
}

// Seeds only merge if a turn has fewer parts than there are seeds, which few Parts do.
test "a press anywhere on a seed finds its pitch" (share: u32, parts: SeedCount, extra: SeedCount) {
  angle = Angle(share, parts)
  disc = Disc(Head(angle, min(parts / 2 + extra, 400)))
  for seed, place in disc.places {
    offset = Point.polar(F64(seed % 7) / 7.0, disc.seed_radius * F64(seed % 5) / 4.0)
    point = Point { x: place.x + offset.x, y: place.y + offset.y }

    // Where seeds overlap, the point may belong to another.
    distances = disc.places.map(other => point.distance_to(other))
    winner = distances.find(distances.min() else panic("no seeds")) else panic("not listed")
    expect disc.key_at(point)?.pitch == angle.parts_from_first(winner)
  }
}
