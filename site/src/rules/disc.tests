import ./angle { Angle, Parts }
import ./head { SeedCount }

fn cross() -> Disc { Disc(Head(Angle(1, 4), 9)) }

test "quarter turns go up, right, down and left, each further out" {
  expect cross().places[..4].map(place => (place.x.round(), place.y.round()))
    == [(0.0, -52.0), (91.0, 0.0), (0.0, 117.0), (-138.0, 0.0)]
}

test "the last seed has its room inside the disc" (share: u32, parts: Parts, count: SeedCount) {
  disc = Disc(Head(Angle(share, parts), count))
  from_center = disc.places[count - 1].distance_to(Point { x: 0.0, y: 0.0 })
  expect from_center + disc.spacing < radius
}

test "a spoke is one key from end to end, and there's none between two spokes" {
  expect cross().key_at(Point { x: each(91.0, 130.0, 174.0), y: 0.0 })?.first_seed == 1
  expect cross().key_at(Point { x: 150.0, y: 150.0 }) is none
}

test "every seed of a full sunflower can be hit" {
  disc = Disc(Head(Angle(377, 987), 400))
  for seed, place in disc.places { expect disc.key_at(place)?.first_seed == seed }
}
