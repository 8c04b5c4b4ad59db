test "quarter turns go up, right, down and left, each further out" {
  disc = Disc { angle: Angle(1, 4), seed_count: 9 }
  places = List.filled_by(4, seed => disc.place(seed))
  expect places.map(place => (place.x.round(), place.y.round()))
    == [(0.0, -52.0), (91.0, 0.0), (0.0, 117.0), (-138.0, 0.0)]
}

test "the last seed has its room inside the disc" (disc: Disc) {
  from_center = disc.place(disc.seed_count - 1).distance_to(Point { x: 0.0, y: 0.0 })
  expect from_center + disc.spacing() < radius
}
