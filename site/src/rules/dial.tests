test "moves that are each less than a tick add up, even across the bottom of the ring" {
  var twist = Twist { direction: 0.45 }, ticks = 0
  for i in 1..=1000 {
    ticks += twist.follow(Point.polar(0.45 + F64(i) / 10_000.0, radius), 361)
  }

  // A tenth of a turn is 36°, which is shared among 360 seeds.
  expect ticks == 100
}

test "a head of one seed still turns" {
  var twist = Twist { direction: 0.0 }
  expect twist.follow(Point.polar(-0.25, radius), 1) == -90_000
}
