test "the dial lands on simple fractions, and wraps round" {
  expect from_ticks(51_429) == Angle(1, 7)
  expect from_ticks(137_500) == Angle(55, 144)
  expect from_ticks(360_000) == Angle(0, 1)
  expect from_ticks(-90_000) == Angle(3, 4)
}

test "an angle reads back as the tick that it came from" {
  set_time_limit(120s)
  for tick in 0..=360_000 { expect from_ticks(tick).ticks() == tick % 360_000 }
}

test "the nearest angle is exact if it fits, and has more parts if two are equally near" {
  expect nearest(1_393_200, 2_400_000) == Angle(1161, 2000)
  expect nearest(1_393_157, 2_400_000) == Angle(78_195, 134_707)
  expect nearest(each(0, 1), 720_001) == Angle(0, 1)
  expect nearest(1, 720_000) == Angle(1, 360_000)
  expect nearest(719_999, 720_000) == Angle(359_999, 360_000)
  expect nearest(720_000, 720_001) is none
}

test "no number of parts comes nearer than the nearest angle" (pick: u32, extra: u32) {
  set_time_limit(120s)
  bottom = 360_001 + Int(extra)
  top = Int(pick) * 7919 % bottom
  (share, parts) = nearest(top, bottom).map(angle => (angle.share, angle.parts)) else (1, 1)
  miss = (share * bottom - top * parts).abs()
  for other in 1..=ticks_per_turn {
    past = top * other % bottom
    if min(past, bottom - past) * parts < miss * other { panic("{other} parts come nearer") }
  }
}
