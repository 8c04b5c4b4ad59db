expect Angle(14, 24).fraction_text() == "7/12"
expect Angle(12, 12).fraction_text() == "0/1"
expect Angle(-5, 12) == Angle(7, 12)

expect Angle(7, 12).degrees_text() == "210.000°"
expect Angle(377, 987).degrees_text() == "137.508°"

test "seven twelfths of a turn walks the circle of fifths" {
  pitches = List.filled_by(13, seed => Angle(7, 12).parts_from_first(seed))
  expect pitches == [0, 7, 2, 9, 4, 11, 6, 1, 8, 3, 10, 5, 0]
}

test "the dial lands on simple fractions, and wraps round" {
  expect Angle.from_ticks(51_429) == Angle(1, 7)
  expect Angle.from_ticks(137_500) == Angle(55, 144)
  expect Angle.from_ticks(360_000) == Angle(0, 1)
  expect Angle.from_ticks(-90_000) == Angle(3, 4)
}

test "an angle reads back as the tick that it came from" {
  set_time_limit(120s)
  for tick in 0..=360_000 { expect Angle.from_ticks(tick).ticks() == tick % 360_000 }
}

test "the nearest angle is exact if it fits, and has more parts if two are equally near" {
  expect Angle.nearest(1_393_200, 2_400_000) == Angle(1161, 2000)
  expect Angle.nearest(1_393_157, 2_400_000) == Angle(78_195, 134_707)
  expect Angle.nearest(each(0, 1), 720_001) == Angle(0, 1)
  expect Angle.nearest(1, 720_000) == Angle(1, 360_000)
  expect Angle.nearest(719_999, 720_000) == Angle(359_999, 360_000)
  expect Angle.nearest(720_000, 720_001) is none
}

test "no number of parts comes nearer than the nearest angle" (pick: u32, extra: u32) {
  set_time_limit(120s)
  bottom = 360_001 + Int(extra)
  top = Int(pick) * 7919 % bottom
  (share, parts) = Angle.nearest(top, bottom).map(angle => (angle.share, angle.parts)) else (1, 1)
  miss = (share * bottom - top * parts).abs()
  for other in 1..=ticks_per_turn {
    past = top * other % bottom
    if min(past, bottom - past) * parts < miss * other { panic("{other} parts come nearer") }
  }
}

test "an angle reads back from its own fraction" (share: u32, parts: Parts) {
  angle = Angle(share, parts)
  expect Angle.parse(angle.fraction_text()) == angle
}

// A decimal's parts are a product of twos and fives, so this tries every number of them that fits.
test "a share of a turn that fits is never rounded" (pick: u32) {
  for twos in 0..=18 {
    for fives in 0..=7 {
      parts = Parts.of(Int(2).pow(twos) * Int(5).pow(fives)) else continue
      share = Int(pick) % parts
      var text = "0.", left = share
      while left > 0 {
        text.add("{10 * left / parts}")
        left = 10 * left % parts
      }

      for zeros in [0, 30] {
        expect Angle.parse(text + "0".repeat(zeros)) == Angle(share, parts)
      }
    }
  }
}

test "a share of a turn that doesn't fit is rounded as its degrees are" (pick: u32) {
  million = 1_000_000
  share = Int(pick) % million
  if million / share.gcd(million) <= 360_000 { return }
  degrees = "{360 * share / million}.{(360 * share % million).zero_pad(6)}°"
  expect Angle.parse("0.{share.zero_pad(6)}") == Angle.parse(degrees)
}

test "a number from 1 up is degrees, and so is any with their sign" (tick: Parts) {
  number = "{tick / 1000}.{(tick % 1000).zero_pad(3)}"
  for sign in ["°", " °"] { expect Angle.parse(number + sign) == Angle.from_ticks(tick) }
  if tick >= 1000 { expect Angle.parse(number) == Angle.from_ticks(tick) }
}

expect Angle.parse(each("2.5e-1", " +.25 ")) == Angle(1, 4)
expect Angle.parse(each("0", "1e-400", "0.99999999999999999999", "360")) == Angle(0, 1)
expect Angle.parse(each("°", ".", "0,25", "1/4°", "1 ° °")) fails :unreadable
expect Angle.parse(" 14 / 24 ") == Angle(7, 12)
expect Angle.parse(each("210", "210.0°")) == Angle(7, 12)
expect Angle.parse(each("", "7/", "/12", "a/b", "1.5/3", "1/2/3", "fifth")) fails :unreadable
expect Angle.parse(each("1/0", "1/-2", "1/360001")) fails :parts
expect Angle.parse(each("13/12", "-1/12", "361", "-1", "1e300")) fails :beyond_a_turn
