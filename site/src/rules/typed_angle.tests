test "an angle reads back from its own fraction" (share: u32, parts: Parts) {
  angle = Angle(share, parts)
  expect parse(angle.fraction_text()) == angle
}

// A decimal's parts are a product of twos and fives, so this tries every number of them that fits.
test "a share of a turn that fits is never rounded" (pick: u32) {
  for twos in 0..=18 {
    for fives in 0..=7 {
      parts = Parts.of(Int(2).pow(twos) * Int(5).pow(fives)) else continue
      share = Int(pick) % parts
      var text = "0.", left = share
      while left > 0 {
        text.add("{10 * left / parts}")
        left = 10 * left % parts
      }

      for zeros in [0, 30] {
        expect parse(text + "0".repeat(zeros)) == Angle(share, parts)
      }
    }
  }
}

test "a share of a turn that doesn't fit is rounded as its degrees are" (pick: u32) {
  million = 1_000_000
  share = Int(pick) % million
  if million / share.gcd(million) <= 360_000 { return }
  degrees = "{360 * share / million}.{(360 * share % million).zero_pad(6)}°"
  expect parse("0.{share.zero_pad(6)}") == parse(degrees)
}

test "a number from 1 up is degrees, and so is any with their sign" (tick: Parts) {
  number = "{tick / 1000}.{(tick % 1000).zero_pad(3)}"
  for sign in ["°", " °"] { expect parse(number + sign) == find_angle.from_ticks(tick) }
  if tick >= 1000 { expect parse(number) == find_angle.from_ticks(tick) }
}

expect parse(each("2.5e-1", " +.25 ")) == Angle(1, 4)
expect parse(each("0", "1e-400", "0.99999999999999999999", "360")) == Angle(0, 1)
expect parse(each("°", ".", "0,25", "1/4°", "1 ° °")) fails :unreadable
expect parse(" 14 / 24 ") == Angle(7, 12)
expect parse(each("210", "210.0°")) == Angle(7, 12)
expect parse(each("", "7/", "/12", "a/b", "1.5/3", "1/2/3", "fifth")) fails :unreadable
expect parse(each("1/0", "1/-2", "1/360001")) fails :parts
expect parse(each("13/12", "-1/12", "361", "-1", "1e300")) fails :beyond_a_turn
