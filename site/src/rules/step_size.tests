import ./mode { in_mode }
import ./scale as scales
import ./typed_angle

fn scale_at(fraction: Str, size: Int) -> Scale {
  Scale.of(Head(typed_angle.parse(fraction), size)) else panic("it has two steps")
}

// The new angle, or the advice.
fn outcome(fraction: Str, size: Int, step: Step, text: Str) -> Text {
  scale = scale_at(fraction, size)
  resized(scale, step, parse(text)).head.angle.fraction_text() catch refusal {
    refusal.advice(step)
  }
}

expect parse(each("193.2", "193.2¢", " 193.2 ¢ ", "193.200", "193.2000")) == 193.2
expect parse(each(".001", "0.001¢")) == 0.001

expect parse(
  each("", "¢", "abc", "-5", "0", "0.000", "193.1574", "9¢¢", "¢9", "1,5", "1/2")
) fails :unreadable

test outcome {
  "7/12", 7, :large, "193.2"    => "1161/2000"
  "7/12", 7, :small, "90"       => "117/200"
  "117/200", 7, :large, "200"   => "7/12"
  "7/12", 7, :large, "193.157"  => "78195/134707"
  "7/12", 7, :large, "210"      => "47/80"
  "377/987", 13, :large, "120"  => "19/50"
  "5/12", 7, :large, "204"      => "83/200"
  "185/327", 7, :large, "225"   => "9/16"
  "18/31", 7, :large, "200"     => "7/12"
  "7/12", 2, :large, "900"      => "3/4"
  "5/12", 2, :large, "900"      => "1/4"
  "1/400", 399, :small, "2"     => "1/600"
  "399/400", 399, :large, "404" => "599/600"
}

test "a size that would swap the steps, level them or lose one is refused, with the range" {
  expect outcome("7/12", 7, :large, each("100", "171.428", "171.429", "240", "250", "1200", "9e15"))
    == "To keep this scale, the large step has to be over 171.429¢ and under 240¢."
  expect outcome("7/12", 7, :small, each("171.429", "200", "700", "1300"))
    == "To keep this scale, the small step has to be over 0¢ and under 171.428¢."
  expect outcome("7/12", 2, :large, each("500", "600", "1200"))
    == "To keep this scale, the large step has to be over 600¢ and under 1200¢."
}

test "a size is refused if its nearest angle is the limit, unless another angle is as near" {
  expect resized(scale_at("1/5", 4), :large, 1199.996) fails :near_a_limit
  expect resized(scale_at("1/5", 4), :small, 0.001) fails :near_a_limit
  expect outcome("1/5", 4, :large, "1199.995") == "1/360000"
}

test "a scale that's there only at its own angle takes no sizes but its own" {
  size = each(8..=11)
  expect resized(
    scale_at("7/12", size),
    each(Step.large, :small),
    each(90.0, 190.0, 210.0),
  ) fails :fixed
  expect outcome("7/12", size, :large, "200") == "7/12"
  expect outcome("7/12", size, :small, "100") == "7/12"
  expect outcome("18/31", 20, :large, "77.419") == "18/31"
}

type FewParts = Int where 3 <= it <= 200

fn any_scale(share: Int, parts: Int, pick: Int) -> Scale? {
  angle = Angle(share, parts)
  counts = scales.two_step_counts(angle, 60)
  if counts.is_empty() { return none }
  size = counts[pick % counts.size]
  in_mode(try Scale.of(Head(angle, size)), pick % size + 1)
}

// A slow model, which on purpose shares no working with `resized`. It lays the two steps end to
// end, and sees where seeds 1 and 2 land. That's only the angle if every other seed then lands an
// angle past the last.
fn slow_angle(scale: Scale, step: Step, size: Int) -> (Int, Int)? {
  (larges, smalls) = scale.step_counts()
  (own, others) = if step == :large { (larges, smalls) } else { (smalls, larges) }
  (turn, typed, other) = (1_200_000 * others, size * others, 1_200_000 - own * size)
  (large, small) = if step == :large { (typed, other) } else { (other, typed) }
  if not (0 < small < large) { return none }

  var pitches = List.filled(scale.size(), 0), at = 0
  for i, gap in scale.head.gaps() {
    pitches[scale.head.keys[i].first_seed] = at
    at += if gap == scale.large { large } else { small }
  }

  share = (pitches[1] - pitches[0]).floor_mod(turn)
  for seed in 1..scale.size() {
    if (pitches[seed - 1] + share) % turn != pitches[seed] { return none }
  }

  (share, turn)
}

test "any size gives the angle that laying out the steps does, in any mode" (
  share: u8,
  parts: FewParts,
  pick: u16,
  step: Step,
  thousandths: u32,
) {
  set_time_limit(120s)
  scale = any_scale(share, parts, pick) else return
  equal = 1_200_000 / scale.size()
  widest = 1_200_000 / scale.step_counts().0
  (low, high) = if step == :large { (equal, widest) } else { (0, equal) }
  near = Int(thousandths) % 7 - 3
  within = low + Int(thousandths) % (high - low)
  own = 1_200_000 * gap_of(scale, step) / scale.head.angle.parts
  for size in [within, low + near, high + near, 2 * equal + near, own + near] {
    found = some(resized(scale, step, Cents.units(size)).head.angle) catch _ { none }
    if slow_angle(scale, step, size) is some((top, bottom)) {
      // Only an angle with so few parts can level the steps or merge two seeds.
      nearest = find_angle.nearest(top, bottom)
      expect found == if (nearest?.parts else 1) <= scale.size() { none } else { nearest }
    } else if found is some(angle) {
      // The scale can't be turned, but the size is as near to its own as the parts allow.
      expect angle == scale.head.angle
      expect (size * angle.parts - 1_200_000 * gap_of(scale, step)).abs() < 2 * angle.parts
    }
  }
}
