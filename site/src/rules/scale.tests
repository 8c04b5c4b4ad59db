import ./angle { Parts }

type FewParts = Int where 1 <= it <= 200
type FewSeeds = Int where 1 <= it <= 40

test "a sunflower's two-step counts are the Fibonacci numbers" {
  expect two_step_counts(Angle(377, 987), 400) == [2, 3, 5, 8, 13, 21, 34, 55, 89, 144, 233, 377]
}

test "the piano's fifths give two steps until all twelve are equal" {
  expect two_step_counts(Angle(7, 12), 30) == [2, 3, 5, 7, 8, 9, 10, 11]
}

expect two_step_counts(each(Angle(0, 1), Angle(1, 2)), 30) == []
expect two_step_counts(Angle(7, 12), 1) == []

test "seven fifths have five tones and two semitones" {
  scale = Scale.of(Head(Angle(7, 12), 7)) else panic("it has two steps")
  expect (scale.large, scale.small) == (2, 1)
  expect scale.step_counts() == (5, 2)
}

test "a head with one step size, or three, isn't a two-step scale" {
  expect Scale.of(Head(Angle(7, 12), each(1, 4, 6, 12, 13))) is none
}

// Marks the pitches on a ruler, and walks along it.
fn slow_count_of_sizes(share: Int, parts: Int, seed_count: Int) -> Int {
  var is_marked = List.filled(parts, false)
  for seed in 0..seed_count { is_marked[seed * share % parts] = true }
  var sizes = Set<Int>(), last_mark = 0
  for at in 1..=parts {
    if not is_marked[at % parts] { continue }
    sizes.add(at - last_mark)
    last_mark = at
  }

  sizes.size
}

test "the counts agree with a slow search" (share: u8, parts: FewParts, limit: FewSeeds) {
  counts = two_step_counts(Angle(share, parts), limit)
  expect counts.is_sorted()
  for count in 1..=limit {
    expect counts.has(count) == (slow_count_of_sizes(share, parts, count) == 2)
  }
}

test "a two-step scale has a note for each seed" (share: u8, parts: FewParts) {
  angle = Angle(share, parts)
  for count in two_step_counts(angle, 20) { expect Scale.of(Head(angle, count))?.size() == count }
}

test nearest_count {
  [2, 3, 5, 7], 20, 7   => 7
  [2, 3, 5, 7], 20, 6   => 5
  [7, 5, 3, 2], 20, 6   => 5
  [2, 3, 5, 8], 20, 7   => 8
  [2, 3, 5, 8], 7, 7    => 5
  [2, 3, 5, 7], 20, 1   => 2
  [2, 3, 5, 7], 20, 400 => 7
  [2, 3, 5, 7], 1, 7    => none
  [], 400, 7            => none
}

// So if there are counts but no scale, the page is right to blame a head of one seed.
test "two seeds are a scale at every angle but none and half a turn" (share: u32, parts: Parts) {
  angle = Angle(share, parts)
  expect two_step_counts(angle, 2).has(2) == (angle.parts > 2)
}
