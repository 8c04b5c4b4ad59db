import ./angle { Parts }

type FewParts = Int where 1 <= it <= 40
type FewSeeds = Int where 1 <= it <= 60

test "seven fifths make a major scale's steps, starting from its fourth note" {
  head = Head(Angle(7, 12), 7)
  expect head.keys.map(key => key.pitch) == [0, 2, 4, 6, 7, 9, 11]
  expect head.keys.map(key => key.first_seed) == [0, 2, 4, 6, 1, 3, 5]
  expect head.gaps() == [2, 2, 2, 1, 2, 2, 1]
}

test "seeds with the same pitch merge into one key" {
  spokes = Head(Angle(2, 3), 8).keys.map(key => (key.pitch, key.first_seed, key.last_seed))
  expect spokes == [(0, 0, 6), (1, 2, 5), (2, 1, 7)]
}

test "seeds that only nearly agree keep their own keys" {
  expect Head(Angle(119_999, 359_998), 4).gaps() == [119_999, 119_999, 119_999, 1]
}

test "with no angle, the largest head is one key whose gap is the octave" {
  head = Head(Angle(0, 1), max_seeds)
  expect head.keys == [Key { pitch: 0, first_seed: 0, last_seed: 399 }]
  expect head.gaps() == [1]
}

test "each seed adds a key until every part has one" (share: u8, parts: FewParts, count: FewSeeds) {
  angle = Angle(share, parts)
  expect Head(angle, count).keys.size == min(count, angle.parts)
}

// This is the three-gap theorem, which the page's words rely on.
test "a head's gaps never have more than three sizes" (share: u32, parts: Parts, count: FewSeeds) {
  expect Set.of(Head(Angle(share, parts), count).gaps()).size <= 3
}

test "a head has at most three sizes of gap all the way to 400 seeds" {
  (share, parts) = each((377, 987), (389, 665), (69, 305), (1, 400), (119_999, 359_998))
  var head = Head(Angle(share, parts), 1)
  while head.seed_count < 400 {
    head.add_seed()
    expect Set.of(head.gaps()).size <= 3
  }
}

test "turned to its second seed, seven fifths are a major scale" {
  head = Head(Angle(7, 12), 7).turned_to(1)
  expect head.keys.map(key => key.pitch) == [0, 2, 4, 5, 7, 9, 11]
  expect head.keys.map(key => key.first_seed) == [1, 3, 5, 0, 2, 4, 6]
  expect head.gaps() == [2, 2, 1, 2, 2, 2, 1]
}

test "a turned head has a key for each pitch, counted from home" (
  share: u8,
  parts: FewParts,
  count: FewSeeds,
  picks: (u8, u8),
) {
  angle = Angle(share, parts)
  plain = Head(angle, count)
  home = Int(picks.0) % plain.keys.size
  head = plain.turned_to(Int(picks.1) % plain.keys.size).turned_to(home)
  pitches = List.filled_by(count, seed => ((seed - home) * angle.share).floor_mod(angle.parts))
  expect List.filled_by(count, seed => head.pitch(seed)) == pitches
  expect head.keys.map(key => key.pitch) == Set.of(pitches).keys().sorted()
  for key in head.keys {
    expect pitches.find(key.pitch) == key.first_seed
    expect pitches.find_last_where(pitch => pitch == key.pitch) == key.last_seed
  }
}
