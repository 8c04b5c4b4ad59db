import ./angle { Angle, Parts }
import ./head { Head }
import ./scale { two_step_counts }

test mode_in_use {
  2, 7     => 2
  7, 7     => 7
  7, 5     => 5
  400, 399 => 399
  2, none  => 1
}

test stepped {
  2, 1, 7    => 3
  7, 1, 7    => 1
  1, -1, 7   => 7
  1, -1, 399 => 399
}

test "a third stays a third from major to minor, on any seed of its key and in any octave" {
  lydian = Scale.of(Head(Angle(7, 12), 7)) else panic("it has two steps")
  (major, minor) = (in_mode(lydian, 2), in_mode(lydian, 5))
  octave = each(-2, 0, 3)
  expect carried(Note { seed: each(5, 17), octave }, major, minor) == Note { seed: 1, octave }
  expect carried(Note { seed: each(7, 23), octave }, major, minor) is none
}

test "every mode has mode 1's gaps in the same order, and its gold seeds" (
  share: u32,
  parts: Parts,
  pick: u8,
) {
  angle = Angle(share, parts)
  for size in two_step_counts(angle, 30) {
    first = Scale.of(Head(angle, size)) else panic("it was offered")
    home = Int(pick) % size
    turned = in_mode(first, home + 1)
    gaps = first.head.gaps()
    below = first.head.keys.count(key => key.pitch < angle.parts_from_first(home))
    expect turned.head.gaps() == gaps[below..] + gaps[..below]
    expect turned.note(0).seed == home and turned.note(0).hertz(turned.head) == 261.6256
    for seed in 0..60 { expect turned.has_pitch_of(seed) == first.has_pitch_of(seed) }
  }
}

fn names(angle: Angle, size: SeedCount) -> List<Text> {
  scale = Scale.of(Head(angle, size)) else return []
  List
    .filled_by(size, i => i + 1)
    .filter_map(mode => name_of(in_mode(scale, mode)).map(name => Text(name)))
}

test "fifths go from Lydian to Locrian, and fourths the other way" {
  in_order: List<Text> = ["Lydian", "Major", "Mixolydian", "Dorian", "Minor", "Phrygian", "Locrian"]
  expect names(each(Angle(7, 12), Angle(18, 31)), 7) == in_order
  expect names(Angle(5, 12), 7) == in_order.reversed()
}

test "five large steps and two small have seven names, and no other scale has any" {
  for share in 0..200 {
    for size in 2..=12 {
      is_named = Scale.of(Head(Angle(share, 200), size))?.step_counts() == (5, 2)
      expect Set.of(names(Angle(share, 200), size)).size == if is_named { 7 } else { 0 }
    }
  }
}
