import ./angle { Angle, Parts }
import ./head { Head }
import ./scale { two_step_counts }

test mode_in_use {
  2, 7     => 2
  7, 7     => 7
  7, 5     => 5
  400, 399 => 399
  2, none  => 1
}

test stepped {
  2, 1, 7    => 3
  7, 1, 7    => 1
  1, -1, 7   => 7
  1, -1, 399 => 399
}

test "a third stays a third from major to minor, on any seed of its key and in any octave" {
  head = Head(Angle(7, 12), 7)
  major = Scale.of(head.turned_to(1)) else panic("it has two steps")
  minor = Scale.of(head.turned_to(4)) else panic("it has two steps")
  octave = each(-2, 0, 3)
  expect carried(Note { seed: each(5, 17), octave }, major, minor) == Note { seed: 1, octave }
  expect carried(Note { seed: each(7, 23), octave }, major, minor) is none
}

test "every mode has mode 1's gaps in the same order, and its gold seeds" (
  share: u32,
  parts: Parts,
  pick: u8,
) {
  angle = Angle(share, parts)
  for size in two_step_counts(angle, 30) {
    first = Scale.of(Head(angle, size)) else panic("it was offered")
    home = Int(pick) % size
    turned = Scale.of(first.head.turned_to(home)) else panic("a mode has two steps")
    gaps = first.head.gaps()
    below = first.head.keys.count(key => key.pitch < angle.pitch(home))
    expect turned.head.gaps() == gaps[below..] + gaps[..below]
    expect turned.note(0).seed == home and turned.note(0).hertz(turned.head) == 261.6256
    for seed in 0..60 { expect turned.has_pitch_of(seed) == first.has_pitch_of(seed) }
  }
}
