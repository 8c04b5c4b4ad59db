import ./angle { Angle, Parts }
import ./head { Head }
import ./scale { Scale, two_step_counts }

test mode_in_use {
  2, 7     => 2
  7, 7     => 7
  7, 5     => 5
  400, 399 => 399
  2, none  => 1
}

test "every mode has mode 1's gaps in the same order, and its gold seeds" (
  share: u32,
  parts: Parts,
  pick: u8,
) {
  angle = Angle(share, parts)
  for size in two_step_counts(angle, 30) {
    first = Scale.of(Head(angle, size)) else panic("it was offered")
    home = Int(pick) % size
    turned = Scale.of(first.head.turned_to(home)) else panic("a mode has two steps")
    gaps = first.head.gaps()
    below = first.head.keys.count(key => key.pitch < angle.pitch(home))
    expect turned.head.gaps() == gaps[below..] + gaps[..below]
    expect turned.note(0).seed == home and turned.note(0).hertz(turned.head) == 261.6256
    for seed in 0..60 { expect turned.has_pitch_of(seed) == first.has_pitch_of(seed) }
  }
}
