fn label_of_second_seed(share: Int, parts: Int) -> Text {
  Note { seed: 1 }.nearest_piano_key(Angle(share, parts)).label()
}

test "three of the piano's fifths above C is concert A, and an octave doubles it" {
  expect Note { seed: 3 }.hertz(Angle(7, 12)).to_fixed(2) == "440.00"
  expect Note { seed: 3, octave: 1 }.hertz(Angle(7, 12)).to_fixed(2) == "880.00"
  expect Note { seed: 3, octave: -1 }.hertz(Angle(7, 12)).to_fixed(2) == "220.00"
}

expect Note { seed: 399 }.hertz(Angle(7, 12)) == Note { seed: 3 }.hertz(Angle(7, 12))
expect cents(7, Angle(7, 24)) == 350.0

expect label_of_second_seed(7, 12) == "G"
expect label_of_second_seed(389, 665) == "G +2¢"
expect label_of_second_seed(377, 987) == "F −42¢"
expect label_of_second_seed(7, 24) == "E♭ +50¢"
expect label_of_second_seed(99, 100) == "C −12¢"
