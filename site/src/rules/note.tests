fn piano() -> Head { Head(Angle(7, 12), 400) }

fn label_of_second_seed(share: Int, parts: Int) -> Text {
  Note { seed: 1 }.nearest_piano_key(Head(Angle(share, parts), 2)).label()
}

test "three of the piano's fifths above C is concert A, and an octave doubles it" {
  expect Note { seed: 3 }.hertz(piano()).to_fixed(2) == "440.00"
  expect Note { seed: 3, octave: 1 }.hertz(piano()).to_fixed(2) == "880.00"
  expect Note { seed: 3, octave: -1 }.hertz(piano()).to_fixed(2) == "220.00"
}

expect Note { seed: 399 }.hertz(piano()) == Note { seed: 3 }.hertz(piano())
expect cents(7, Angle(7, 24)) == 350.0

expect label_of_second_seed(7, 12) == "G"
expect label_of_second_seed(389, 665) == "G +2¢"
expect label_of_second_seed(377, 987) == "F −42¢"
expect label_of_second_seed(7, 24) == "E♭ +50¢"
expect label_of_second_seed(99, 100) == "C −12¢"

test "home is middle C, and the seed before it is a fifth lower, brought up an octave" {
  head = piano().turned_to(1)
  expect [1, 13, 0].map(seed => Note { seed }.hertz(head).round_to(1)) == [261.6, 261.6, 349.2]
  expect Note { seed: 0 }.nearest_piano_key(head).label() == "F"
}
