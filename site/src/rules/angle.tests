expect Angle(14, 24).fraction_text() == "7/12"
expect Angle(12, 12).fraction_text() == "0/1"
expect Angle(-5, 12) == Angle(7, 12)

expect Angle(7, 12).degrees_text() == "210.000°"
expect Angle(377, 987).degrees_text() == "137.508°"

test "seven twelfths of a turn walks the circle of fifths" {
  pitches = List.filled_by(13, seed => Angle(7, 12).parts_from_first(seed))
  expect pitches == [0, 7, 2, 9, 4, 11, 6, 1, 8, 3, 10, 5, 0]
}
