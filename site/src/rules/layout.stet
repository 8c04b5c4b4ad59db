// How a scale lies on the typing keys.
import ./note { Note }
import ./scale { Scale }

pub const columns = 10

// The rows rise in pitch from the bottom of the keyboard to the top.
pub const rows: List<Text> = ["ZXCVBNM,./", "ASDFGHJKL;", "QWERTYUIOP", "1234567890"]

const home_row = 1

// A tiny scale would climb out of hearing along a row, so keys above this octave are left blank.
const highest_octave = 3

pub data Place { row: Int, column: Int } where 0 <= row < 4 and 0 <= column < columns

pub fn Place.legend(self) -> Text { rows[@row][@column..@column + 1] }

// The browser's name for a key's position, which is the same whatever is printed on it.
fn Place.code(self) -> Text {
  match @legend() {
    "," => "Comma"
    "." => "Period"
    "/" => "Slash"
    ";" => "Semicolon"
    digit if digit[0].is_digit() => "Digit{digit}"
    letter => "Key{letter}"
  }
}

pub fn place_of(code: Str) -> Place? {
  for row in 0..rows.size {
    for column in 0..columns {
      place = Place { row, column }
      if place.code() == code { return place }
    }
  }

  none
}

// `shift` is how many rows the player has moved the keys up the scale.
pub data Layout { scale: Scale, shift: Int }

// If the scale fits in a row, the rows are an octave apart. Otherwise each goes on from the last.
fn Layout.degrees_per_row(self) -> Int { min(@scale.size(), columns) }

// The next two go by README.md, and on purpose share no constant or helper with the code.

// How many notes of the scale a typing key is above middle C.
spec fn steps_up(layout: Layout, place: Place) -> Int {
  size = layout.scale.head.keys.size
  (layout.shift + place.row - 1) * (if size <= 10 { size } else { 10 }) + place.column
}

// How far a note sounds above middle C, in parts of an octave.
spec fn height(scale: Scale, note: Note) -> Int {
  note.octave * scale.head.angle.parts + scale.head.pitch(note.seed)
}

pub fn Layout.note_at(self, place: Place) -> Note? {
  // It's a note of the scale, just so many up, and is blank only if that's four octaves or more.
  spec keys = @scale.head.keys
  claim (result is none) == (steps_up(self, place) >= 4 * keys.size)
  claim if result is some(note) {
    index = steps_up(self, place) - note.octave * keys.size
    0 <= index < keys.size and note.seed == keys[index].first_seed
  }

  played = @scale.note((place.row - home_row + @shift) * @degrees_per_row() + place.column)
  if played.octave > highest_octave { none } else { played }
}

// The home row may start anywhere from an octave below middle C to two above it.
pub fn Layout.can_shift_by(self, row_count: Int) -> Bool {
  -@scale.size() <= (@shift + row_count) * @degrees_per_row() <= 2 * @scale.size()
}

// However large a scale is, some allowed shift puts each of its notes on the home row.
pub proof fn every_note_can_be_typed(scale: Scale, degree: Int, layout: Layout, place: Place) {
  require 0 <= degree < scale.size()
  require identical(layout.scale, scale) and layout.shift == degree / columns
  require place.row == home_row and place.column == degree % columns
  claim layout.can_shift_by(0)
  claim layout.note_at(place) == Note { seed: scale.head.keys[degree].first_seed }
}

// Along a row, each key is higher than the one on its left, and no note of the scale lies between.
pub proof fn a_row_climbs_the_scale(layout: Layout, left: Place, right: Place) {
  require right.row == left.row and right.column == left.column + 1
  claim if layout.note_at(right) is some(high) {
    layout.note_at(left) is some(low) and is_next_above(layout.scale, low, high)
  }

  if layout.note_at(right) is some(high) and layout.note_at(left) is some(low) {
    keys = layout.scale.head.keys
    at = steps_up(layout, left) - low.octave * keys.size
    next = steps_up(layout, right) - high.octave * keys.size

    // The right key has the next note in the same octave, or home in the one above.
    prove if at + 1 < keys.size {
      high.octave == low.octave and next == at + 1
    } else {
      high.octave == low.octave + 1 and next == 0
    }

    prove layout.scale.head.pitch(low.seed) == keys[at].pitch
    prove layout.scale.head.pitch(high.seed) == keys[next].pitch
    prove height(layout.scale, high) - height(layout.scale, low) == layout.scale.head.gaps()[at]
  }
}

spec fn is_next_above(scale: Scale, low: Note, high: Note) -> Bool {
  any i, key in scale.head.keys {
    key.first_seed == low.seed and height(scale, high) - height(scale, low) == scale.head.gaps()[i]
  }
}

// However far the keys have been moved, A plays, and no key is out of hearing.
pub proof fn keys_stay_in_hearing(layout: Layout, place: Place) {
  require layout.can_shift_by(0)
  claim if place.row == 1 and place.column == 0 { layout.note_at(place) is not none }
  claim if layout.note_at(place) is some(note) { -2 <= note.octave <= 3 }
}
