import ./angle { Angle }
import ./head { Head, SeedCount }

fn lay_out(angle: Angle, size: SeedCount, shift: Int = 0) -> Layout {
  Layout { scale: Scale.of(Head(angle, size)) else panic("it has two steps"), shift }
}

fn Layout.seed_and_octave(self, code: Str) -> (Int, Int)? {
  note = try @note_at(try place_of(code))
  (note.seed, note.octave)
}

expect place_of("Slash") == Place { row: 0, column: 9 }
expect place_of("Digit1") == Place { row: 3, column: 0 }
expect place_of(each("", "Space", "Numpad1")) is none

test "all forty keys are where they are on a keyboard" {
  codes = [
    "KeyZ KeyX KeyC KeyV KeyB KeyN KeyM Comma Period Slash",
    "KeyA KeyS KeyD KeyF KeyG KeyH KeyJ KeyK KeyL Semicolon",
    "KeyQ KeyW KeyE KeyR KeyT KeyY KeyU KeyI KeyO KeyP",
    "Digit1 Digit2 Digit3 Digit4 Digit5 Digit6 Digit7 Digit8 Digit9 Digit0",
  ]

  for row, line in codes {
    for column, code in line.words().list() { expect place_of(code) == Place { row, column } }
  }
}

test "a small scale starts each row an octave higher" {
  layout = lay_out(Angle(7, 12), 7)
  expect layout.seed_and_octave("KeyA") == (0, 0)
  expect layout.seed_and_octave("KeyG") == (1, 0)
  expect layout.seed_and_octave(each("KeyK", "KeyQ")) == (0, 1)
  expect layout.seed_and_octave("KeyX") == (2, -1)
}

test "a large scale runs on from one row to the next" {
  layout = lay_out(Angle(1, 20), 13)
  expect layout.seed_and_octave("Slash") == (12, -1)
  expect layout.seed_and_octave("Semicolon") == (9, 0)
  expect layout.seed_and_octave("KeyQ") == (10, 0)
  expect layout.seed_and_octave("KeyR") == (0, 1)
  expect lay_out(Angle(1, 20), 13, shift: 1).seed_and_octave("KeyA") == (10, 0)
}

test "keys that would be too high are blank" {
  layout = lay_out(Angle(7, 12), 2)
  expect layout.seed_and_octave("Digit4") == (1, 3)
  expect layout.seed_and_octave("Digit5") is none
}

test "a large scale moves by whole rows, from an octave below middle C to two above it" {
  layout = lay_out(Angle(1, 40), 25)
  expect [-3, -2, 0, 5, 6].filter(row_count => layout.can_shift_by(row_count)) == [-2, 0, 5]
}
