import ./head { Head }
import ./scale { Scale }

fn step_counts(preset: Preset) -> (Int, Int)? {
  Scale.of(Head(preset.angle(), preset.size))?.step_counts()
}

test "every preset names a two-step scale" (preset: Preset) {
  expect step_counts(preset) is not none
}

expect step_counts(:piano) == (5, 2) and step_counts(:mavila) == (2, 5)
expect Preset.pure_fifths.angle().turns_from_first(1).exp2().to_fixed(6) == "1.500000"
