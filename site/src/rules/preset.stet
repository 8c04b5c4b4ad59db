// Angles that are worth hearing, each with the scale and mode that show it best.
import ./angle { Angle, Parts }
import ./head { SeedCount }
import ./mode { Mode }

pub table Preset | label: Str      | share: Int | parts: Parts | size: SeedCount | mode: Mode {
  sunflower      | "Sunflower"     | 377        | 987          | 13              | 1
  piano          | "Piano"         | 7          | 12           | 7               | 2
  pure_fifths    | "Pure fifths"   | 389        | 665          | 5               | 1
  quarter_tones  | "Quarter tones" | 7          | 24           | 7               | 1
  mavila         | "Mavila"        | 185        | 327          | 7               | 2
  orwell         | "Orwell"        | 69         | 305          | 9               | 1
}

pub table story(preset: Preset) -> Str {
  :sunflower     => "Real sunflowers grow at this angle. Its scales have Fibonacci sizes."
  :piano         => "A piano's fifth. Twelve of them close the circle, so the seeds form spokes."
  :pure_fifths   => "Twelve pure fifths just overshoot the circle, and the spokes start to curl."
  :quarter_tones => "A third that's neither major nor minor, in the crack between two keys."
  :mavila        => "A fifth so flat that the piano's large and small steps trade places."
  :orwell        => "A narrow, bluesy minor third. Nine of them make a scale that limps."
}

pub fn Preset.angle(self) -> Angle { Angle(@share, @parts) }
