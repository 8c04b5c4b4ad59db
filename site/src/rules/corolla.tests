import ./angle { Angle }
import ./head { Head }

fn pentatonic_pitch_at(turns: F64, radius: F64) -> Int? {
  scale = try Scale.of(Head(Angle(7, 12), 5))
  petal_at(scale, Point.polar(turns, radius))?.pitch
}

expect pentatonic_pitch_at(0.75, 360.0) == 9
expect pentatonic_pitch_at(each(0.98, 0.02), 360.0) == 0
expect pentatonic_pitch_at(0.5, 360.0) is none
expect pentatonic_pitch_at(0.75, each(290.0, 440.0)) is none
