// How high a seed sounds, and what a pianist would call it.
import ./angle { Angle }
import ./head { Head }

// The home seed is middle C.
const home_hertz = 261.6256

const cents_per_octave = 1200

pub const piano_names: List<Text> = [
  "C", "C♯", "D", "E♭", "E", "F", "F♯", "G", "A♭", "A", "B♭", "B",
]

// A note names a seed and not a pitch, so one that's held follows its seed as the angle turns.
// Octave 0 is the head's own.
pub data Note { seed: Int, octave: Int = 0 }

pub fn Note.hertz(self, head: Head) -> F64 {
  home_hertz * (F64(@octave) + head.turns_to(@seed)).exp2()
}

// Gives a pitch or a gap, which is in the angle's parts, in hundredths of a piano's semitone.
pub fn cents(parts: Int, angle: Angle) -> F64 { F64(parts * cents_per_octave) / F64(angle.parts) }

pub data PianoKey { name: Text, cents_off: Int }

pub fn Note.nearest_piano_key(self, head: Head) -> PianoKey {
  claim -50 < result.cents_off <= 50

  // The name and the cents add up to the note's pitch, to within half a cent.
  claim any step in 0..=12 {
    named = (100 * step + result.cents_off) * head.angle.parts
    result.name == piano_names[step % 12]
      and 2 * (named - 1200 * head.pitch(@seed)).abs() <= head.angle.parts
  }

  parts = head.angle.parts
  whole_cents = (2 * head.pitch(@seed) * cents_per_octave + parts) / (2 * parts)
  semitones = (whole_cents + 49) / 100
  PianoKey { name: piano_names[semitones % 12], cents_off: whole_cents - 100 * semitones }
}

pub fn PianoKey.label(self) -> Text {
  if @cents_off == 0 { return @name }
  sign = if @cents_off > 0 { "+" } else { "−" }
  "{@name} {sign}{@cents_off.abs()}¢"
}
