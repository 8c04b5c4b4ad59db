// A scale has a mode for each of its notes. In mode K, seed K is home.
import ./head { SeedCount, is_rotated, max_seeds }
import ./layout { Layout, Place }
import ./note { Note }
import ./scale { Scale }

// Modes are numbered from 1, as seeds are for the player.
pub type Mode = SeedCount

pub fn home_of(mode: Mode) -> Int { mode - 1 }

// The mode to play: the picked one, or a stand-in if the scale has too few notes for that.
pub fn mode_in_use(picked: Mode, scale_size: SeedCount?) -> Mode {
  claim if scale_size is some(size) {
    result == if picked <= size { picked } else { size }
  } else {
    result == 1
  }

  min(picked, scale_size else 1)
}

pub fn in_mode(scale: Scale, mode: Mode) -> Scale {
  require mode <= scale.size()

  // Seed K is the first note, and is middle C.
  claim result.head.keys[0].first_seed == mode - 1 and result.head.pitch(mode - 1) == 0

  // The gaps keep their order, starting from there.
  claim any start, key in scale.head.keys {
    key.first_seed == mode - 1 and is_rotated(result.head.gaps(), scale.head.gaps(), start)
  }

  // It's still the same scale.
  claim result.head.angle == scale.head.angle and result.size() == scale.size()
  claim result.small == scale.small and result.large == scale.large
  claim every seed in 0..max_seeds { result.has_pitch_of(seed) == scale.has_pitch_of(seed) }

  Scale.of(scale.head.turned_to(home_of(mode))) else panic("turning a head keeps its gaps")
}

// The mode that's so many on from this one. They wrap round.
pub fn stepped(mode: Mode, steps: Int, scale_size: SeedCount) -> Mode {
  claim result <= scale_size and (mode + steps - result) % scale_size == 0

  (mode - 1 + steps).floor_mod(scale_size) + 1
}

// The note that has the same place and octave in another mode, or none if it isn't in the scale.
pub fn carried(note: Note, from: Scale, to: Scale) -> Note? {
  require from.size() == to.size()
  claim (result is none) == every key in from.head.keys { key.pitch != from.head.pitch(note.seed) }
  claim if result is some(moved) {
    moved.octave == note.octave and every place, key in from.head.keys {
      (key.pitch == from.head.pitch(note.seed))
        == (to.head.keys[place].pitch == to.head.pitch(moved.seed))
    }
  }

  pitch = from.head.pitch(note.seed)
  place = try from.head.keys.find_where(key => key.pitch == pitch)
  Note { seed: to.head.keys[place].first_seed, octave: note.octave }
}

// A typing key that's held through a change of mode sounds just what it would if pressed again.
pub proof fn held_key_matches_its_label(before: Layout, after: Layout, place: Place) {
  require before.scale.size() == after.scale.size() and before.shift == after.shift
  require before.can_shift_by(0)
  claim if before.note_at(place) is some(held) {
    carried(held, before.scale, after.scale) == after.note_at(place)
  }
}

// Only a scale of five large steps and two small has names for its modes.
pub fn name_of(scale: Scale) -> Literal? {
  steps = scale.head.gaps().map(gap => if scale.step_of(gap) == :large { "L" } else { "s" })
  name_of_steps(steps.join(""))
}

table name_of_steps(steps: Str) -> Literal? {
  "LLLsLLs" => "Lydian"
  "LLsLLLs" => "Major"
  "LLsLLsL" => "Mixolydian"
  "LsLLLsL" => "Dorian"
  "LsLLsLL" => "Minor"
  "sLLLsLL" => "Phrygian"
  "sLLsLLL" => "Locrian"
  else      => none
}
