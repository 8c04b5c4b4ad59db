// A scale has a mode for each of its notes. In mode K, seed K is home.
import ./head { SeedCount }
import ./note { Note }
import ./scale { Scale }

// Modes are numbered from 1, as seeds are for the player.
pub type Mode = SeedCount

pub fn home_of(mode: Mode) -> Int { mode - 1 }

// Chooses the mode to play: the wanted one, or a stand-in if the scale has too few notes for that.
pub fn mode_in_use(wanted: Mode, scale_size: SeedCount?) -> Mode { min(wanted, scale_size else 1) }

pub fn in_mode(scale: Scale, mode: Mode) -> Scale {
  require mode <= scale.size()

  Scale.of(scale.head.turned_to(home_of(mode))) else panic("turning a head keeps its gaps")
}

// The mode that's so many on from this one. They wrap round.
pub fn stepped(mode: Mode, steps: Int, scale_size: SeedCount) -> Mode {
  (mode - 1 + steps).floor_mod(scale_size) + 1
}

// The note that has the same place and octave in another mode, or none if it isn't in the scale.
pub fn carried(note: Note, from: Scale, to: Scale) -> Note? {
  require from.size() == to.size()

  pitch = from.head.pitch(note.seed)
  place = try from.head.keys.find_where(key => key.pitch == pitch)
  Note { seed: to.head.keys[place].first_seed, octave: note.octave }
}

// Only a scale of five large steps and two small has names for its modes.
pub fn name_of(scale: Scale) -> Literal? {
  steps = scale.head.gaps().map(gap => if scale.step_of(gap) == :large { "L" } else { "s" })
  name_of_steps(steps.join(""))
}

table name_of_steps(steps: Str) -> Literal? {
  "LLLsLLs" => "Lydian"
  "LLsLLLs" => "Major"
  "LLsLLsL" => "Mixolydian"
  "LsLLLsL" => "Dorian"
  "LsLLsLL" => "Minor"
  "sLLLsLL" => "Phrygian"
  "sLLsLLL" => "Locrian"
  else      => none
}
