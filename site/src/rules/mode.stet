// A scale has a mode for each of its notes. In mode K, seed K is home.
import ./head { SeedCount }

// Modes are numbered from 1, as seeds are for the player.
pub type Mode = SeedCount

pub fn home_of(mode: Mode) -> Int { mode - 1 }

// Chooses the mode to play: the wanted one, or a stand-in if the scale has too few notes for that.
pub fn mode_in_use(wanted: Mode, scale_size: SeedCount?) -> Mode { min(wanted, scale_size else 1) }
