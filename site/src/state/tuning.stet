// What the player has set, and the head and scales that follow from it.
//
// A scale or a mode is "picked" if the player asked for it, and "in use" if it's the one that's
// drawn and played. `scale`, `scale_size` and `mode` are the ones in use.
import ../rules/angle { Angle }
import ../rules/disc { Disc }
import ../rules/find_angle
import ../rules/head { Head, SeedCount, max_seeds }
import ../rules/mode as modes { Mode }
import ../rules/preset { Preset }
import ../rules/scale as scales { Scale, Step }
import ../rules/spirals
import ../rules/step_size { Cents }
import ./address { Setting }

// A hundredth of a degree is enough to see at the rim of a large head.
const nudge_ticks = 10

pub var angle = address.setting().angle
pub var seed_count: SeedCount = address.setting().seed_count

// Scales come and go as the angle turns, so the one in use is whichever is nearest to this size.
var picked_size: SeedCount = address.setting().picked_size

// This too is kept while a smaller scale has no such mode.
var picked_mode: Mode = address.setting().picked_mode

pub live setting = Setting {
  angle: @angle,
  seed_count: @seed_count,
  picked_size: @picked_size,
  picked_mode: @picked_mode,
}

pub live head = Head(@angle, @seed_count).turned_to(@home)
pub live disc = Disc(@head)
pub live families = spirals.families(@head)

pub live two_step_counts = scales.two_step_counts(@angle, max_seeds)

pub live scale_size: SeedCount? = scales.nearest_count(@two_step_counts, @seed_count, @picked_size)

pub live mode = modes.mode_in_use(@picked_mode, @scale_size)
pub live home = modes.home_of(@mode)

// The scale is made of the head's innermost seeds.
pub live scale: Scale? = if @scale_size is some(size) {
  Scale.of(Head(@angle, size)).map(first => modes.in_mode(first, @mode))
} else {
  none
}

pub fn is_in_scale(seed: Int) -> Bool { @scale?.has_pitch_of(seed) else false }

pub fn set_angle(to: Angle) { @angle = to }

pub fn turn_by(ticks: Int) {
  // A typed fraction may lie between two ticks, and only a real turn should round it.
  if ticks != 0 { set_angle(find_angle.from_ticks(@angle.ticks() + ticks)) }
}

pub fn narrow() { turn_by(-nudge_ticks) }

pub fn widen() { turn_by(nudge_ticks) }

pub fn set_seed_count(to: SeedCount) { @seed_count = to }

pub fn pick_preset(preset: Preset) {
  set_angle(preset.angle())
  pick_scale(preset.size)
  pick_mode(preset.mode)
}

pub fn pick_scale(size: SeedCount) {
  @picked_size = size
  @seed_count = max(@seed_count, size)
}

// The scale becomes the picked one, since the count that it stood in for may be offered at the new
// angle.
pub fn set_step(step: Step, size: Cents) {
  claim @seed_count == old @seed_count and @picked_mode == old @picked_mode
  claim if fails { @angle == old @angle and @picked_size == old @picked_size }

  resized = step_size.resized(@scale else return, step, size)
  set_angle(resized.head.angle)
  @picked_size = resized.head.seed_count
}

// This alone would let go of the held notes. `playing.change_mode` brings them along.
pub fn pick_mode(to: Mode) {
  claim @angle == old @angle and @seed_count == old @seed_count and @picked_size == old @picked_size

  @picked_mode = to
}
