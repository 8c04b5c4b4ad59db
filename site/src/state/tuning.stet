// What the player has set, and the head and scales that follow from it.
import ../rules/angle { Angle }
import ../rules/disc { Disc }
import ../rules/head { Head, SeedCount, max_seeds }
import ../rules/preset { Preset }
import ../rules/scale as scales { Scale }
import ../rules/spirals

pub var angle = Angle(377, 987)
pub var seed_count: SeedCount = 233

// Scales come and go as the angle turns, so the one in use is whichever is nearest to this size.
var wanted_size: SeedCount = 13

pub live head = Head(@angle, @seed_count)
pub live disc = Disc(@head)
pub live families = spirals.families(@head)

pub live two_step_counts = scales.two_step_counts(@angle, max_seeds)

pub live scale_size: SeedCount? = @two_step_counts
  .filter(count => count <= @seed_count)
  .min_by(count => (count - @wanted_size).abs())

// The scale is made of the head's innermost seeds.
pub live scale: Scale? = if @scale_size is some(size) { Scale.of(Head(@angle, size)) } else { none }

// The pitches repeat once every part of the turn has a seed.
pub fn is_in_scale(seed: Int) -> Bool { seed % @angle.parts < (@scale?.size() else 0) }

pub fn set_angle(to: Angle) { @angle = to }

pub fn turn_by(ticks: Int) {
  // A typed fraction may lie between two ticks, and only a real turn should round it.
  if ticks != 0 { set_angle(Angle.from_ticks(@angle.ticks() + ticks)) }
}

pub fn set_seed_count(to: SeedCount) { @seed_count = to }

pub fn choose_preset(chosen: Preset) {
  set_angle(chosen.angle())
  choose_scale(chosen.size)
}

pub fn choose_scale(size: SeedCount) {
  @wanted_size = size
  @seed_count = max(@seed_count, size)
}
