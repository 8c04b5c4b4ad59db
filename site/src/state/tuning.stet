// What the player has set, and the head and scales that follow from it.
import ../rules/angle { Angle }
import ../rules/disc { Disc }
import ../rules/head { Head, SeedCount }

pub var angle = Angle(377, 987)
pub var seed_count: SeedCount = 233

pub live head = Head(@angle, @seed_count)
pub live disc = Disc(@head)

pub fn set_angle(to: Angle) { @angle = to }

pub fn turn_by(ticks: Int) { set_angle(Angle.from_ticks(@angle.ticks() + ticks)) }

pub fn set_seed_count(to: SeedCount) { @seed_count = to }
