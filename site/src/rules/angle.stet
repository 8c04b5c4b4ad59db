// The angle between one seed and the next. It's a fraction of whole numbers, so that two seeds
// either have exactly the same pitch or they don't, and no rounding ever decides which.
import ./factors { canceling_leaves_lowest_terms, fewer_make_no_whole, is_in_lowest_terms }

// The sliders and the dial move in ticks, which are thousandths of a degree.
pub const ticks_per_degree = 1000
pub const ticks_per_turn = 360 * ticks_per_degree

// The finest fraction is one tick.
pub type Parts = Int where 1 <= it <= ticks_per_turn

// A turn is cut into `parts` equal parts, and the angle is `share` of them.
pub type Angle { pub readonly share: Int, pub readonly parts: Parts } where 0 <= share < parts
  claim is_in_lowest_terms(@share, @parts)

// Drops any whole turns, and puts what's left in its lowest terms.
pub fn Angle.new(share: Int, parts: Parts) -> Angle {
  claim result.share * parts == share.floor_mod(parts) * result.parts

  within_turn = share.floor_mod(parts)
  common = within_turn.gcd(parts)
  proof canceling_leaves_lowest_terms(within_turn, parts, common)
  Angle { share: within_turn / common, parts: parts / common }
}

// How far round a seed is from the first, in parts of a turn. Seeds are numbered from 0, at the
// center. For its pitch, which counts from home, see `Head.pitch`.
pub fn Angle.parts_from_first(self, seed: Int) -> Int {
  claim 0 <= result < @parts
  claim (seed * @share - result) % @parts == 0

  (seed * @share).floor_mod(@parts)
}

// The first seeds all have different pitches, until every part of the turn has one.
pub proof fn early_pitches_differ(angle: Angle, earlier: Int, later: Int) {
  require 0 <= earlier < later < angle.parts
  claim angle.parts_from_first(earlier) != angle.parts_from_first(later)

  fewer_make_no_whole(angle.share, angle.parts, later - earlier)
}

// From then on, they repeat.
pub proof fn pitches_repeat(angle: Angle, seed: Int) {
  require 0 <= seed <= ticks_per_turn
  claim angle.parts_from_first(seed) == angle.parts_from_first(seed % angle.parts)

  early = seed % angle.parts
  turns = seed / angle.parts * angle.share + early * angle.share / angle.parts
  division_is_unique(seed * angle.share, angle.parts, turns, angle.parts_from_first(early))
}

// How far round a seed is from the first, as a share of a turn.
pub fn Angle.turns_from_first(self, seed: Int) -> F64 { F64(@parts_from_first(seed)) / F64(@parts) }

// Rounds to the nearest tick.
pub fn Angle.ticks(self) -> Int { (2 * @share * ticks_per_turn + @parts) / (2 * @parts) }

pub fn Angle.fraction_text(self) -> Text { "{@share}/{@parts}" }

pub fn Angle.degrees_text(self) -> Text {
  "{@ticks() / ticks_per_degree}.{(@ticks() % ticks_per_degree).zero_pad(3)}°"
}
