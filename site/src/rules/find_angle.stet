// Two searches for the fraction that stands for an amount of turning: the simplest that a tick
// allows, and the nearest that fits.
import ./angle { Angle, ticks_per_turn }

// Returns the simplest fraction that's less than half a tick away. That lets the dial land on a
// fraction such as 1/7, which isn't a whole number of ticks.
pub fn from_ticks(ticks: Int) -> Angle {
  // The extra turn keeps both bounds above zero.
  half_ticks = 2 * (ticks.floor_mod(ticks_per_turn) + ticks_per_turn)
  low = Fraction { top: half_ticks - 1, bottom: 2 * ticks_per_turn }
  high = Fraction { top: half_ticks + 1, bottom: 2 * ticks_per_turn }
  simplest = simplest_between(low, high)
  Angle(simplest.top, simplest.bottom)
}

pub data Fraction { top: Int, bottom: Int }

// Follows the two continued fractions until they part. A bottom of 0 stands for infinity.
fn simplest_between(low: Fraction, high: Fraction) -> Fraction {
  whole = low.top / low.bottom
  if (whole + 1) * high.bottom < high.top { return Fraction { top: whole + 1, bottom: 1 } }
  rest = simplest_between(high.inverse_after(whole), low.inverse_after(whole))
  Fraction { top: whole * rest.top + rest.bottom, bottom: rest.top }
}

// Takes `whole` away, and turns what's left upside down.
fn Fraction.inverse_after(self, whole: Int) -> Fraction {
  Fraction { top: @bottom, bottom: @top - whole * @bottom }
}

pub spec fn fraction_of(angle: Angle) -> Fraction {
  Fraction { top: angle.share, bottom: angle.parts }
}

// The angle that's nearest to `top / bottom` of a turn, or none if that's the whole turn. Of two
// that are equally near, it's the one with more parts.
pub fn nearest(top: Int, bottom: Int) -> Angle? {
  require 0 <= top < bottom
  spec target = Fraction { top, bottom }
  spec found = if result is some(angle) {
    fraction_of(angle)
  } else {
    Fraction { top: 1, bottom: 1 }
  }

  claim every other: Angle { is_as_near(found, fraction_of(other), target) }

  // The simplest fraction between these two is always their tops' sum over their bottoms' sum.
  var low = Fraction { top: 0, bottom: 1 }, high = Fraction { top: 1, bottom: 1 }
  while low.bottom + high.bottom <= ticks_per_turn {
    invariant are_neighbors(low, high) and max(low.bottom, high.bottom) <= ticks_per_turn
    invariant is_at_most(low, target) and not is_at_most(high, target)

    middle = Fraction { top: low.top + high.top, bottom: low.bottom + high.bottom }
    if middle.top * bottom <= top * middle.bottom { low = middle } else { high = middle }
  }

  below = (top * low.bottom - low.top * bottom) * high.bottom
  above = (high.top * bottom - top * high.bottom) * low.bottom
  best = if below < above or (below == above and low.bottom > high.bottom) { low } else { high }
  prove every other: Angle { is_as_near(best, fraction_of(other), target) } by {
    none_between(low, high, fraction_of(other))
    passed = if is_at_most(fraction_of(other), low) { low } else { high }
    further_out(passed, fraction_of(other), target)
    nearness_chains(best, passed, fraction_of(other), target)
  }

  if best.top == best.bottom { return none }
  angle = Angle(best.top, best.bottom)
  prove every other: Angle { is_as_near(fraction_of(angle), fraction_of(other), target) } by {
    further_out(fraction_of(angle), best, target)
    nearness_chains(fraction_of(angle), best, fraction_of(other), target)
  }

  angle
}

// Whether `a` is at least as near to the target as `b` is.
pub spec fn is_as_near(a: Fraction, b: Fraction, target: Fraction) -> Bool {
  (a.top * target.bottom - target.top * a.bottom).abs() * b.bottom
    <= (b.top * target.bottom - target.top * b.bottom).abs() * a.bottom
}

spec fn is_at_most(a: Fraction, b: Fraction) -> Bool { a.top * b.bottom <= b.top * a.bottom }

// They're within one turn, and as close together as their bottoms allow.
spec fn are_neighbors(low: Fraction, high: Fraction) -> Bool {
  0 <= low.top < low.bottom
    and 0 < high.top <= high.bottom
    and high.top * low.bottom - low.top * high.bottom == 1
}

proof fn none_between(low: Fraction, high: Fraction, other: Fraction) {
  require are_neighbors(low, high) and 0 < other.bottom < low.bottom + high.bottom
  claim is_at_most(other, low) or is_at_most(high, other)

  // For a fraction between them, both parentheses would be at least 1, and its bottom too large.
  prove other.bottom
    == low.bottom * (high.top * other.bottom - other.top * high.bottom)
      + high.bottom * (other.top * low.bottom - low.top * other.bottom)
}

proof fn further_out(near: Fraction, far: Fraction, target: Fraction) {
  require near.bottom > 0 and far.bottom > 0 and target.bottom > 0
  require (is_at_most(far, near) and is_at_most(near, target))
    or (is_at_most(target, near) and is_at_most(near, far))
  claim is_as_near(near, far, target)
}

proof fn nearness_chains(a: Fraction, b: Fraction, c: Fraction, target: Fraction) {
  require a.bottom > 0 and b.bottom > 0 and c.bottom > 0
  require is_as_near(a, b, target) and is_as_near(b, c, target)
  claim is_as_near(a, c, target)
}
