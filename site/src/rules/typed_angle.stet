// Reads an angle that's been typed, or that's in the page's address.
import decimal { Unbounded }
import ./angle { Angle, Parts, ticks_per_degree }
import ./factors { canceling_leaves_lowest_terms, no_smaller_bottom }
import ./find_angle

pub table Refusal | advice: Str {
  unreadable      | "Type a fraction (7/12), a share of a turn (0.25) or degrees (137.5°)."
  parts           | "The bottom of the fraction has to be from 1 to 360,000."
  beyond_a_turn   | "The angle has to be from nothing up to one full turn."
}

// Reads a fraction such as "7/12", a share of a turn such as "0.25", or degrees such as "137.5".
pub fn parse(text: Str) -> Angle {
  (top, rest) = text.cut('/')
  bottom = rest else return parse_number(text.trim())
  share = top.trim().to_int() else fail Refusal.unreadable
  number = bottom.trim().to_int() else fail Refusal.unreadable
  parts = Parts.of(number) else fail Refusal.parts
  if share < 0 or share > parts { fail Refusal.beyond_a_turn }
  Angle(share, parts)
}

fn parse_number(text: Str) -> Angle {
  value = (text.strip_suffix("°") else text).trim().to_float() else fail Refusal.unreadable
  share = read_share(text) else return from_degrees(value)
  if share.to<Share>() is some(digits) and exact_angle(digits.units) is some(angle) { return angle }
  from_degrees(360.0 * value)
}

// A share of a turn is a bare number from 0 up to, but not including, 1.
fn read_share(text: Str) -> Unbounded? {
  number = try Unbounded.read(text)
  if number.is_negative or number.compare(Unbounded.of_int(1)) >= 0 { none } else { number }
}

// Of the decimals that fit in Parts, 1/262,144 has the most places.
type Share = Decimal(18)
const units_per_turn = 1_000_000_000_000_000_000

fn exact_angle(units: Int) -> Angle? {
  require 0 <= units < units_per_turn
  claim if result is some(angle) { angle.share * units_per_turn == units * angle.parts }

  common = units.gcd(units_per_turn)
  Angle(units / common, try Parts.of(units_per_turn / common))
}

// A share has an exact angle if it equals any fraction that fits.
pub proof fn fitting_share_is_exact(units: Int, share: Int, parts: Parts) {
  require 0 <= share < parts and share * units_per_turn == units * parts
  claim exact_angle(units) is not none

  common = units.gcd(units_per_turn)
  canceling_leaves_lowest_terms(units, units_per_turn, common)
  no_smaller_bottom(units, units_per_turn, common, share, parts)
}

fn from_degrees(degrees: F64) -> Angle {
  if not (0.0 <= degrees <= 360.0) { fail Refusal.beyond_a_turn }
  find_angle.from_ticks((degrees * F64(ticks_per_degree)).round().to_int_clamped())
}
