// Facts about fractions in their lowest terms. Only proofs use this file.

pub spec fn is_in_lowest_terms(top: Int, bottom: Int) -> Bool {
  every factor in 2..=bottom { top % factor != 0 or bottom % factor != 0 }
}

// A factor that was left over would make a common divisor greater than the greatest.
pub proof fn canceling_leaves_lowest_terms(top: Int, bottom: Int, common: Int) {
  require top >= 0 and bottom > 0 and common > 0
  require top % common == 0 and bottom % common == 0
  require every greater in common + 1..=bottom { top % greater != 0 or bottom % greater != 0 }
  claim is_in_lowest_terms(top / common, bottom / common)

  prove every factor in 2..=bottom / common {
    top / common % factor != 0 or bottom / common % factor != 0
  } by {
    // `common * factor` would divide the top,
    factors_multiply(top, common, factor)

    // and the bottom too.
    factors_multiply(bottom, common, factor)
  }
}

proof fn factors_multiply(number: Int, first: Int, second: Int) {
  require number >= 0 and first > 0 and second > 0 and number % first == 0
  claim if number / first % second == 0 { number % (first * second) == 0 }
}

// It takes at least `bottom` of a fraction in its lowest terms to make a whole number.
pub proof fn fewer_make_no_whole(top: Int, bottom: Int, count: Int) {
  require top >= 0 and is_in_lowest_terms(top, bottom) and 0 < count < bottom
  claim count * top % bottom != 0
  decreases count

  // Suppose that they did. As in Euclid's algorithm, so would what's left when `bottom` is divided
  // by `count`. And if nothing is left, the quotient is a common factor.
  if count * top % bottom == 0 {
    (wholes, quotient, left) = (count * top / bottom, bottom / count, bottom % count)
    if left > 0 {
      division_is_unique(left * top, bottom, top - quotient * wholes, 0)
      fewer_make_no_whole(top, bottom, left)
    } else {
      division_is_unique(bottom, quotient, count, 0)
      division_is_unique(top, quotient, wholes, 0)
    }
  }
}

// No equal fraction has a smaller bottom than the one in lowest terms.
pub proof fn no_smaller_bottom(top: Int, bottom: Int, common: Int, share: Int, parts: Int) {
  require top >= 0 and bottom > 0 and common > 0 and parts > 0
  require top % common == 0 and bottom % common == 0
  require is_in_lowest_terms(top / common, bottom / common) and share * bottom == top * parts
  claim bottom / common <= parts

  if parts < bottom / common {
    division_is_unique(parts * (top / common), bottom / common, share, 0)
    fewer_make_no_whole(top / common, bottom / common, parts)
  }
}
