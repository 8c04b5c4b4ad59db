// Facts about fractions in their lowest terms. Only proofs use this file.

pub spec fn is_in_lowest_terms(top: Int, bottom: Int) -> Bool {
  every factor in 2..=bottom { top % factor != 0 or bottom % factor != 0 }
}

// A factor that was left over would make a common divisor greater than the greatest.
pub proof fn canceling_leaves_lowest_terms(top: Int, bottom: Int, common: Int) {
  require top >= 0 and bottom > 0 and common > 0
  require top % common == 0 and bottom % common == 0
  require every greater in common + 1..=bottom { top % greater != 0 or bottom % greater != 0 }
  claim is_in_lowest_terms(top / common, bottom / common)

  prove every factor in 2..=bottom / common {
    top / common % factor != 0 or bottom / common % factor != 0
  } by {
    factors_multiply(top, common, factor)
    factors_multiply(bottom, common, factor)
    prove common < common * factor <= bottom
  }
}

proof fn factors_multiply(number: Int, first: Int, second: Int) {
  require number >= 0 and first > 0 and second > 0 and number % first == 0
  claim if number / first % second == 0 { number % (first * second) == 0 }

  if number / first % second == 0 {
    division_is_unique(number, first * second, number / first / second, 0)
  }
}
