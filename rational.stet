// Exact fractions for claims to use, and their laws. Nothing here is built.
// fraction.stet says how they differ from the other two kinds.

// It's always in lowest terms, so == compares what two of them are worth.
pub spec type Rational { pub readonly above: Int, pub readonly below: Int }
  claim @below > 0 and reduced(@above, @below) == (@above, @below)

// Returns `above / below`, where `below` is positive.
pub spec fn fraction(above: Int, below: Int) -> Rational {
  opaque

  claim if below > 0 { result.above * below == above * result.below }
  claim if above >= 0 { result.above >= 0 }

  terms = reduced(above, max(below, 1))
  proof equal_when_reduced(terms.0, terms.1, above, max(below, 1))
  Rational { above: terms.0, below: terms.1 }
}

pub spec fn whole(number: Int) -> Rational { fraction(number, 1) }

pub spec fn Rational.plus(self, other: Rational) -> Rational {
  opaque
  fraction(@above * other.below + other.above * @below, @below * other.below)
}

pub spec fn Rational.times(self, other: Rational) -> Rational {
  opaque

  claim if @above >= 0 and other.above >= 0 { result.above >= 0 }

  fraction(@above * other.above, @below * other.below)
}

pub spec fn Rational.negated(self) -> Rational { @times(whole(-1)) }
pub spec fn Rational.minus(self, other: Rational) -> Rational { @plus(other.negated()) }

pub spec fn Rational.size(self) -> Rational {
  if @above < 0 { @negated() } else { self }
}

// Whether it's less than this far from zero, on either side.
pub spec fn Rational.is_within(self, distance: Int) -> Bool {
  -distance * @below < @above < distance * @below
}

// Puts a fraction in lowest terms, by Euclid's algorithm.
spec fn reduced(above: Int, below: Int) -> (Int, Int) {
  decreases max(below, 0)
  claim if below >= 0 { result.0 * below == above * result.1 }
  claim if below > 0 { result.1 > 0 } else { result.1 == 0 }
  claim if above > 0 { result.0 > 0 }

  if below <= 0 { return (1, 0) }
  rest = reduced(below, above.floor_mod(below))
  (above.floor_div(below) * rest.0 + rest.1, rest.0)
}

proof fn scaling_is_reduced(above: Int, below: Int, factor: Int) {
  require below >= 0, factor > 0
  decreases below
  claim reduced(above * factor, below * factor) == reduced(above, below)

  if below > 0 {
    (quotient, rest) = (above.floor_div(below), above.floor_mod(below))
    scaling_keeps_order((above * factor).floor_div(below * factor), quotient, below * factor)
    scaling_is_reduced(below, rest, factor)
  }
}

proof fn equal_when_reduced(a: Int, b: Int, c: Int, d: Int) {
  require b > 0, d > 0, a * d == c * b
  claim reduced(a, b) == reduced(c, d)

  scaling_is_reduced(a, b, d)
  scaling_is_reduced(c, d, b)
}

pub proof fn fractions_are_equal(a: Int, b: Int, c: Int, d: Int) {
  require b > 0, d > 0, a * d == c * b
  claim fraction(a, b) == fraction(c, d)

  equal_when_reduced(a, b, c, d)
}

pub proof fn Rational.is_its_terms(self) { claim self == fraction(@above, @below) }

pub proof fn adding_fractions(a: Int, b: Int, c: Int, d: Int) {
  require b > 0, d > 0
  claim fraction(a, b).plus(fraction(c, d)) == fraction(a * d + c * b, b * d)

  (x, y) = (fraction(a, b), fraction(c, d))
  fractions_are_equal(
    x.above * y.below + y.above * x.below,
    x.below * y.below,
    a * d + c * b,
    b * d,
  )
}

// Any common multiple of the denominators will do.
pub proof fn adding_over_less(a: Int, b: Int, c: Int, d: Int, for_d: Int, for_b: Int) {
  require b > 0, d > 0, for_b > 0, for_d * d == b * for_b
  claim fraction(a, b).plus(fraction(c, d)) == fraction(a * for_b + c * for_d, b * for_b)

  adding_fractions(a, b, c, d)
  fractions_are_equal(a * d + c * b, b * d, a * for_b + c * for_d, b * for_b)
}

pub proof fn multiplying_fractions(a: Int, b: Int, c: Int, d: Int) {
  require b > 0, d > 0
  claim fraction(a, b).times(fraction(c, d)) == fraction(a * c, b * d)

  (x, y) = (fraction(a, b), fraction(c, d))
  fractions_are_equal(x.above * y.above, x.below * y.below, a * c, b * d)
}

pub proof fn negating_a_fraction(above: Int, below: Int) {
  require below > 0
  claim fraction(above, below).negated() == fraction(-above, below)

  multiplying_fractions(above, below, -1, 1)
}

pub proof fn subtracting_fractions(a: Int, b: Int, c: Int, d: Int) {
  require b > 0, d > 0
  claim fraction(a, b).minus(fraction(c, d)) == fraction(a * d - c * b, b * d)

  negating_a_fraction(c, d)
  adding_fractions(a, b, -c, d)
}

pub proof fn whole_numbers(number: Int) {
  claim whole(number).above == number and whole(number).below == 1
}

// A fraction's sign and size can be read from any of its terms.
pub proof fn reading_a_fraction(above: Int, below: Int) {
  require below > 0

  spec x = fraction(above, below)
  claim (x == whole(0)) == (above == 0)
    and (x.above == 0) == (above == 0)
    and (x.above < 0) == (above < 0)
  claim x.size() == fraction(max(above, -above), below)

  negating_a_fraction(above, below)
}

pub proof fn bounding_a_fraction(above: Int, below: Int, distance: Int) {
  require below > 0
  claim fraction(above, below).is_within(distance) == (-distance * below < above < distance * below)

  x = fraction(above, below)
  scaling_keeps_order(x.above, distance * x.below, below)
}

pub proof fn identities(x: Rational) {
  claim x.plus(whole(0)) == x and x.times(whole(1)) == x
  claim x.times(whole(0)) == whole(0) and x.minus(x) == whole(0)

  x.is_its_terms()
  multiplying_fractions(x.above, x.below, 1, 1)
  multiplying_fractions(x.above, x.below, 0, 1)
  negating_a_fraction(x.above, x.below)
  adding_fractions(x.above, x.below, -x.above, x.below)
  reading_a_fraction(0, x.below)
  reading_a_fraction(0, x.below * x.below)
}

pub proof fn signing(x: Rational) {
  claim x.negated().negated() == x and (x == whole(0)) == (x.above == 0)

  x.is_its_terms()
  negating_a_fraction(x.above, x.below)
}

pub proof fn commuting(x: Rational, y: Rational) {
  claim x.plus(y) == y.plus(x) and x.times(y) == y.times(x)
}

pub proof fn regrouping_a_sum(x: Rational, y: Rational, z: Rational) {
  claim x.plus(y).plus(z) == x.plus(y.plus(z))

  x.is_its_terms()
  adding_fractions(x.above * y.below + y.above * x.below, x.below * y.below, z.above, z.below)
  adding_fractions(x.above, x.below, y.above * z.below + z.above * y.below, y.below * z.below)
}

pub proof fn regrouping_a_product(x: Rational, y: Rational, z: Rational) {
  claim x.times(y).times(z) == x.times(y.times(z))

  x.is_its_terms()
  multiplying_fractions(x.above * y.above, x.below * y.below, z.above, z.below)
  multiplying_fractions(x.above, x.below, y.above * z.above, y.below * z.below)
}

pub proof fn distributing(x: Rational, y: Rational, z: Rational) {
  claim x.plus(y).times(z) == x.times(z).plus(y.times(z))

  (a, b, c, d, e, f) = (x.above, x.below, y.above, y.below, z.above, z.below)
  z.is_its_terms()
  multiplying_fractions(a * d + c * b, b * d, e, f)
  adding_fractions(a * e, b * f, c * e, d * f)
  fractions_are_equal(
    (a * d + c * b) * e,
    b * d * f,
    a * e * (d * f) + c * e * (b * f),
    b * f * (d * f),
  )
}

pub proof fn having_no_difference(x: Rational, y: Rational) {
  claim (x.minus(y) == whole(0)) == (x == y)

  identities(x)
  identities(y)
  regrouping_a_sum(x, y.negated(), y)
}

pub proof fn going_by_way_of(x: Rational, y: Rational, z: Rational) {
  claim x.minus(z) == y.minus(z).plus(x.minus(y))

  regrouping_a_sum(x.minus(y), y, z.negated())
  regrouping_a_sum(x, y.negated(), y)
  identities(x)
  identities(y)
}

pub proof fn shifting_a_difference(x: Rational, y: Rational, by: Rational) {
  claim x.plus(by).minus(y.plus(by)) == x.minus(y)

  distributing(y, by, whole(-1))
  regrouping_a_sum(x.plus(by), by.negated(), y.negated())
  regrouping_a_sum(x, by, by.negated())
  identities(x)
  identities(by)
}

pub proof fn scaling_a_difference(x: Rational, y: Rational, by: Rational) {
  claim x.times(by).minus(y.times(by)) == x.minus(y).times(by)

  distributing(x, y.negated(), by)
  regrouping_a_product(y, whole(-1), by)
  regrouping_a_product(y, by, whole(-1))
}
