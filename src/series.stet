// Short power series, for the simulation's quick estimates. They only hold near zero, and they're
// accurate to about 1e-13 there, which isn't to the last bit. So an estimate is only ever used
// where it's certain to round to the same whole number as the exact value would.
import math { tau }

// An estimate of a reading, a density or a count of steps is off by less than a hundredth of this.
pub const max_doubt = 1e-4

// Whether an estimate is far enough from halfway between two whole numbers to be rounded.
pub inline fn is_clear(estimate: F64) -> Bool {
  (estimate - estimate.round_half_even()).abs() < 0.5 - max_doubt
}

// A clear estimate rounds to the one whole number that's nearest to the exact value.
pub proof fn the_margin_is_enough(estimate: F64, exact: F64) {
  require estimate.abs() <= 3e9, exact.abs() <= 3e9, (estimate - exact).abs() <= max_doubt / 2.0
  require is_clear(estimate)
  claim (estimate.round_half_even() - exact).abs() < 0.5
}

// The most that `log1p` is off by, and that the others are. That of `exp` is a share of its result.
pub const max_log_error = 1e-14
pub const max_error = 1e-13

// The coefficients go from the highest power down.
inline fn polynomial<n>(coefficients: [F64; n], x: F64) -> F64 {
  var total = coefficients[0]
  for k in 1..n { total = total.mul_add(x, coefficients[k]) }
  total
}

// `ratio` gets a term's number from 1 on, and gives its coefficient over that of the one before.
fn terms<n>(first: F64, ratio: fn(F64) -> F64) -> [F64; n] {
  var coefficients = [first; n]
  for k in 1..n {
    coefficients[n - 1 - k] = coefficients[n - k] * ratio(F64(k))
  }

  coefficients
}

pub const max_exponent = 2.0
const eighth_exp_terms: [F64; 11] = terms<11>(1.0, k => 1.0 / (8.0 * k))

// e to the x, for x within `max_exponent` of 0.
pub inline fn exp(x: F64) -> F64 {
  root = polynomial(eighth_exp_terms, x)
  (root * root) * (root * root) * ((root * root) * (root * root))
}

pub const max_excess = 1.0 / 32.0
const log_terms: [F64; 8] = terms<8>(1.0, k => -k / (k + 1.0))

// The logarithm of 1 + x, for x within `max_excess` of 0.
pub inline fn log1p(x: F64) -> F64 { x * polynomial(log_terms, x) }

const sine_terms: [F64; 9] = terms<9>(tau, k => -tau * tau / (2.0 * k * (2.0 * k + 1.0)))

// The sine of any number of turns.
pub inline fn sin_turns(turns: F64) -> F64 {
  // Each half turn is the one before with its sign changed.
  halves = (2.0 * turns).round_half_even()
  rest = halves.mul_add(-0.5, turns)
  sine = rest * polynomial(sine_terms, rest * rest)
  if (halves * 0.5).floor() == halves * 0.5 { sine } else { -sine }
}

const arcsine_terms: [F64; 15] =
  terms<15>(1.0 / tau, k => (2.0 * k - 1.0) * (2.0 * k - 1.0) / (2.0 * k * (2.0 * k + 1.0)))

// The angle in turns, from -1/2 to 1/2, that has this cosine and sine.
pub inline fn angle_turns(cos: F64, sin: F64) -> F64 {
  // This reflects it into the first eighth of a turn, and measures from the middle of that.
  is_steep = sin.abs() > cos.abs()
  (wide, narrow) = if is_steep { (sin.abs(), cos.abs()) } else { (cos.abs(), sin.abs()) }
  off = narrow.mul_add(sixteenth_cos, -sixteenth_sin * wide)
  eighth = off.mul_add(polynomial(arcsine_terms, off * off), 1.0 / 16.0)
  quarter = if is_steep { 0.25 - eighth } else { eighth }
  half = if cos < 0.0 { 0.5 - quarter } else { quarter }
  if sin < 0.0 { -half } else { half }
}

const sixteenth_cos = (tau / 16.0).cos()
const sixteenth_sin = (tau / 16.0).sin()
