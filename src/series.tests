test "each series is accurate over its whole range" {
  for step in -1000..=1000 {
    share = F64(step) / 1000.0
    expect (exp(max_exponent * share) / (max_exponent * share).exp()).is_near(1.0, max_error)
    expect log1p(max_excess * share).is_near((max_excess * share).log1p(), max_log_error)
    expect sin_turns(3.3 * share).is_near((tau * 3.3 * share).sin(), max_error)

    angle = 0.499 * tau * share
    expect (tau * angle_turns(angle.cos(), angle.sin())).is_near(angle, max_error)
  }
}

test "the sine is accurate at the end of the longest sheet, and where its half turns meet" {
  for whole in [-2000.0, 0.0, 1.0, 2000.0] {
    for quarter in -4..=4 {
      for nudge in [-1e-12, 0.0, 1e-12, 0.1] {
        turns = whole + F64(quarter) / 4.0 + nudge
        expect sin_turns(turns).is_near((tau * (turns - whole)).sin(), max_error)
      }
    }
  }
}

test "the angle is accurate where its eighths meet" {
  for eighth in -4..=4 {
    for nudge in [-1e-9, -1e-15, 0.0, 1e-15, 1e-9] {
      angle = tau * F64(eighth) / 8.0 + nudge
      (cos, sin) = (angle.cos(), angle.sin())
      expect (tau * angle_turns(cos, sin)).is_near(sin.atan2(cos), max_error)
    }
  }
}

fn factorial(n: Int) -> F64 {
  if n == 0 { 1.0 } else { F64(n) * factorial(n - 1) }
}

// The textbook coefficients of term k, from 0.
fn exp_term(k: Int) -> F64 { 1.0 / (8.0.pow(F64(k)) * factorial(k)) }
fn log_term(k: Int) -> F64 { F64(1 - k % 2 * 2) / F64(k + 1) }

fn sine_term(k: Int) -> F64 {
  F64(1 - k % 2 * 2) * tau.pow(F64(2 * k + 1)) / factorial(2 * k + 1)
}

fn arcsine_term(k: Int) -> F64 {
  factorial(2 * k) / (4.0.pow(F64(k)) * factorial(k) * factorial(k) * F64(2 * k + 1) * tau)
}

fn has_terms(coefficients: [F64], term: fn(Int) -> F64) -> Bool {
  List
    .filled_by(coefficients.size, k => coefficients[coefficients.size - 1 - k] / term(k))
    .all(ratio => ratio.is_near(1.0, 2e-15))
}

test "each series is the start of Taylor's" {
  expect has_terms(eighth_exp_terms, exp_term)
  expect has_terms(log_terms, log_term)
  expect has_terms(sine_terms, sine_term)
  expect has_terms(arcsine_terms, arcsine_term)
}

// These bounds hold between the samples too. They leave a third of each limit for rounding.
test "the terms that are left out are too small to matter anywhere in a range" {
  // These two are Lagrange's remainder. The eighth power multiplies a relative error by 8.
  (exps, sines) = (eighth_exp_terms.size, sine_terms.size)
  exp_rest = 8.0 * exp_term(exps) * max_exponent.pow(F64(exps)) * (max_exponent / 8.0).exp()
  sine_rest = sine_term(sines).abs() * 0.25.pow(F64(2 * sines + 1))

  // These coefficients shrink, so the rest is less than a geometric series.
  (logs, arcsines, off) = (log_terms.size, arcsine_terms.size, sixteenth_sin)
  log_rest = log_term(logs).abs() * max_excess.pow(F64(logs + 1)) / (1.0 - max_excess)
  arcsine_rest = tau * arcsine_term(arcsines) * off.pow(F64(2 * arcsines + 1)) / (1.0 - off * off)

  for rest in [exp_rest, sine_rest, arcsine_rest] { expect rest < max_error * 2.0 / 3.0 }
  expect log_rest < max_log_error * 2.0 / 3.0
}
