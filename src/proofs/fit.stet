// Why the fit can't overflow. A survey's day is x, and its position in millimeters is y.
part of forecast

spec fn sum_x(surveys: [Survey]) -> Int { surveys.sum(s => s.day) }
spec fn sum_y(surveys: [Survey]) -> Int { surveys.sum(s => s.position.units) }
spec fn sum_xx(surveys: [Survey]) -> Int { surveys.sum(s => s.day * s.day) }
spec fn sum_xy(surveys: [Survey]) -> Int { surveys.sum(s => s.day * s.position.units) }
spec fn sum_yy(surveys: [Survey]) -> Int { surveys.sum(s => s.position.units * s.position.units) }

spec fn spread_xx(surveys: [Survey]) -> Int {
  surveys.size * sum_xx(surveys) - sum_x(surveys) * sum_x(surveys)
}

spec fn spread_xy(surveys: [Survey]) -> Int {
  surveys.size * sum_xy(surveys) - sum_x(surveys) * sum_y(surveys)
}

spec fn spread_yy(surveys: [Survey]) -> Int {
  surveys.size * sum_yy(surveys) - sum_y(surveys) * sum_y(surveys)
}

spec fn run_of(surveys: [Survey]) -> Int {
  if surveys.size == 1 { 1 } else { spread_xx(surveys) }
}

spec fn intercept_of(surveys: [Survey]) -> Int {
  sum_y(surveys) * run_of(surveys) - spread_xy(surveys) * sum_x(surveys)
}

spec fn residual_of(surveys: [Survey]) -> Int {
  spread_yy(surveys) * run_of(surveys) - spread_xy(surveys) * spread_xy(surveys)
}

// ## Upper limits

spec fn is_within(n: Int, limit: Int) -> Bool { -limit <= n <= limit }

proof fn sums_are_bounded(surveys: [Survey]) {
  claim is_within(sum_x(surveys), surveys.size * (1 << 22))
  claim is_within(sum_y(surveys), surveys.size * (1 << 27))
  claim is_within(sum_xx(surveys), surveys.size * (1 << 44))
  claim is_within(sum_xy(surveys), surveys.size * (1 << 49))
  claim is_within(sum_yy(surveys), surveys.size * (1 << 54))
}

proof fn spreads_are_bounded(surveys: [Survey]) {
  require surveys.size <= max_surveys

  claim is_within(sum_x(surveys), 1 << 39) and is_within(sum_y(surveys), 1 << 44)
  claim is_within(spread_xx(surveys), 1 << 79) and is_within(spread_xy(surveys), 1 << 84)

  sums_are_bounded(surveys)
}

proof fn line_is_in_range(surveys: [Survey]) {
  require 1 <= surveys.size <= max_surveys, are_on_different_days(surveys)

  claim is_within(sum_y(surveys) * run_of(surveys), 1 << 123)
  claim is_within(spread_xy(surveys) * sum_x(surveys), 1 << 123)
  claim is_within(spread_xy(surveys) * surveys.size, max_slope)
  claim 0 < run_of(surveys) * surveys.size < run_of(surveys) * (surveys.size + 1) <= max_scale

  spreads_are_bounded(surveys)
  days_vary(surveys)
}

// ## Signs
// The run and the residual are each a multiple of a sum of squares.

spec fn plane(a: Int, b: Int, c: Int, s: Survey) -> Int { a + b * s.day + c * s.position.units }

spec fn sum_of_squares(surveys: [Survey], a: Int, b: Int, c: Int) -> Int {
  surveys.sum(s => plane(a, b, c, s) * plane(a, b, c, s))
}

proof fn expand_squares(surveys: [Survey], a: Int, b: Int, c: Int) {
  claim sum_of_squares(surveys, a, b, c)
    == a * a * surveys.size
      + b * b * sum_xx(surveys)
      + c * c * sum_yy(surveys)
      + 2 * a * b * sum_x(surveys)
      + 2 * a * c * sum_y(surveys)
      + 2 * b * c * sum_xy(surveys)
  claim sum_of_squares(surveys, a, b, c) >= 0

  if surveys.size > 0 { expand_squares(surveys[..surveys.size - 1], a, b, c) }
}

proof fn days_vary(surveys: [Survey]) {
  require surveys.size >= 1, are_on_different_days(surveys)

  claim run_of(surveys) > 0
  claim if surveys.size == 1 { spread_xy(surveys) == 0 and spread_yy(surveys) == 0 }

  n = surveys.size
  if n >= 2 {
    a = -sum_x(surveys)
    expand_squares(surveys, a, n, 0)
    p = plane(a, n, 0, surveys[0])
    q = plane(a, n, 0, surveys[1])
    prove surveys[0].day != surveys[1].day
    prove p != q
    prove p * p + q * q > 0

    // Two of the squares can't both be 0, so this is positive.
    prove sum_of_squares(surveys, a, n, 0) == n * spread_xx(surveys)
  }
}

proof fn residual_is_not_negative(surveys: [Survey]) {
  require surveys.size >= 1, are_on_different_days(surveys)

  claim residual_of(surveys) >= 0

  days_vary(surveys)
  squared_misses(surveys)
}

// The squares of the line's misses add up to a multiple of the residual.
proof fn squared_misses(surveys: [Survey]) {
  spec n = surveys.size
  spec scale = run_of(surveys) * n

  claim if n >= 2 {
    sum_of_squares(surveys, intercept_of(surveys), spread_xy(surveys) * n, -scale)
        == scale * residual_of(surveys)
      and scale * residual_of(surveys) >= 0
  }

  expand_squares(surveys, intercept_of(surveys), spread_xy(surveys) * n, -scale)
}

proof fn sign_follows_value(n: big.Integer) {
  claim n.negative == (n.value() < 0)

  n.magnitude.equals_by_value(big.Nat { limbs: [] })
}
