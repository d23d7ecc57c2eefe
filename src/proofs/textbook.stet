// Why the sums in `Forecast.of` give the textbook's line and band.
part of forecast

spec fn Line.is_from_sums(self, surveys: [Survey]) -> Bool {
  @intercept == intercept_of(surveys)
    and @slope == spread_xy(surveys) * surveys.size
    and @scale == run_of(surveys) * surveys.size
}

spec fn Band.is_from_sums(self, surveys: [Survey]) -> Bool {
  degrees_of_freedom = max(@count - 2, 1)
  @count == surveys.size
    and @day_sum == sum_x(surveys)
    and @waist == run_of(surveys) * (@count + 1)
    and @divisor == degrees_of_freedom * 1_000_000
    and @scatter.value()
      == residual_of(surveys) * squared(student_t_thousandths(degrees_of_freedom))
}

proof fn sums_give_the_fit(surveys: [Survey], line: Line, band: Band) {
  require surveys.size >= 1, are_on_different_days(surveys)
  require line.is_from_sums(surveys), band.is_from_sums(surveys)

  claim line.is_least_squares(surveys)
  claim every setback: Distance {
    every day: Day {
      band.reaches(line, setback, day) == line.prediction_band_reaches(surveys, setback, day)
    }
  } by {
    band_is_the_textbooks(surveys, line, band, setback, day)
  }

  days_vary(surveys)
  expand_misses(surveys, line)
}

// ## The line

proof fn expand_misses(surveys: [Survey], line: Line) {
  claim surveys.sum(survey => line.miss(survey))
    == line.intercept * surveys.size + line.slope * sum_x(surveys) - line.scale * sum_y(surveys)
  claim surveys.sum(survey => survey.day * line.miss(survey))
    == line.intercept * sum_x(surveys) + line.slope * sum_xx(surveys) - line.scale * sum_xy(surveys)
  claim line.squared_misses(surveys)
    == sum_of_squares(surveys, line.intercept, line.slope, -line.scale)

  if surveys.size > 0 { expand_misses(surveys[..surveys.size - 1], line) }
}

// The other line's squared misses are ours, plus the squares of the gaps between the two lines.
proof fn least_squares_is_least(
  surveys: [Survey],
  ours: Line,
  intercept: Int,
  slope: Int,
  scale: Int,
) {
  require ours.is_least_squares(surveys)

  spec theirs = sum_of_squares(surveys, intercept, slope, -scale)
  claim ours.squared_misses(surveys) * squared(scale) <= theirs * squared(ours.scale)

  a = intercept * ours.scale - ours.intercept * scale
  b = slope * ours.scale - ours.slope * scale
  expand_misses(surveys, ours)
  expand_squares(surveys, ours.intercept, ours.slope, -ours.scale)
  expand_squares(surveys, intercept, slope, -scale)
  expand_squares(surveys, a, b, 0)
}

// ## The band

proof fn band_is_the_textbooks(
  surveys: [Survey],
  line: Line,
  band: Band,
  setback: Distance,
  day: Day,
) {
  require 1 <= surveys.size <= max_surveys, are_on_different_days(surveys)
  require line.is_from_sums(surveys), band.is_from_sums(surveys)

  claim band.reaches(line, setback, day) == line.prediction_band_reaches(surveys, setback, day)

  n = surveys.size
  gap = line.exact_gap(setback, day)
  if n < 3 {
    no_residual(surveys)
    prove band.scatter.value() == 0
  } else {
    run = run_of(surveys)
    day_sum = sum_x(surveys)
    expand_misses(surveys, line)
    squared_misses(surveys)
    spread_of_days(surveys, n, day_sum)
    spread = surveys.sum(survey => squared(n * survey.day - day_sum))
    t = student_t_thousandths(n - 2)
    offset = n * day - day_sum
    prove band.exact_offset(day) == offset

    // The textbook's two sums are multiples of the code's.
    prove spread == n * run and line.squared_misses(surveys) == n * run * residual_of(surveys)
    factor_cancels(
      band,
      n,
      run,
      residual_of(surveys),
      t,
      spread,
      line.squared_misses(surveys),
      gap,
      offset,
    )
  }
}

// A line goes through both of two surveys.
proof fn no_residual(surveys: [Survey]) {
  require 1 <= surveys.size <= 2

  claim residual_of(surveys) == 0

  (x1, y1) = (surveys[0].day, surveys[0].position.units)
  (x2, y2) = (surveys[surveys.size - 1].day, surveys[surveys.size - 1].position.units)
  if surveys.size == 2 {
    prove sum_x(surveys) == x1 + x2 and sum_y(surveys) == y1 + y2
    prove sum_xx(surveys) == x1 * x1 + x2 * x2
    prove sum_xy(surveys) == x1 * y1 + x2 * y2
    prove sum_yy(surveys) == y1 * y1 + y2 * y2
  } else {
    days_vary(surveys)
  }
}

proof fn spread_of_days(surveys: [Survey], n: Int, day_sum: Int) {
  claim surveys.sum(survey => squared(n * survey.day - day_sum))
    == n * n * sum_xx(surveys) - 2 * n * day_sum * sum_x(surveys) + surveys.size * day_sum * day_sum

  if surveys.size > 0 { spread_of_days(surveys[..surveys.size - 1], n, day_sum) }
}

// Each side of the textbook's inequality is `n² * run` times the code's.
proof fn factor_cancels(
  band: Band,
  n: Int,
  run: Int,
  residual: Int,
  t: Int,
  spread: Int,
  misses: Int,
  gap: Int,
  offset: Int,
) {
  require n > 0, run > 0, spread == n * run, misses == n * run * residual
  require band.divisor == (n - 2) * 1_000_000, band.waist == run * (n + 1)
  require band.scatter.value() == residual * squared(t)

  claim if gap > 0 {
    is_in_cone(band.divisor, band.scatter.value(), band.waist, gap, offset)
      != is_in_half_width(gap, n, t, misses, spread, offset)
  }

  left = band.divisor * gap * gap
  right = band.scatter.value() * (band.waist + offset * offset)
  textbook_left = squared(1_000 * gap) * (n - 2) * n * spread
  textbook_right = squared(t) * misses * ((n + 1) * spread + n * squared(offset))
  factor = n * n * run
  prove textbook_left == left * factor
  prove textbook_right == right * factor
  scaling_keeps_order(left, right, factor)
}
