// Why the sums in `Forecast.of` give the textbook's line and band.
part of forecast

spec fn Line.is_from_sums(self, surveys: [Survey]) -> Bool {
  @intercept == intercept_of(surveys)
    and @slope == spread_xy(surveys) * surveys.size
    and @scale == run_of(surveys) * surveys.size
}

proof fn expand_misses(surveys: [Survey], line: Line) {
  claim surveys.sum(survey => line.miss(survey))
    == line.intercept * surveys.size + line.slope * sum_x(surveys) - line.scale * sum_y(surveys)
  claim surveys.sum(survey => survey.day * line.miss(survey))
    == line.intercept * sum_x(surveys) + line.slope * sum_xx(surveys) - line.scale * sum_xy(surveys)
  claim line.squared_misses(surveys)
    == sum_of_squares(surveys, line.intercept, line.slope, -line.scale)

  if surveys.size > 0 { expand_misses(surveys[..surveys.size - 1], line) }
}

proof fn line_is_least_squares(surveys: [Survey], line: Line) {
  require surveys.size >= 1, are_on_different_days(surveys), line.is_from_sums(surveys)

  claim line.is_least_squares(surveys)

  days_vary(surveys)
  expand_misses(surveys, line)
}

// The other line's squared misses are ours, plus the squares of the gaps between the two lines.
proof fn least_squares_is_least(
  surveys: [Survey],
  ours: Line,
  intercept: Int,
  slope: Int,
  scale: Int,
) {
  require ours.is_least_squares(surveys)

  spec theirs = sum_of_squares(surveys, intercept, slope, -scale)
  claim ours.squared_misses(surveys) * squared(scale) <= theirs * squared(ours.scale)

  a = intercept * ours.scale - ours.intercept * scale
  b = slope * ours.scale - ours.slope * scale
  expand_misses(surveys, ours)
  expand_squares(surveys, ours.intercept, ours.slope, -ours.scale)
  expand_squares(surveys, intercept, slope, -scale)
  expand_squares(surveys, a, b, 0)
  level = ours.intercept * surveys.size + ours.slope * sum_x(surveys) - ours.scale * sum_y(surveys)
  trend =
    ours.intercept * sum_x(surveys) + ours.slope * sum_xx(surveys) - ours.scale * sum_xy(surveys)
  prove theirs * squared(ours.scale)
    == ours.squared_misses(surveys) * squared(scale)
      + sum_of_squares(surveys, a, b, 0)
      + 2 * scale * (a * level + b * trend)
  prove level == 0 and trend == 0
}
