// Fits a least-squares line to a transect's surveys, puts a 95% prediction band around it, and
// finds the day on which the band first reaches a setback.
//
// The arithmetic is exact, in millimeters and days. Fractions are multiplied out and square roots
// are squared, so no date depends on how a number was rounded.
must only panic explicitly

part proofs/fit, proofs/forecast, proofs/textbook

import big
import ./values { Day, Distance, Survey, last_day }

pub const max_surveys = 100_000

// The central estimate for a day is `(intercept + slope * day) / scale`.
// The limits follow from the ranges of days and distances, and leave room to work out any day's.
data Line { intercept: i128, slope: i128, scale: i128 }
  where -max_intercept <= intercept <= max_intercept
    and -max_slope <= slope <= max_slope
    and 0 < scale <= max_scale

const max_intercept: i128 = 1 << 124
const max_slope: i128 = 1 << 101
const max_scale: i128 = 1 << 96

// The band's half-width for a day, times the line's scale, is the square root of
// `scatter * (waist + (count * day - day_sum)²) / divisor`. So it's narrowest on the mean survey
// day.
data Band { scatter: big.Integer, divisor: Int, waist: i128, count: Size, day_sum: Int }
  where not scatter.negative and divisor > 0 and 0 <= waist <= max_scale and count <= max_surveys

pub type Forecast { pub readonly newest: Survey, line: Line, band: Band }

pub spec fn are_on_different_days(surveys: [Survey]) -> Bool {
  every j in 0..surveys.size {
    every i in 0..j { surveys[i].day != surveys[j].day }
  }
}

// One survey gives a level line, and it takes three to give the band any width.
pub fn Forecast.of(surveys: [Survey]) -> Forecast? {
  require surveys.size <= max_surveys
  proved require are_on_different_days(surveys)

  claim (result is none) == surveys.is_empty()
  claim if result is some(forecast) { forecast.is_fit_to(surveys) }

  proof sums_are_bounded(surveys)

  newest = try surveys.max_by(survey => survey.day)
  count = surveys.size
  day_sum = surveys.sum(survey => survey.day)
  position_sum = surveys.sum(survey => survey.position.units)

  // Each of these is `count` times a sum over the surveys' differences from their means.
  days_squared =
    count * surveys.sum(survey => i128(survey.day) * survey.day) - i128(day_sum) * day_sum
  products = count * surveys.sum(survey => i128(survey.day) * survey.position.units)
    - i128(day_sum) * position_sum
  positions_squared = count * surveys.sum(
    survey => i128(survey.position.units) * survey.position.units
  ) - i128(position_sum) * position_sum

  // The slope is `products / run`. With one survey, both sums are 0.
  run: i128 = if count == 1 { 1 } else { days_squared }
  prove day_sum == sum_x(surveys) and position_sum == sum_y(surveys)
  prove run == run_of(surveys) and products == spread_xy(surveys)
  prove positions_squared == spread_yy(surveys)
  proof line_is_in_range(surveys)
  line = Line {
    intercept: position_sum * run - products * day_sum,
    slope: products * count,
    scale: run * count,
  }

  // With under three surveys, the line goes through them all, so the residual is 0.
  residual = wide(positions_squared).mul(wide(run)).sub(square(products))
  degrees_of_freedom = max(count - 2, 1)
  t = student_t_thousandths(degrees_of_freedom)
  scatter = residual.mul_int(t * t)
  proof residual_is_not_negative(surveys)
  prove residual.value() == residual_of(surveys)
  prove scatter.value() >= 0
  proof sign_follows_value(scatter)
  band = Band {
    scatter,
    divisor: degrees_of_freedom * 1_000 * 1_000,
    waist: run * (count + 1),
    count,
    day_sum,
  }

  proof sums_give_the_fit(surveys, line, band)
  Forecast { newest, line, band }
}

fn wide(n: i128) -> big.Integer { big.Integer.from_i128(n) }

fn square(n: i128) -> big.Integer { wide(n).mul(wide(n)) }

// Student's t for a two-sided 95% interval. Past 30, each row is for the fewest degrees of freedom
// that it covers, which errs toward a wider band and an earlier warning.
fn student_t_thousandths(degrees_of_freedom: Int) -> Int {
  require degrees_of_freedom >= 1

  match degrees_of_freedom {
    1..=30 => t_up_to_30[degrees_of_freedom - 1]
    31..=39 => 2_042
    40..=59 => 2_021
    60..=119 => 2_000
    else => 1_980
  }
}

const t_up_to_30 = [
  12_706, 4_303, 3_182, 2_776, 2_571, 2_447, 2_365, 2_306, 2_262, 2_228,
  2_201, 2_179, 2_160, 2_145, 2_131, 2_120, 2_110, 2_101, 2_093, 2_086,
  2_080, 2_074, 2_069, 2_064, 2_060, 2_056, 2_052, 2_048, 2_045, 2_042,
]

// ## What it means to reach a setback

spec fn Line.exact_gap(self, setback: Distance, day: Int) -> Int {
  @intercept + @slope * day - @scale * setback.units
}

spec fn Band.exact_offset(self, day: Int) -> Int { @count * day - @day_sum }

// The gap is positive, and wider than half of the band.
spec fn is_in_cone(divisor: Int, scatter: Int, waist: Int, gap: Int, offset: Int) -> Bool {
  gap > 0 and divisor * gap * gap > scatter * (waist + offset * offset)
}

spec fn Band.reaches(self, line: Line, setback: Distance, day: Int) -> Bool {
  not is_in_cone(
    @divisor,
    @scatter.value(),
    @waist,
    line.exact_gap(setback, day),
    @exact_offset(day),
  )
}

pub spec fn Forecast.center_reaches(self, setback: Distance, day: Int) -> Bool {
  @line.exact_gap(setback, day) <= 0
}

pub spec fn Forecast.edge_reaches(self, setback: Distance, day: Int) -> Bool {
  @band.reaches(@line, setback, day)
}

// ## What it means to fit the surveys
// These follow the textbook, and share no arithmetic with `Forecast.of`.

pub spec fn Forecast.is_fit_to(self, surveys: [Survey]) -> Bool {
  surveys.has(@newest)
    and (every survey in surveys { survey.day <= @newest.day })
    and @band.count == surveys.size
    and @line.is_least_squares(surveys)
    and every setback: Distance {
      every day: Day {
        @edge_reaches(setback, day) == @line.prediction_band_reaches(surveys, setback, day)
      }
    }
}

spec fn squared(n: Int) -> Int { n * n }

// How far the line passes seaward of a survey, times `scale`.
spec fn Line.miss(self, survey: Survey) -> Int { @exact_gap(survey.position, survey.day) }

spec fn Line.squared_misses(self, surveys: [Survey]) -> Int {
  surveys.sum(survey => squared(@miss(survey)))
}

// The normal equations: the misses cancel out, and have no trend. Any line through a lone survey
// meets them, so that one has to be level.
spec fn Line.is_least_squares(self, surveys: [Survey]) -> Bool {
  surveys.sum(survey => @miss(survey)) == 0
    and surveys.sum(survey => survey.day * @miss(survey)) == 0
    and (surveys.size > 1 or @slope == 0)
}

// Under three surveys give no band, so then only the line itself can reach the setback.
spec fn Line.prediction_band_reaches(self, surveys: [Survey], setback: Distance, day: Int) -> Bool {
  n = surveys.size
  gap = @exact_gap(setback, day)
  if gap <= 0 { return true }
  if n < 3 or n > max_surveys { return false }

  t = student_t_thousandths(n - 2)
  day_sum = surveys.sum(survey => survey.day)
  spread = surveys.sum(survey => squared(n * survey.day - day_sum))
  is_in_half_width(gap, n, t, @squared_misses(surveys), spread, n * day - day_sum)
}

// This is multiplied out from the prediction band's formula, with t in thousandths:
//
//     gap² <= t² * misses / (n - 2) * (1 + 1/n + offset² / spread)
spec fn is_in_half_width(gap: Int, n: Int, t: Int, misses: Int, spread: Int, offset: Int) -> Bool {
  squared(1_000 * gap) * (n - 2) * n * spread
    <= squared(t) * misses * ((n + 1) * spread + n * squared(offset))
}

// No line `(intercept + slope * day) / scale` has a smaller sum of squared misses.
pub proof fn no_line_fits_better(
  surveys: [Survey],
  forecast: Forecast,
  intercept: Int,
  slope: Int,
  scale: Int,
) {
  require forecast.is_fit_to(surveys), scale > 0

  spec ours = forecast.line
  spec theirs =
    surveys.sum(survey => squared(intercept + slope * survey.day - scale * survey.position.units))
  claim ours.squared_misses(surveys) * squared(scale) <= theirs * squared(ours.scale)

  prove theirs == sum_of_squares(surveys, intercept, slope, -scale)
  least_squares_is_least(surveys, ours, intercept, slope, scale)
}

// ## Dates

// Returns the first day, from the newest survey's on, on which the band's landward edge is at or
// behind the setback. If that survey found the shoreline there already, it's that survey's day.
pub fn Forecast.warning_day(self, setback: Distance) -> Day? {
  claim if @newest.position <= setback { result == @newest.day }
  claim if @newest.position > setback and result is some(date) {
    date >= @newest.day and @edge_reaches(setback, date)
  }

  claim every day in @newest.day..=last_day {
    if @edge_reaches(setback, day) { result is some(date) and date <= day }
  }

  if @newest.position <= setback or @band_reaches(setback, @newest.day) { return @newest.day }
  if not @band_reaches(setback, last_day) {
    prove every day in @newest.day..=last_day { not @edge_reaches(setback, day) } by {
      clear_between(self, setback, @newest.day, day, last_day)
    }

    return none
  }

  // The landward edge only ever bends landward, so once it has crossed a line it never comes back.
  var clear: Day = @newest.day, reached: Day = last_day
  while reached - clear > 1 {
    // The first day that's reached is always between the two.
    invariant not @edge_reaches(setback, clear) and @edge_reaches(setback, reached)

    middle = clear + (reached - clear) / 2
    if @band_reaches(setback, middle) { reached = middle } else { clear = middle }
  }

  prove every day in @newest.day..=clear { not @edge_reaches(setback, day) } by {
    clear_between(self, setback, @newest.day, day, clear)
  }

  reached
}

// Returns the first day, from the newest survey's on, on which the central estimate is at or behind
// the setback.
pub fn Forecast.central_day(self, setback: Distance) -> Day? {
  claim if result is some(date) { date >= @newest.day and @center_reaches(setback, date) }
  claim every day in @newest.day..=last_day {
    if @center_reaches(setback, day) { result is some(date) and date <= day }
  }

  gap = @line.gap(setback, @newest.day)
  if gap <= 0 { return @newest.day }
  if @line.gap(setback, last_day) > 0 { return none }
  days_left = (gap - 1) / -@line.slope + 1
  Int(@newest.day + days_left)
}

// The band never makes a warning later, or takes one away.
pub proof fn never_later_than_central(forecast: Forecast, setback: Distance) {
  claim if forecast.central_day(setback) is some(central) {
    forecast.warning_day(setback) is some(warning) and warning <= central
  }
}

// A lone survey's line is level and has no band, so it reaches no setback that the survey hasn't.
pub proof fn one_survey_gives_no_date(forecast: Forecast, surveys: [Survey], setback: Distance) {
  require surveys.size == 1, forecast.is_fit_to(surveys)

  claim (forecast.warning_day(setback) is none) == (surveys[0].position > setback)
}

fn Forecast.band_reaches(self, setback: Distance, day: Day) -> Bool {
  claim result == @edge_reaches(setback, day)

  gap = @line.gap(setback, day)
  gap <= 0 or square(gap).mul_int(@band.divisor).compare(@band.spread(day)) <= 0
}

// How far the central estimate is seaward of the setback, times `scale`.
fn Line.gap(self, setback: Distance, day: Day) -> i128 {
  @intercept + @slope * day - @scale * setback.units
}

fn Band.spread(self, day: Day) -> big.Integer {
  offset = i128(@count) * day - @day_sum
  @scatter.mul(wide(@waist + offset * offset))
}

// ## Figures to show
// These are floats, and no date depends on them.

pub fn Forecast.used_count(self) -> Size { @band.count }

// It's in meters, and is negative for a beach that's growing.
pub fn Forecast.retreat_per_year(self) -> F64 {
  ratio(wide(-@line.slope), @line.scale) * 365.25 / 1_000.0
}

// Returns the central estimate for a day and the band's half-width, in meters.
pub fn Forecast.estimate(self, day: Day) -> (F64, F64) {
  central = ratio(wide(@line.gap(0, day)), @line.scale)
  half_width = ratio(@band.spread(day), @band.divisor).sqrt() / ratio(wide(@line.scale), 1)
  (central / 1_000.0, half_width / 1_000.0)
}

fn ratio(numerator: big.Integer, denominator: i128) -> F64 {
  numerator.divide_to_float(wide(denominator)) else panic("a forecast's numbers fit in a float")
}
