import ./samples { day_of, eroding_beach, survey_on }
import ./values { Meters, first_day }

fn fit(surveys: [Survey]) -> Forecast { Forecast.of(surveys) else panic("there are surveys") }

test "an eroding beach has the reference dates" {
  forecast = fit(eroding_beach())
  expect forecast.warning_day(97) == day_of("2026-06-08")
  expect forecast.warning_day(95) == day_of("2026-08-15")
  expect forecast.warning_day(90) == day_of("2029-10-04")
  expect forecast.warning_day(80) == day_of("2035-11-06")
  expect forecast.warning_day(50) == day_of("2053-08-31")
}

test "the central estimate alone has the reference dates" {
  forecast = fit(eroding_beach())
  expect forecast.central_day(99) == day_of("2026-06-08")
  expect forecast.central_day(97) == day_of("2027-03-30")
  expect forecast.central_day(90) == day_of("2032-02-21")
  expect forecast.central_day(50) == day_of("2060-02-17")
  expect forecast.central_day(-100_000) is none
}

test "without surveys there's no forecast" { expect Forecast.of([]) is none }

test "one survey warns only of a setback that it has reached" {
  forecast = fit([survey_on("2020-01-01", 50)])
  expect forecast.warning_day(50) == day_of("2020-01-01")
  expect forecast.warning_day(49.999) is none
}

test "touching the setback counts as reaching it" {
  forecast = fit([Survey { day: 0, position: 100 }, Survey { day: 300, position: 99.9 }])
  expect forecast.warning_day(99) == 3_000
  expect forecast.warning_day(98.999) == 3_003
  expect forecast.central_day(99) == 3_000
}

test "a growing beach is warned of only if the band widens faster" {
  first = survey_on("2020-01-01", 100)
  last = survey_on("2022-01-01", 104)
  expect fit([first, survey_on("2021-01-01", 102.01), last]).warning_day(60) is none
  expect fit([first, survey_on("2021-01-01", 103), last]).warning_day(60) is not none
}

test "a storm that takes the shoreline past a setback isn't averaged away" {
  calm = List.filled_by(200, i => Survey { day: 10 * i, position: 100 })
  forecast = fit(calm + [Survey { day: 2_000, position: 80 }])
  expect not forecast.band_reaches(85, 2_000)
  expect forecast.warning_day(85) == 2_000
}

test "the most surveys, at the ends of every range, don't overflow" {
  half = max_surveys / 2
  early: Distance = each(-100_000, 100_000)
  late: Distance = each(-100_000, 99_999)
  surveys = List.filled_by(half, i => Survey { day: first_day + i, position: early })
    + List.filled_by(half, i => Survey { day: last_day - 1 - i, position: late })
  forecast = fit(surveys)
  expect (forecast.warning_day(-100_000) is none) == (late > 0)
  expect (forecast.central_day(0) is none) == (late > 0)
  expect (forecast.estimate(last_day).0 > 0.0) == (late > 0)
}

// The textbook's formula for the band's landward edge, in floats.
fn textbook_edge(surveys: [Survey], day: Day) -> F64 {
  points = surveys.map(survey => (F64(survey.day), F64(survey.position.units)))
  n = F64(points.size)
  mean_x = points.sum(((x, _)) => x) / n
  mean_y = points.sum(((_, y)) => y) / n
  sxx = points.sum(((x, _)) => (x - mean_x).powi(2))
  slope = points.sum(((x, y)) => (x - mean_x) * (y - mean_y)) / sxx
  variance = points.sum(((x, y)) => (y - mean_y - slope * (x - mean_x)).powi(2)) / (n - 2.0)
  t = F64(student_t_thousandths(points.size - 2)) / 1_000.0
  ahead = F64(day) - mean_x
  mean_y + slope * ahead - t * (variance * (1.0 + 1.0 / n + ahead * ahead / sxx)).sqrt()
}

data Visit { days_later: u8, change_cm: i8 }

test "the date is where the textbook's band crosses the setback" (
  first: [Visit; 3],
  more: List<Visit>,
  margin_cm: u16,
) {
  var surveys = List<Survey>(), day = 0, millimeters = 0
  for visit in (copy first[..]) + more {
    day += 1 + Int(visit.days_later)
    millimeters += 10 * Int(visit.change_cm)
    surveys.push(Survey { day, position: Meters.units(millimeters) })
  }

  setback = millimeters - 1 - 10 * Int(margin_cm)
  warning_day = fit(surveys).warning_day(Meters.units(setback))
  rounding = 0.001  // in millimeters
  if warning_day is some(date) {
    expect date >= day and textbook_edge(surveys, date) <= F64(setback) + rounding
  }

  last_clear = warning_day.map(date => date - 1) else last_day
  if last_clear >= day {
    expect textbook_edge(surveys, day) > F64(setback) - rounding
    expect textbook_edge(surveys, last_clear) > F64(setback) - rounding
  }
}

// The share of Student's distribution that's between -t and t. With t = sqrt(degrees) * tan(angle),
// the density is proportional to cos(angle) to the power of degrees - 1.
fn coverage(t: F64, degrees: Int) -> F64 {
  area_to((t / F64(degrees).sqrt()).atan(), degrees) / area_to(90.0.to_radians(), degrees)
}

fn area_to(angle: F64, degrees: Int) -> F64 {
  step = angle / 2_000.0
  step * List.filled_by(2_000, i => (step * (F64(i) + 0.5)).cos().powi(degrees - 1)).sum()
}

test "each t covers 95%, and errs only toward more" {
  for degrees in 1..=200 {
    covered = coverage(F64(student_t_thousandths(degrees)) / 1_000.0, degrees)
    expect 0.9499 < covered < if degrees <= 30 { 0.9501 } else { 0.953 }
  }
}
