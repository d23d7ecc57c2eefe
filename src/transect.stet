// One transect's surveys, and the forecast that they give.
must only panic explicitly

import ./forecast { Forecast, max_surveys }
import ./refusal { Refusal }
import ./values { Day, Survey }

pub type Transect {
  pub readonly surveys: List<Survey> = [],
  pub readonly forecast: Forecast? = none,
} where surveys.size <= max_surveys
  // There's at most one survey for each day, and their order doesn't depend on how they arrived.
  claim is_in_order(@surveys)
  claim @forecast == Forecast.of(@surveys)
  claim (@forecast is none) == @surveys.is_empty()

spec fn is_in_order(surveys: [Survey]) -> Bool {
  every j in 0..surveys.size {
    every i in 0..j { surveys[i].day < surveys[j].day }
  }
}

pub spec fn Transect.was_surveyed_on(self, day: Day) -> Bool {
  any survey in @surveys { survey.day == day }
}

pub fn Transect.new() -> Transect { Transect {} }

// A survey replaces any other of the same day, so a crew can correct one, or safely send it again.
pub fn Transect.record(edit self, survey: Survey) {
  claim succeeds == (old @surveys.size < max_surveys or (old self).was_surveyed_on(survey.day))
  claim if succeeds { @surveys.has(survey) } else { self == old self }

  claim every other: Survey {
    other.day == survey.day or @surveys.has(other) == (old @surveys).has(other)
  }

  at = @surveys.partition_point(each => each.day < survey.day)
  if @surveys.get(at)?.day == survey.day {
    @surveys[at] = survey
  } else {
    if @surveys.size >= max_surveys { fail Refusal.many }
    @surveys.insert(at, survey)
  }

  @forecast = Forecast.of(@surveys)
}

pub fn Transect.retract(edit self, day: Day) {
  claim succeeds == (old self).was_surveyed_on(day)
  claim if fails { self == old self }
  claim every survey: Survey {
    @surveys.has(survey) == (survey.day != day and (old @surveys).has(survey))
  }

  at = @surveys.find_where(survey => survey.day == day) else fail Refusal.missing
  _ = @surveys.remove(at)
  @forecast = Forecast.of(@surveys)
}

// Rebuilds a transect from what its `surveys` held.
pub fn Transect.of(take surveys: List<Survey>) -> Transect {
  claim result.surveys == surveys

  is_rising = every i in 1..surveys.size { surveys[i - 1].day < surveys[i].day }
  if not is_rising or surveys.size > max_surveys { panic("no transect held these surveys") }
  Transect { forecast: Forecast.of(surveys), surveys }
}

// The same surveys give the same forecast, however they arrived.
pub proof fn history_is_ignored(a: Transect, b: Transect) {
  require every survey in a.surveys { b.surveys.has(survey) }
  require every survey in b.surveys { a.surveys.has(survey) }

  claim a.forecast == b.forecast

  only_one_order(a.surveys, b.surveys)
}

proof fn only_one_order(a: [Survey], b: [Survey]) {
  require is_in_order(a), is_in_order(b)
  require every survey in a { b.has(survey) }
  require every survey in b { a.has(survey) }

  claim a == b

  if a.size > 0 { only_one_order(a[1..], b[1..]) }
}
