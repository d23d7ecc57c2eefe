// One transect's surveys, and the forecast that they give.
import ./forecast { Forecast, max_surveys }
import ./refusal { Refusal }
import ./values { Day, Survey }

pub type Transect {
  // They're in order of their days, with at most one for each day.
  pub readonly surveys: List<Survey> = [],
  pub readonly forecast: Forecast? = none,
} where surveys.size <= max_surveys

pub fn Transect.new() -> Transect { Transect {} }

// A survey replaces any other of the same day, so a crew can correct one, or safely send it again.
pub fn Transect.record(edit self, survey: Survey) {
  at = @surveys.partition_point(each => each.day < survey.day)
  if @surveys.get(at)?.day == survey.day {
    @surveys[at] = survey
  } else {
    if @surveys.size >= max_surveys { fail Refusal.many }
    @surveys.insert(at, survey)
  }

  @forecast = Forecast.of(@surveys)
}

pub fn Transect.retract(edit self, day: Day) {
  at = @surveys.find_where(survey => survey.day == day) else fail Refusal.missing
  _ = @surveys.remove(at)
  @forecast = Forecast.of(@surveys)
}

// Rebuilds a transect from what its `surveys` held.
pub fn Transect.of(take surveys: List<Survey>) -> Transect {
  Transect { forecast: Forecast.of(surveys), surveys }
}
