// One transect's surveys.
import ./refusal { Refusal }
import ./values { Survey }

pub const max_surveys = 100_000

pub type Transect {
  // They're in order of their days, with at most one for each day.
  pub readonly surveys: List<Survey> = [],
} where surveys.size <= max_surveys

pub fn Transect.new() -> Transect { Transect {} }

// A survey replaces any other of the same day, so a crew can correct one, or safely send it again.
pub fn Transect.record(edit self, survey: Survey) {
  at = @surveys.partition_point(each => each.day < survey.day)
  if @surveys.get(at)?.day == survey.day {
    @surveys[at] = survey
  } else {
    if @surveys.size >= max_surveys { fail Refusal.many }
    @surveys.insert(at, survey)
  }
}

// Rebuilds a transect from what its `surveys` held.
pub fn Transect.of(take surveys: List<Survey>) -> Transect { Transect { surveys } }
