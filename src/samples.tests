// Values that several modules' tests use.
import time
import ./values { Day, Distance, Survey }

pub fn day_of(date: Str) -> Day { (time.Date.read(date) else panic("not a date")).day_number() }

pub fn survey_on(date: Str, position: Distance) -> Survey { Survey { day: day_of(date), position } }

// A beach that retreats about 1.4 m a year. The dates that tests expect of it were worked out
// separately, with Python's statistics module.
pub fn eroding_beach() -> List<Survey> {
  [
    survey_on("2016-05-10", 112.4),
    survey_on("2018-06-02", 109.1),
    survey_on("2020-05-21", 107.9),
    survey_on("2022-06-14", 103.2),
    survey_on("2024-05-30", 101.8),
    survey_on("2026-06-08", 97.6),
  ]
}
