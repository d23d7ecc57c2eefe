import ./values { Meters }

fn survey_of(day: Day) -> Survey { Survey { day, position: Meters.units(900 - day * day) } }

fn transect_with(survey_days: [Day], break_days: [Day]) -> Transect {
  var transect = Transect.new()
  for day in survey_days { transect.apply(:survey(survey_of(day))) }
  for day in break_days { transect.apply(:mark_break(Break { day, cause: "storm" })) }
  transect
}

fn Transect.used_days(self) -> List<Day> { @used_surveys().map(survey => survey.day) }

test "a break waits for its fifth survey, and one on its own day counts" {
  var transect = transect_with([1, 2, 3, 4, 5, 6], [3])
  expect transect.used_days() == [1, 2, 3, 4, 5, 6]
  transect.apply(:survey(survey_of(7)))
  expect transect.used_days() == [3, 4, 5, 6, 7]
  transect.apply(:retract(3))
  expect transect.used_days() == [1, 2, 4, 5, 6, 7]
}

test "the latest break with five surveys is in force, and an earlier one takes over from it" {
  var transect = transect_with([1, 3, 5, 7, 9, 11, 13, 15], [8, 2, 6])
  expect transect.used_days() == [7, 9, 11, 13, 15]
  transect.apply(:remove_break(6))
  expect transect.used_days() == [3, 5, 7, 9, 11, 13, 15]
  expect transect.apply(:remove_break(6)) fails :missing
}

test "a transect with 100 breaks refuses another, and can still have one replaced" {
  var transect = transect_with([], List.filled_by(100, day => day))
  expect transect.apply(:mark_break(Break { day: 100, cause: "fill" })) fails :many
  transect.apply(:mark_break(Break { day: 7, cause: "fill" }))
  expect transect.breaks.size == 100 and transect.breaks[7].cause == "fill"
}

// Each of twelve days may have a survey and a break, so a break often has about five surveys.
test "the forecast comes from the surveys used, whether they or the breaks came first" (
  is_surveyed: [Bool; 12],
  is_marked: [Bool; 12],
) {
  days: List<Day> = List.filled_by(12, day => day)
  survey_days = days.filter(day => is_surveyed[day])
  break_days = days.filter(day => is_marked[day])
  start = break_days.filter(mark => survey_days.count(day => day >= mark) >= 5).max() else 0

  transect = transect_with(survey_days, break_days)
  expect transect.surveys == survey_days.map(survey_of)
  expect transect.forecast == Forecast.of(survey_days.filter(day => day >= start).map(survey_of))

  var backward = transect_with([], break_days.reversed())
  for day in survey_days.reversed() { backward.apply(:survey(survey_of(day))) }
  expect backward == transect
}
