// Why looking at the fifth newest survey finds the break in force.
part of transect

proof fn filter_keeps_tail(surveys: [Survey], at: Int, is_kept: fn(Survey) -> Bool) {
  require 0 <= at <= surveys.size
  require every i, survey in surveys { is_kept(survey) == (i >= at) }

  claim surveys.filter(is_kept) == surveys[at..]
  claim surveys.count(is_kept) == surveys.size - at

  prove surveys == surveys[..at] + surveys[at..]

  filter_all(surveys[at..], is_kept)
}

proof fn fifth_newest_decides(transect: Transect, day: Day) {
  spec surveys = transect.surveys
  claim transect.has_five_surveys_from(day)
    == (surveys.size >= 5 and day <= surveys[surveys.size - 5].day)

  at = surveys.partition_point(survey => survey.day < day)
  filter_keeps_tail(surveys, at, survey => survey.day >= day)
}

proof fn search_finds_break_in_force(transect: Transect) {
  spec found = day_in_force(transect.surveys, transect.breaks)
  claim every mark in transect.breaks { transect.is_in_force(mark) == (found == mark.day) }
  claim if found is some(day) { by_day.has_day(transect.breaks, day) }

  prove every mark in transect.breaks {
    transect.has_five_surveys_from(mark.day) == (found is some(day) and mark.day <= day)
  } by {
    fifth_newest_decides(transect, mark.day)
  }
}

proof fn used_surveys_come_last(transect: Transect) {
  claim every at, survey in transect.surveys {
    transect.uses(survey) == (at >= unused_count(transect.surveys, transect.breaks))
  }

  search_finds_break_in_force(transect)
}
