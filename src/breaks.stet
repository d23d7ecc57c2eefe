// A break marks the day on which a beach changed, so that its forecast can start afresh there.
must only panic explicitly

import bytes { Bytes }
import ./values { Day, Name, Survey }

pub const max_breaks = 100

// Fewer surveys give a band so wide that it raises false alarms.
const surveys_to_start_afresh = 5

pub data Break is Bytes { day: Day, cause: Name }

pub table BreakState | word: Str {
  past               | "past"
  in_force           | "in-force"
  waiting            | "waiting"
}

// Returns the day of the break in force.
pub fn day_in_force(surveys: [Survey], breaks: [Break]) -> Day? {
  // A break has enough surveys just if it's no later than this one, so nothing has to be counted.
  deciding = try surveys.get(surveys.size - surveys_to_start_afresh)
  at = try breaks.find_last_where(mark => mark.day <= deciding.day)
  breaks[at].day
}

// Returns how many of the oldest surveys the break in force sets aside.
pub fn unused_count(surveys: [Survey], breaks: [Break]) -> Size {
  claim result <= surveys.size

  start = day_in_force(surveys, breaks) else return 0
  surveys.partition_point(survey => survey.day < start)
}

pub fn with_states(surveys: [Survey], breaks: [Break]) -> List<(Break, BreakState)> {
  start = day_in_force(surveys, breaks)
  breaks.map(mark => (mark, state_of(mark, start)))
}

fn state_of(mark: Break, in_force: Day?) -> BreakState {
  start = in_force else return :waiting
  if mark.day < start { :past } else if mark.day == start { :in_force } else { :waiting }
}
