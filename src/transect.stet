// One transect's surveys and breaks, and the forecast that they give.
must only panic explicitly

part proofs/breaks

import ./breaks { Break, BreakState, day_in_force, max_breaks, unused_count, with_states }
import ./by_day { is_in_order, only_one_order }
import ./forecast { Forecast, max_surveys }
import ./values { Day, Distance, Survey }

pub type Transect {
  pub readonly surveys: List<Survey> = [],
  pub readonly breaks: List<Break> = [],
  pub readonly forecast: Forecast? = none,
} where surveys.size <= max_surveys and breaks.size <= max_breaks
  // A day has at most one survey and one break, and their order doesn't depend on how they arrived.
  claim is_in_order(@surveys) and is_in_order(@breaks)
  claim @forecast == forecast_for(@surveys, @breaks)
  claim (@forecast is none) == @surveys.is_empty()

fn forecast_for(surveys: [Survey], breaks: [Break]) -> Forecast? {
  require surveys.size <= max_surveys
  proved require is_in_order(surveys)

  Forecast.of(surveys[unused_count(surveys, breaks)..])
}

pub fn Transect.new() -> Transect { Transect {} }

pub fn Transect.is_empty(self) -> Bool { @surveys.is_empty() and @breaks.is_empty() }

pub fn Transect.used_surveys(self) -> [Survey] { @surveys[unused_count(@surveys, @breaks)..] }

fn Transect.position_on(self, day: Day) -> Distance? {
  claim every survey in @surveys {
    if survey.day == day { result == survey.position }
  }

  claim if result is some(position) { @surveys.has(Survey { day, position }) }

  survey = try @surveys.get(@surveys.partition_point(each => each.day < day))
  if survey.day == day { survey.position } else { none }
}

// What a crew can do to a transect.
pub type Change = survey(Survey) | retract(Day) | mark_break(Break) | remove_break(Day)

// A survey that was replaced, or that was retracted if it has no `replacement`.
pub data LostSurvey { survey: Survey, replacement: Distance? }

// Returns the survey that this change would take away.
pub fn Transect.lost_by(self, change: Change) -> LostSurvey? {
  (day, replacement): (Day, Distance?) = match change {
    :survey(survey) => (survey.day, survey.position)
    :retract(day) => (day, none)
    :mark_break(_) | :remove_break(_) => return none
  }

  position = try @position_on(day)
  if replacement == position { return none }
  LostSurvey { survey: Survey { day, position }, replacement }
}

pub fn Transect.apply(edit self, change: Change) {
  claim if fails { identical(self, old self) }

  match change {
    :survey(survey) => by_day.put(edit @surveys, survey, max_surveys)
    :retract(day) => by_day.remove(edit @surveys, day)
    :mark_break(mark) => by_day.put(edit @breaks, mark, max_breaks)
    :remove_break(day) => by_day.remove(edit @breaks, day)
  }

  @forecast = forecast_for(@surveys, @breaks)
}

pub data ListedSurvey { survey: Survey, is_used: Bool }

spec fn is_after(survey: Survey, after: Day?) -> Bool {
  if after is some(day) { survey.day > day } else { true }
}

// The page starts with the first survey after that day, skips none, and says which are used.
pub spec fn Transect.is_page(self, after: Day?, max_count: Int, page: [ListedSurvey]) -> Bool {
  later = @surveys.filter(survey => is_after(survey, after))
  page.size == min(max_count, later.size) and every at, listed in page {
    listed.survey == later[at] and listed.is_used == @uses(later[at])
  }
}

// Returns the next surveys after a day, or else the first ones.
pub fn Transect.surveys_after(self, after: Day?, max_count: Size) -> List<ListedSurvey> {
  claim @is_page(after, max_count, result)

  first = if after is some(day) { @surveys.partition_point(each => each.day <= day) } else { 0 }
  proof filter_keeps_tail(@surveys, first, survey => is_after(survey, after))
  proof used_surveys_come_last(self)
  first_used = unused_count(@surveys, @breaks)
  List.filled_by(min(max_count, @surveys.size - first), i => ListedSurvey {
    survey: @surveys[first + i],
    is_used: first + i >= first_used,
  })
}

// Every break is listed, oldest first. Those before the one in force are past, and the rest wait.
pub spec fn Transect.has_break_states(self, states: [(Break, BreakState)]) -> Bool {
  states.size == @breaks.size and every at, mark in @breaks {
    states[at].0 == mark
      and (states[at].1 is :in_force) == @is_in_force(mark)
      and (states[at].1 is :past)
        == any other in @breaks { other.day > mark.day and @is_in_force(other) }
  }
}

pub fn Transect.break_states(self) -> List<(Break, BreakState)> {
  claim @has_break_states(result)

  proof search_finds_break_in_force(self)
  with_states(@surveys, @breaks)
}

// Rebuilds a transect from what its `surveys` and `breaks` held.
pub fn Transect.of(take surveys: List<Survey>, take breaks: List<Break>) -> Transect {
  claim result.surveys == surveys and result.breaks == breaks

  if not by_day.is_valid(surveys, max_surveys) { panic("no transect held these surveys") }
  if not by_day.is_valid(breaks, max_breaks) { panic("no transect held these breaks") }
  Transect { forecast: forecast_for(surveys, breaks), surveys, breaks }
}

// ## Which surveys are used
// These count each break's surveys, and share nothing with the search in breaks.stet.

spec fn Transect.has_five_surveys_from(self, day: Day) -> Bool {
  @surveys.count(survey => survey.day >= day) >= 5
}

pub spec fn Transect.is_in_force(self, mark: Break) -> Bool {
  @breaks.has(mark) and @has_five_surveys_from(mark.day) and every other in @breaks {
    other.day <= mark.day or not @has_five_surveys_from(other.day)
  }
}

pub spec fn Transect.uses(self, survey: Survey) -> Bool {
  every mark in @breaks { survey.day >= mark.day or not @is_in_force(mark) }
}

// A transect uses the surveys dated on or after the break in force, or all of them if there's none.
pub proof fn uses_surveys_since_break(transect: Transect) {
  claim transect.used_surveys() == transect.surveys.filter(survey => transect.uses(survey))

  used_surveys_come_last(transect)
  at = unused_count(transect.surveys, transect.breaks)
  filter_keeps_tail(transect.surveys, at, survey => transect.uses(survey))
}

// No break hides the newest survey, or leaves a date resting on a handful.
pub proof fn breaks_leave_enough(transect: Transect) {
  claim transect.used_surveys().last() == transect.surveys.last()
  claim transect.used_surveys().size >= min(transect.surveys.size, 5)
}

// While a break is in force, surveys from before it can come, go or change, and it stays in force
// with the same forecast.
pub proof fn earlier_surveys_are_ignored(a: Transect, b: Transect, mark: Break) {
  require a.is_in_force(mark), a.breaks == b.breaks
  require every survey in a.surveys { survey.day < mark.day or b.surveys.has(survey) }
  require every survey in b.surveys { survey.day < mark.day or a.surveys.has(survey) }

  claim b.is_in_force(mark) and a.forecast == b.forecast

  i = a.surveys.partition_point(survey => survey.day < mark.day)
  j = b.surveys.partition_point(survey => survey.day < mark.day)
  only_one_order(a.surveys[i..], b.surveys[j..])
  search_finds_break_in_force(a)
  search_finds_break_in_force(b)
  prove day_in_force(a.surveys, a.breaks) == mark.day
  prove a.surveys.size - i >= 5

  // Both have the same fifth newest survey, and that decides which break is in force.
  prove a.surveys[a.surveys.size - 5] == b.surveys[b.surveys.size - 5]
  prove day_in_force(b.surveys, b.breaks) == mark.day
  prove unused_count(a.surveys, a.breaks) == i and unused_count(b.surveys, b.breaks) == j
}

// The same surveys and breaks give the same forecast, however they arrived.
pub proof fn history_is_ignored(a: Transect, b: Transect) {
  require every survey in a.surveys { b.surveys.has(survey) }
  require every survey in b.surveys { a.surveys.has(survey) }
  require every mark in a.breaks { b.breaks.has(mark) }
  require every mark in b.breaks { a.breaks.has(mark) }

  claim a.forecast == b.forecast

  only_one_order(a.surveys, b.surveys)
  only_one_order(a.breaks, b.breaks)
}
