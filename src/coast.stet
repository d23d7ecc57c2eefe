// The server's whole state: transects, and the parcels whose dates come from them. Nothing here
// waits or reads the clock. The state machine undoes nothing, so each change checks before it
// edits.
must only panic explicitly

part proofs/snapshot

import bytes { Bytes }
import server/state_machine
import ./breaks { Break, BreakState }
import ./explanation { Explanation }
import ./forecast { one_survey_gives_no_date }
import ./outlook { Outlook }
import ./parcels { Deadline, Move, Parcel, Parcels, Registration }
import ./refusal { Refusal }
import ./transect { Change, ListedSurvey, LostSurvey, Transect }
import ./values { Day, Name, Notice, Survey, first_day, last_day }

// A survey works out the date of each parcel on its transect while everyone else waits.
const max_parcels_per_transect = 1_000

pub type Coast {
  pub readonly transects: Map<Name, Transect> = Map(),
  pub readonly parcels: Parcels = Parcels.new(),
}
  // No parcel has a date from older data.
  claim every _, parcel in @parcels.by_name { is_current(parcel, @transects) }

spec fn is_current(parcel: Parcel, transects: Map<Name, Transect>) -> Bool {
  if transects.get(parcel.registration.transect)?.forecast is some(forecast) {
    parcel.date == forecast.warning_day(parcel.registration.setback)
  } else {
    parcel.date is none
  }
}

// This joins the pieces. Once a parcel's transect has surveys, the line and band of those in use
// decide its date, and no officer is warned after the day on which either reaches the setback.
pub proof fn no_warning_is_late(coast: Coast, name: Name, parcel: Parcel, transect: Transect) {
  require coast.parcels.by_name.get(name) == parcel
  require coast.transects.has(parcel.registration.transect)
  require identical(coast.transects[parcel.registration.transect], transect)

  spec setback = parcel.registration.setback
  claim (transect.forecast is none) == transect.surveys.is_empty()
  claim if transect.forecast is some(forecast) { forecast.is_fit_to(transect.used_surveys()) }
  claim if transect.forecast is some(forecast) and forecast.warning_day(setback) returns _ {
    every day in forecast.newest.day..=last_day {
      if forecast.center_reaches(setback, day) or forecast.edge_reaches(setback, day) {
        parcel.date is some(date) and date <= day
      }
    }
  }
}

// No parcel looks safe when nobody knows. `never` takes two surveys, whose line and band both stay
// clear of the setback, and the other two words mean just what README.md says.
pub proof fn never_takes_two_surveys(coast: Coast, name: Name, parcel: Parcel) {
  require coast.parcels.by_name.get(name) == parcel
  require date_for(coast.transects, parcel.registration) returns _

  spec setback = parcel.registration.setback
  spec found = coast.transects.get(parcel.registration.transect)
  spec outlook = Outlook.of(parcel.date, coast.survey_count(parcel.registration.transect))
  claim if parcel.date is some(date) { outlook == :on(date) }
  claim (outlook is :unsurveyed) == ((found?.surveys.size else 0) == 0)
  claim (outlook is :undetermined)
    == (found is some(transect)
      and transect.surveys.size == 1
      and transect.surveys[0].position > setback)
  claim if outlook is :never {
    found is some(transect)
      and transect.used_surveys().size >= 2
      and transect.forecast is some(forecast)
      and forecast.is_fit_to(transect.used_surveys())
      and forecast.newest.position > setback
      and every day in forecast.newest.day..=last_day {
        not forecast.center_reaches(setback, day) and not forecast.edge_reaches(setback, day)
      }
  }

  if found is some(transect) and transect.forecast is some(forecast) {
    prove forecast.is_fit_to(transect.used_surveys())
    if transect.surveys.size == 1 {
      one_survey_gives_no_date(forecast, transect.surveys, setback)
    }
  }
}

pub fn Coast.new() -> Coast { Coast {} }

fn date_for(transects: Map<Name, Transect>, registration: Registration) -> Day? {
  transect = try transects.get(registration.transect)
  (try transect.forecast).warning_day(registration.setback)
}

// ## Surveys and breaks

pub spec fn Coast.has_survey(self, transect: Name, survey: Survey) -> Bool {
  @transects.get(transect) is some(found) and found.surveys.has(survey)
}

pub spec fn Coast.has_break(self, transect: Name, mark: Break) -> Bool {
  @transects.get(transect) is some(found) and found.breaks.has(mark)
}

// What a crew's change did, for its reply and the log.
pub data Report {
  transect: Name,
  count: Size,  // The transect's number of surveys, or for a break, the number that it now uses.
  lost: LostSurvey?,
  moves: List<Move>,
}

pub fn Coast.change_transect(edit self, name: Name, change: Change, today: Day) -> Report {
  if change is :retract(_) | :remove_break(_) and not @transects.has(name) { fail Refusal.missing }
  count_before = @survey_count(name)
  lost = @transects.get(name)?.lost_by(change)

  @transects.get_or_insert(name, Transect.new()).apply(change)
  if @transects[name].is_empty() { @transects.swap_remove(name) }
  moves = update_dates(edit @parcels, @transects, name, count_before, today)

  count = match change {
    :survey(_) | :retract(_) => @survey_count(name)
    :mark_break(_) | :remove_break(_) => @used_count(name)
  }

  Report { transect: name, count, lost, moves }
}

// The parcels are the same, and one loses its acknowledgment just if its date has moved.
pub spec fn only_dates_moved(before: Parcels, after: Parcels) -> Bool {
  (every name, _ in after.by_name { before.by_name.has(name) })
    and every name, was in before.by_name {
      after.by_name.get(name) is some(now)
        and now.registration == was.registration
        and now.notice == was.notice
        and now.is_acknowledged == (was.is_acknowledged and now.date == was.date)
    }
}

// The moves are true, and each date that has changed is among them, once. A date that's missing has
// the word for the transect's number of surveys at the time.
pub spec fn are_the_moves(
  moves: [Move],
  before: Parcels,
  after: Parcels,
  count_before: Size,
  count_after: Size,
) -> Bool {
  (every move in moves {
    before.by_name.get(move.parcel) is some(was)
      and after.by_name.get(move.parcel) is some(now)
      and was.date != now.date
      and move.from == Outlook.of(was.date, count_before)
      and move.to == Outlook.of(now.date, count_after)
  })
    and every name, was in before.by_name {
      after.by_name.get(name)?.date == was.date or moves.count(move => move.parcel == name) == 1
    }
}

fn update_dates(
  edit parcels: Parcels,
  transects: Map<Name, Transect>,
  changed: Name,
  count_before: Size,
  today: Day,
) -> List<Move> {
  proved require every _, parcel in parcels.by_name {
    parcel.registration.transect == changed or is_current(parcel, transects)
  }

  claim every _, parcel in parcels.by_name { is_current(parcel, transects) }
  claim only_dates_moved(old parcels, parcels)
  claim are_the_moves(
    result,
    old parcels,
    parcels,
    count_before,
    transects.get(changed)?.surveys.size else 0,
  )

  moves = moves_on(parcels, transects, changed, count_before)
  parcels.move_dates(moves, today)
  moves
}

spec fn is_right_move(
  move: Move,
  parcel: Parcel,
  transects: Map<Name, Transect>,
  count_before: Size,
  count: Size,
) -> Bool {
  move.to.date() != parcel.date
    and is_current(Parcel { ..parcel, date: move.to.date() }, transects)
    and move.from == Outlook.of(parcel.date, count_before)
    and move.to == Outlook.of(move.to.date(), count)
}

// Returns the moves that would bring the dates on one transect up to date.
fn moves_on(
  parcels: Parcels,
  transects: Map<Name, Transect>,
  changed: Name,
  count_before: Size,
) -> List<Move> {
  claim every move in result {
    parcels.by_name.get(move.parcel) is some(parcel)
      and is_right_move(
        move,
        parcel,
        transects,
        count_before,
        transects.get(changed)?.surveys.size else 0,
      )
  }

  claim every name, parcel in parcels.by_name {
    parcel.registration.transect != changed
      or is_current(parcel, transects)
      or result.count(move => move.parcel == name) == 1
  }

  count = transects.get(changed)?.surveys.size else 0
  var moves = List<Move>()
  names = parcels.names_on(changed)
  for at, name in names {
    invariant every move in moves {
      parcels.by_name.get(move.parcel) is some(parcel)
        and is_right_move(move, parcel, transects, count_before, count)
    }

    invariant every each: Name {
      moves.count(move => move.parcel == each)
        == Int(names[..at].has(each) and not is_current(parcels.by_name[each], transects))
    }

    parcel = parcels.by_name[name]
    date = date_for(transects, parcel.registration)
    if date != parcel.date {
      from = Outlook.of(parcel.date, count_before)
      moves.push(Move { parcel: name, from, to: Outlook.of(date, count) })
    }
  }

  moves
}

pub fn Coast.survey_count(self, transect: Name) -> Size {
  @transects.get(transect)?.surveys.size else 0
}

pub fn Coast.surveys_after(
  self,
  transect: Name,
  after: Day?,
  max_count: Size,
) -> List<ListedSurvey> {
  @transects.get(transect)?.surveys_after(after, max_count) else []
}

fn Coast.used_count(self, transect: Name) -> Size {
  @transects.get(transect)?.used_surveys().size else 0
}

pub spec fn Coast.has_break_states(self, transect: Name, states: [(Break, BreakState)]) -> Bool {
  if @transects.get(transect) is some(found) {
    found.has_break_states(states)
  } else {
    states.is_empty()
  }
}

pub fn Coast.break_states(self, transect: Name) -> List<(Break, BreakState)> {
  @transects.get(transect)?.break_states() else []
}

// ## Parcels

// Repeating a registration changes nothing, so an officer can safely send it again.
pub fn Coast.register(edit self, name: Name, registration: Registration) {
  if @parcels.by_name.get(name) is some(parcel) {
    if parcel.registration != registration { fail Refusal.exists }
    return
  }

  if @parcels.count_on(registration.transect) >= max_parcels_per_transect { fail Refusal.many }
  @parcels.add(name, Parcel { registration, date: date_for(@transects, registration) })
}

pub fn Coast.withdraw(edit self, officer: Str, name: Name, today: Day) {
  claim succeeds == ((old @parcels.by_name).get(name)?.registration.officer == officer)
  claim if succeeds { not @parcels.by_name.has(name) }
  claim @parcels.differs_only_in(old @parcels, name)

  @check_owner(officer, name)
  @parcels.change(name, none, today)
}

// The date has to match, so that a late reply to one warning can't silence a newer one. It has
// to be due, or the ACK would silence a warning before its time.
pub fn Coast.acknowledge(edit self, officer: Str, name: Name, date: Day, today: Day) {
  @check_owner(officer, name)
  parcel = @parcels.by_name[name]
  if parcel.date != date { fail Refusal.stale }
  is_due = @parcels.is_due(Deadline { officer, date, parcel: name }, today)
  if not parcel.is_acknowledged and not is_due { fail Refusal.future }
  @parcels.change(name, Parcel { ..parcel, is_acknowledged: true }, today)
}

pub fn Coast.set_notice(edit self, officer: Str, name: Name, notice: Notice, today: Day) {
  @check_owner(officer, name)
  @parcels.change(name, Parcel { ..@parcels.by_name[name], notice }, today)
}

fn Coast.check_owner(self, officer: Str, name: Name) {
  parcel = @parcels.by_name.get(name) else fail Refusal.missing
  if parcel.registration.officer != officer { fail Refusal.denied }
}

pub fn Coast.explain(self, name: Name) -> Explanation? {
  parcel = try @parcels.by_name.get(name)
  transect = parcel.registration.transect
  Explanation {
    parcel,
    forecast: @transects.get(transect)?.forecast,
    survey_count: @survey_count(transect),
    breaks: @break_states(transect),
  }
}

// ## Snapshots

// Forecasts and indexes aren't saved, and dates are worked out again as their rows are read.
//
// A transect has two kinds of row because breaks came later, and got a case of their own so that
// saved rows would read as they did. One without breaks is still saved in the first kind.
pub type Row is Bytes =
  | transect(name: Name, surveys: List<Survey>)
  | parcel(name: Name, parcel: Parcel)
  | transect_with_breaks(name: Name, surveys: List<Survey>, breaks: List<Break>)

spec fn Row.holds(self, transect: Transect) -> Bool {
  match self {
    :transect(_, surveys) => transect.surveys == surveys and transect.breaks.is_empty()
    :transect_with_breaks(_, surveys, breaks) =>
      transect.surveys == surveys and transect.breaks == breaks
    :parcel(_, _) => false
  }
}

fn Coast.restore_transect(edit self, name: Name, take transect: Transect) {
  count_before = @survey_count(name)
  @transects[name] = transect

  // A snapshot has its transects ahead of its parcels, so no date moves and any day will do.
  _ = update_dates(edit @parcels, @transects, name, count_before, today: first_day)
}

pub Coast is state_machine.InRows {
  Row = Row

  fn each_row(self, save: fn(take Row)) {
    for name, transect in @transects {
      if transect.breaks.is_empty() {
        save(:transect(name, transect.surveys))
      } else {
        save(:transect_with_breaks(name, transect.surveys, transect.breaks))
      }
    }

    for name, parcel in @parcels.by_name { save(:parcel(name, parcel)) }
  }

  fn restore(edit self, row: Row) {
    claim if row is :transect(name, _) | :transect_with_breaks(name, _, _) {
      @transects.get(name) is some(transect)
        and row.holds(transect)
        and only_dates_moved(old @parcels, @parcels)
        and every other: Name {
          other == name or @transects.get(other) == (old @transects).get(other)
        }
    }

    // If other rules give the parcel another date, that's a new warning.
    claim if row is :parcel(name, was) {
      identical(@transects, old @transects)
        and @parcels.differs_only_in(old @parcels, name)
        and @parcels.by_name.get(name) is some(now)
        and now.registration == was.registration
        and now.notice == was.notice
        and now.is_acknowledged == (was.is_acknowledged and now.date == was.date)
    }

    match row {
      :transect(name, surveys) => @restore_transect(name, Transect.of(surveys, []))
      :transect_with_breaks(name, surveys, breaks) =>
        @restore_transect(name, Transect.of(surveys, breaks))
      :parcel(name, parcel) => {
        if @parcels.by_name.has(name) { panic("a snapshot has one row for each parcel") }
        date = date_for(@transects, parcel.registration)
        @parcels.add(name, Parcel {
          ..parcel,
          date,
          is_acknowledged: parcel.is_acknowledged and date == parcel.date,
        })
      }
    }
  }
}

// A snapshot brings back every survey, break and parcel, with its date, its notice and its
// acknowledgment, and nothing else. The server doesn't call this. It's here to be proved.
pub fn survives_snapshot(coast: Coast) -> ProofOnly<Bool> {
  claim result

  restored = restore_rows(rows_of(coast), coast)
  proof_only(
    every name: Name {
      restored.transects.get(name) == coast.transects.get(name)
        and restored.parcels.by_name.get(name) == coast.parcels.by_name.get(name)
    }
  )
}
