// The commands and queries that reach the Coast. A state machine runs them one at a time, and
// writes each command to its log before it's answered.
must only panic explicitly

import bytes { Bytes }
import sorted
import server/state_machine
import ./breaks { Break, BreakState }
import ./by_day { has_day }
import ./coast { Coast, Report, are_the_moves, only_dates_moved }
import ./explanation { Explanation }
import ./old_logs { DatedCommandV2 }
import ./outlook { Outlook }
import ./parcels { Deadline, Parcel, Registration, Warning, registered_on }
import ./refusal { Refusal }
import ./transect { Change, ListedSurvey }
import ./values { Day, Name, Notice, Survey }

const page_size = 100

pub type Command =
  | change(transect: Name, change: Change)
  | register(parcel: Name, registration: Registration)
  | withdraw(officer: Text, parcel: Name)
  | acknowledge(officer: Text, parcel: Name, date: Day)
  | set_notice(officer: Text, parcel: Name, notice: Notice)

// What the log holds. The engine has no clock, so this day decides what's due when the command
// runs, and again if a restart replays it.
pub data DatedCommand { command: Command, today: Day }

pub DatedCommand is Bytes {
  is_saved = true
  version = 3

  fn upgrade(take old: DatedCommandV2) -> DatedCommand { old.upgraded() }
}

pub type Answer = changed(Report) | registered(Outlook) | done

pub type Query =
  | queue(after: Deadline)
  | next_due(officer: Text, today: Day)
  | why(parcel: Name)
  | surveys(transect: Name, after: Day?)
  | breaks(transect: Name)
  | parcel_counts

pub type Finding =
  | deadlines(List<Deadline>)
  | due(Warning?)
  | explanation(Explanation?)
  | surveys(List<ListedSurvey>)
  | breaks(List<(Break, BreakState)>)
  | parcel_counts(by_officer: Map<Text, Int>)

pub shared port Engine = state_machine.Machine<Coast, DatedCommand, Query, Answer, Refusal, Finding>

pub fn config() -> state_machine.Config<DatedCommand> {
  state_machine.Config<DatedCommand> { may_grow: adds_data(_) }
}

// When memory is short, only these commands are refused.
fn adds_data(dated: DatedCommand) -> Bool {
  dated.command is :change(_, :survey(_) | :mark_break(_)) | :register(_, _)
}

// Whether a transect has this survey once the command has been accepted.
spec fn Command.leaves_survey(self, before: Coast, transect: Name, survey: Survey) -> Bool {
  match self {
    :change(named, :survey(sent)) if named == transect and sent.day == survey.day => sent == survey
    :change(named, :retract(day)) if named == transect and day == survey.day => false
    else => before.has_survey(transect, survey)
  }
}

// The same, for a break.
spec fn Command.leaves_break(self, before: Coast, transect: Name, mark: Break) -> Bool {
  match self {
    :change(named, :mark_break(sent)) if named == transect and sent.day == mark.day => sent == mark
    :change(named, :remove_break(day)) if named == transect and day == mark.day => false
    else => before.has_break(transect, mark)
  }
}

spec fn DatedCommand.acknowledges(self, before: Coast, name: Name, parcel: Parcel) -> Bool {
  @command is :acknowledge(officer, named, date)
    and officer == parcel.registration.officer
    and named == name
    and parcel.date == date
    and (parcel.is_acknowledged
      or before.parcels.is_within_notice(Deadline { officer, date, parcel: name }, @today))
}

pub fn execute(edit coast: Coast, dated: DatedCommand) -> Answer {
  spec command = dated.command
  spec before = old coast.parcels.by_name

  // A panic here would end the server, and again at each restart. The exceptions are far out of
  // reach: a queue of 2^48 dates, and the recursion that multiplies very long numbers.
  claim never panics except ["deep recursion", sorted.SortedMap.count_one_more]
  claim terminates

  // The state machine undoes nothing, so a refused command has to leave everything as it was.
  claim if fails { identical(coast, old coast) }

  // A survey is refused only if it would be its transect's 100,001st, and a retraction only if
  // there's no such survey.
  claim if command is :change(name, :survey(survey)) {
    fails
      == ((old coast.transects).get(name) is some(transect)
        and transect.surveys.size == 100_000
        and not has_day(transect.surveys, survey.day))
  }

  claim if command is :change(name, :retract(day)) {
    succeeds
      == ((old coast.transects).get(name) is some(transect) and has_day(transect.surveys, day))
  }

  // An accepted survey is recorded in place of any of its day, and a retracted one is gone. No
  // other survey is lost or made up, on any transect, and so none is by a change to the breaks.
  claim if succeeds {
    every transect: Name {
      every survey: Survey {
        coast.has_survey(transect, survey) == command.leaves_survey(old coast, transect, survey)
      }
    }
  }

  // A break is refused only if it would be its transect's 101st, and a removal only if there's no
  // such break.
  claim if command is :change(name, :mark_break(mark)) {
    fails
      == ((old coast.transects).get(name) is some(transect)
        and transect.breaks.size == 100
        and not has_day(transect.breaks, mark.day))
  }

  claim if command is :change(name, :remove_break(day)) {
    succeeds
      == ((old coast.transects).get(name) is some(transect) and has_day(transect.breaks, day))
  }

  // No other break is lost or made up, even when a transect's last survey is retracted.
  claim if succeeds {
    every transect: Name {
      every mark: Break {
        coast.has_break(transect, mark) == command.leaves_break(old coast, transect, mark)
      }
    }
  }

  // A crew's command keeps every parcel, and clears an acknowledgment just if its date moves.
  claim if command is :change(_, _) { only_dates_moved(old coast.parcels, coast.parcels) }

  // A new parcel is accepted if its transect has under 1,000, and starts unacknowledged, with no
  // notice. A repeated registration is accepted too, and changes nothing.
  claim if command is :register(name, registration) {
    if before.get(name) is some(was) {
      succeeds == (was.registration == registration) and identical(coast, old coast)
    } else {
      succeeds == (registered_on(before, registration.transect) < 1_000)
        and if succeeds {
          coast.parcels.by_name.get(name) is some(now)
            and now.registration == registration
            and not now.is_acknowledged
            and now.notice == 0
        }
    }
  }

  // A parcel's own officer can always acknowledge its current date once it's due, or do so again.
  // Nobody else can, and nobody can sooner.
  claim if command is :acknowledge(_, name, _) {
    succeeds == (before.get(name) is some(was) and dated.acknowledges(old coast, name, was))
      and if succeeds {
        coast.parcels.by_name.get(name) == Parcel { ..before[name], is_acknowledged: true }
      }
  }

  // Only its own officer can set its notice, which changes neither its date nor its acknowledgment.
  claim if command is :set_notice(officer, name, notice) {
    succeeds == (before.get(name)?.registration.officer == officer)
      and if succeeds {
        coast.parcels.by_name.get(name) == Parcel { ..before[name], notice }
      }
  }

  // Its own officer can always withdraw it, and it then stays out until it's registered again.
  claim if command is :withdraw(officer, name) {
    succeeds == (before.get(name)?.registration.officer == officer)
      and if succeeds { not coast.parcels.by_name.has(name) }
  }

  // An officer's command touches no parcel but the one that it names.
  claim if command is :register(name, _)
      | :withdraw(_, name)
      | :acknowledge(_, name, _)
      | :set_notice(_, name, _) {
    coast.parcels.differs_only_in(old coast.parcels, name)
  }

  // No parcel appears unless it's registered.
  claim every name, _ in coast.parcels.by_name {
    before.has(name) or (command is :register(registered, _) and registered == name)
  }

  // Nothing silences a parcel but its own officer, who withdraws it or acknowledges that very date.
  claim every name, was in before {
    if coast.parcels.by_name.get(name) is some(now) {
      now.registration == was.registration
        and (not now.is_acknowledged
          or (was.is_acknowledged and now.date == was.date)
          or dated.acknowledges(old coast, name, now))
    } else {
      command == :withdraw(was.registration.officer, name)
    }
  }

  // A crew's answer has each date that moved, for the log. It has the transect's number of surveys,
  // or for a break, the number that are now used.
  claim if succeeds and command is :change(name, change) {
    count_before = (old coast.transects).get(name)?.surveys.size else 0
    count = coast.transects.get(name)?.surveys.size else 0
    used_count = coast.transects.get(name)?.used_surveys().size else 0
    result is :changed(report)
      and report.transect == name
      and report.count == (if change is :survey(_) | :retract(_) { count } else { used_count })
      and are_the_moves(report.moves, old coast.parcels, coast.parcels, count_before, count)
  }

  // No position vanishes unless the answer has it, for the log.
  claim if succeeds {
    every transect: Name {
      every survey: Survey {
        if (old coast).has_survey(transect, survey) and not coast.has_survey(transect, survey) {
          result is :changed(report)
            and report.transect == transect
            and report.lost?.survey == survey
        }
      }
    }
  }

  // It has no position but one that has just gone, and it says what took its place.
  claim if succeeds and result is :changed(report) and report.lost is some(lost) {
    (old coast).has_survey(report.transect, lost.survey)
      and not coast.has_survey(report.transect, lost.survey)
      and if command is :change(_, :survey(sent)) {
        lost.replacement == sent.position
      } else {
        lost.replacement is none
      }
  }

  // A registration's answer has the date that the parcel was given, or the word for having none.
  claim if succeeds and command is :register(name, registration) {
    count = coast.transects.get(registration.transect)?.surveys.size else 0
    result == :registered(Outlook.of(coast.parcels.by_name.get(name)?.date, count))
  }

  match dated.command {
    :change(transect, change) => :changed(coast.change_transect(transect, change, dated.today))
    :register(parcel, registration) => {
      coast.register(parcel, registration)
      date = coast.parcels.by_name[parcel].date
      :registered(Outlook.of(date, coast.survey_count(registration.transect)))
    }
    :withdraw(officer, parcel) => {
      coast.withdraw(officer, parcel, dated.today)
      :done
    }
    :acknowledge(officer, parcel, date) => {
      coast.acknowledge(officer, parcel, date, dated.today)
      :done
    }
    :set_notice(officer, parcel, notice) => {
      coast.set_notice(officer, parcel, notice, dated.today)
      :done
    }
  }
}

pub fn look_up(coast: Coast, query: Query) -> Finding {
  claim never panics
  claim terminates

  // QUEUE lists the officer's next 100 unacknowledged dates, in order, and skips none.
  claim if query is :queue(after) {
    result is :deadlines(page) and coast.parcels.is_page(after, 100, page)
  }

  // A feed is given the officer's earliest warning once it's due, and never a withdrawn parcel's.
  // No officer is left without a warning while any of their dates is within its notice.
  claim if query is :next_due(officer, today) {
    result is :due(offer)
      and coast.parcels.is_next_due(officer, today, offer?.deadline)
      and coast.parcels.is_never_late(officer, today, offer?.deadline)
  }

  // WHY is answered from the parcel as it stands, and from its own transect's forecast and breaks.
  claim if query is :why(name) {
    result is :explanation(found)
      and found?.parcel == coast.parcels.by_name.get(name)
      and if found is some(why) {
        why.forecast == coast.transects.get(why.parcel.registration.transect)?.forecast
          and why.survey_count
            == (coast.transects.get(why.parcel.registration.transect)?.surveys.size else 0)
          and coast.has_break_states(why.parcel.registration.transect, why.breaks)
      }
  }

  // SURVEYS lists the transect's next 100, and BREAKS all of its breaks.
  claim if query is :surveys(name, after) {
    result is :surveys(page)
      and if coast.transects.get(name) is some(transect) {
        transect.is_page(after, 100, page)
      } else {
        page.is_empty()
      }
  }

  claim if query is :breaks(name) {
    result is :breaks(states) and coast.has_break_states(name, states)
  }

  // A start is told how many parcels each officer has, dated or not, acknowledged or not.
  claim if query is :parcel_counts {
    result is :parcel_counts(counts) and coast.parcels.has_counts(counts)
  }

  match query {
    :queue(after) => :deadlines(coast.parcels.deadlines_after(after, page_size))
    :next_due(officer, today) => :due(coast.parcels.next_due(officer, today))
    :why(parcel) => :explanation(coast.explain(parcel))
    :surveys(transect, after) => :surveys(coast.surveys_after(transect, after, page_size))
    :breaks(transect) => :breaks(coast.break_states(transect))
    :parcel_counts => :parcel_counts(coast.parcels.count_by_officer())
  }
}
