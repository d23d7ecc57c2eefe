// Parses a line into a request, if its caller may make it. README.md lists the commands.
import time
import ./breaks { Break }
import ./engine { Command, Query }
import ./parcels { Deadline, Registration }
import ./refusal { Refusal }
import ./sign_in { Caller }
import ./values { Day, Distance, Meters, Name, Notice, Survey }

const first_survey_day = time.Date { year: 1700, month: 1, day: 1 }.day_number()

pub type Request = command(Command) | query(Query) | watch(officer: Text)

spec fn is_officer(caller: Caller, name: Str) -> Bool {
  caller.role is :officer and caller.name == name
}

pub fn parse(line: [u8], caller: Caller, today: Day) -> Request {
  // Only a crew changes surveys or breaks, and an officer acts and listens only in their own name.
  // No survey or break is dated after today.
  claim if succeeds {
    match result {
      :command(:change(_, :survey(survey))) => caller.role is :crew and survey.day <= today
      :command(:change(_, :mark_break(mark))) => caller.role is :crew and mark.day <= today
      :command(:change(_, :retract(_) | :remove_break(_))) => caller.role is :crew
      :command(:register(_, registration)) => is_officer(caller, registration.officer)
      :command(:withdraw(officer, _) | :acknowledge(officer, _, _) | :set_notice(officer, _, _)) =>
        is_officer(caller, officer)
      :watch(officer) => is_officer(caller, officer)
      :query(:queue(after)) => is_officer(caller, after.officer)
      :query(:why(_)) => caller.role is :officer
      :query(:surveys(_, _) | :breaks(_)) => true
      :query(:next_due(_, _) | :parcel_counts) => false
    }
  }

  // No new survey is dated before 1700-01-01.
  claim if succeeds and result is :command(:change(_, :survey(survey))) { survey.day >= -98_615 }

  text = line.utf8() else fail Refusal.unknown
  match text.words().list() {
    ["SURVEY", transect, day, position] => {
      caller.check_is(:crew)
      survey = Survey { day: parse_survey_day(day, today), position: parse_distance(position) }
      :command(:change(parse_name(transect), :survey(survey)))
    }
    ["RETRACT", transect, day] => {
      caller.check_is(:crew)
      :command(:change(parse_name(transect), :retract(parse_day(day))))
    }
    ["BREAK", transect, day, cause] => {
      caller.check_is(:crew)
      mark = Break { day: parse_past_day(day, today), cause: parse_name(cause) }
      :command(:change(parse_name(transect), :mark_break(mark)))
    }
    ["UNBREAK", transect, day] => {
      caller.check_is(:crew)
      :command(:change(parse_name(transect), :remove_break(parse_day(day))))
    }
    ["SURVEYS", transect] => :query(:surveys(parse_name(transect), none))
    ["SURVEYS", transect, after] => :query(:surveys(parse_name(transect), parse_day(after)))
    ["BREAKS", transect] => :query(:breaks(parse_name(transect)))
    ["REGISTER", parcel, transect, setback] => {
      registration = Registration {
        officer: caller.officer_name(),
        transect: parse_name(transect),
        setback: parse_distance(setback),
      }

      :command(:register(parse_name(parcel), registration))
    }
    ["WITHDRAW", parcel] => :command(:withdraw(caller.officer_name(), parse_name(parcel)))
    ["NOTICE", parcel, days] =>
      :command(:set_notice(caller.officer_name(), parse_name(parcel), parse_notice(days)))
    ["QUEUE"] => :query(:queue(parcels.start_of_queue(caller.officer_name())))
    ["QUEUE", date, parcel] => :query(:queue(parse_deadline(caller, date, parcel)))
    ["WHY", parcel] => {
      caller.check_is(:officer)
      :query(:why(parse_name(parcel)))
    }
    ["WATCH"] => :watch(caller.officer_name())
    ["ACK", date, parcel] =>
      :command(:acknowledge(caller.officer_name(), parse_name(parcel), parse_day(date)))
    else => fail Refusal.unknown
  }
}

fn parse_deadline(caller: Caller, date: Str, parcel: Str) -> Deadline {
  Deadline { officer: caller.officer_name(), date: parse_day(date), parcel: parse_name(parcel) }
}

fn parse_name(word: Str) -> Name { Name.of(word) else fail Refusal.bad }

fn parse_day(word: Str) -> Day { (time.Date.read(word) else fail Refusal.bad).day_number() }

// Projections start at the newest survey, so one from the future would put off every warning.
fn parse_past_day(word: Str, today: Day) -> Day {
  day = parse_day(word)
  if day > today { fail Refusal.future }
  day
}

// An earlier year is taken for a slip. It isn't part of Survey's type, since older builds saved
// such surveys, and those have to stay.
fn parse_survey_day(word: Str, today: Day) -> Day {
  day = parse_past_day(word, today)
  if day < first_survey_day { fail Refusal.bad }
  day
}

fn parse_notice(word: Str) -> Notice {
  Notice.of(word.parse_digits(10) else fail Refusal.bad) else fail Refusal.bad
}

fn parse_distance(word: Str) -> Distance {
  Distance.of(Meters.read(word) else fail Refusal.bad) else fail Refusal.bad
}
