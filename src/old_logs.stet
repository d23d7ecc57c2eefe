// What only older builds' logs need: the commands as those builds saved them, and what each means
// today. They're converted as they're read, so no other code meets them. Don't change these types.
must only panic explicitly

import bytes { Bytes }
import ./breaks { Break }
import ./engine { Command, DatedCommand }
import ./parcels { Registration }
import ./values { Day, Name, Notice, Survey, first_day }

// Version 1 was a command alone. Once there was notice, an ACK or a NOTICE had the day inside it.
pub type CommandV1 is Bytes =
  | survey(transect: Name, survey: Survey)
  | retract(transect: Name, day: Day)
  | register(parcel: Name, registration: Registration)
  | withdraw(officer: Text, parcel: Name)
  | acknowledge(officer: Text, parcel: Name, date: Day)
  | mark_break(transect: Name, mark: Break)
  | remove_break(transect: Name, day: Day)
  | acknowledge_if_due(officer: Text, parcel: Name, date: Day, today: Day)
  | set_notice(officer: Text, parcel: Name, notice: Notice, today: Day)

// Version 2 put the day beside every command, even one that had the same day inside it.
pub data DatedCommandV2 { command: CommandV1, today: Day? }

pub DatedCommandV2 is Bytes {
  is_saved = true
  version = 2

  fn upgrade(take old: CommandV1) -> DatedCommandV2 { DatedCommandV2 { command: old, today: none } }
}

pub fn DatedCommandV2.upgraded(take self) -> DatedCommand {
  // The oldest kind of ACK is due, so it's accepted just if it was then. The other keeps its day.
  claim if old @command is :acknowledge(officer, parcel, date) {
    result.command == :acknowledge(officer, parcel, date) and result.today >= date
  }

  claim if old @command is :acknowledge_if_due(officer, parcel, date, today) {
    result.command == :acknowledge(officer, parcel, date) and result.today == today
  }

  DatedCommand { today: @day(), command: @command.upgraded() }
}

fn DatedCommandV2.day(self) -> Day {
  match @command {
    :acknowledge_if_due(_, _, _, today) | :set_notice(_, _, _, today) => today

    // Those builds refused an early ACK before it was logged, so its own date had come.
    :acknowledge(_, _, date) => date

    // For the rest, the day only decides whether a watcher is sent a warning again. These are run
    // at a start, before anyone watches, so any day will do.
    else => @today else first_day
  }
}

fn CommandV1.upgraded(take self) -> Command {
  match take self {
    :survey(transect, survey) => :change(transect, :survey(survey))
    :retract(transect, day) => :change(transect, :retract(day))
    :mark_break(transect, mark) => :change(transect, :mark_break(mark))
    :remove_break(transect, day) => :change(transect, :remove_break(day))
    :register(parcel, registration) => :register(parcel, registration)
    :withdraw(officer, parcel) => :withdraw(officer, parcel)
    :acknowledge(officer, parcel, date) | :acknowledge_if_due(officer, parcel, date, _) =>
      :acknowledge(officer, parcel, date)
    :set_notice(officer, parcel, notice, _) => :set_notice(officer, parcel, notice)
  }
}
