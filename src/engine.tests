// Compares the engine with a plain model, which keeps no forecasts, indexes or queue, and works
// each date out afresh. It shares Forecast with the engine, which forecast.tests checks.
import ./coast { Row }
import ./forecast { Forecast, max_surveys }
import ./old_logs { CommandV1 }
import ./parcels { Move, start_of_queue }
import ./replies
import ./values { Distance, Meters, first_day }

// There are few of each thing, so that random steps often meet.
type Beach = north | south
type Lot = inn | camp | farm
type Officer = ann | bob
type Week = Int where 0 <= it <= 7
type Cause = jetty | fill
type Level = Int where 0 <= it <= 5

type Step =
  | survey(Beach, Week, Level)
  | retract(Beach, Week)
  | mark_break(Beach, Week, Cause)
  | remove_break(Beach, Week)
  | register(Officer, Lot, Beach, Level)
  | withdraw(Officer, Lot)
  | acknowledge(Officer, Lot, is_current: Bool, today: Week?)  // An older build logged no day.
  | set_notice(Officer, Lot, notice: Week)
  | restart

data Plot { registration: Registration, has_heard: Bool = false, notice: Int = 0 }

data Model {
  surveys: Map<(Name, Day), Distance> = Map(),
  breaks: Map<(Name, Day), Name> = Map(),
  plots: Map<Name, Plot> = Map(),
}

// The surveys are in the order that they came, unlike the engine's.
fn Model.surveys_from(self, transect: Name, start: Day) -> List<Survey> {
  var surveys = List<Survey>()
  for (beach, day), position in @surveys {
    if beach == transect and day >= start { surveys.push(Survey { day, position }) }
  }

  surveys
}

// The latest break with at least five surveys dated on or after it.
fn Model.in_force(self, transect: Name) -> Day? {
  @breaks.keys()
    .filter(((beach, day)) => beach == transect and @surveys_from(beach, day).size >= 5)
    .map(((_, day)) => day)
    .max()
}

fn Model.used(self, transect: Name) -> List<Survey> {
  @surveys_from(transect, @in_force(transect) else first_day)
}

fn Model.date(self, lot: Name) -> Day? {
  registration = (try @plots.get(lot)).registration
  (try Forecast.of(@used(registration.transect))).warning_day(registration.setback)
}

fn Model.outlook(self, lot: Name) -> Outlook {
  if @date(lot) is some(date) { return :on(date) }
  match @surveys_from(@plots[lot].registration.transect, first_day) {
    [] => :unsurveyed
    [_] => :undetermined
    else => :never
  }
}

fn Model.queue(self, officer: Str) -> List<(Day, Text)> {
  var queue = List<(Day, Text)>()
  for lot, plot in @plots {
    if plot.registration.officer == officer and not plot.has_heard and @date(lot) is some(date) {
      queue.push((date, lot))
    }
  }

  queue.sorted()
}

// A warning is due if it, or one behind it in its officer's queue, is due by its own notice.
fn Model.is_due(self, lot: Name, today: Day) -> Bool {
  queue = @queue(@plots[lot].registration.officer)
  at = queue.find_where(((_, each)) => each == lot) else return false
  queue[at..].any(((date, each)) => date - today <= @plots[each].notice)
}

fn Model.owns(self, officer: Str, lot: Name) -> Bool {
  @plots.get(lot)?.registration.officer == officer
}

// Returns whether the command is accepted. The oldest builds only logged an ACK that wasn't early.
fn Model.apply(edit self, dated: DatedCommand, is_old_ack: Bool) -> Bool {
  match dated.command {
    :change(beach, :survey(survey)) => @surveys[(beach, survey.day)] = survey.position
    :change(beach, :retract(day)) => return @surveys.swap_remove((beach, day)) is not none
    :change(beach, :mark_break(mark)) => @breaks[(beach, mark.day)] = mark.cause
    :change(beach, :remove_break(day)) => return @breaks.swap_remove((beach, day)) is not none
    :register(lot, registration) =>
      return @plots.get_or_insert(lot, Plot { registration }).registration == registration
    :withdraw(officer, lot) => {
      if not @owns(officer, lot) { return false }
      @plots.swap_remove(lot)
    }
    :acknowledge(officer, lot, date) => {
      if not @owns(officer, lot) or @date(lot) != date { return false }
      if is_old_ack or @is_due(lot, dated.today) { @plots[lot].has_heard = true }
      return @plots[lot].has_heard
    }
    :set_notice(officer, lot, notice) => {
      if not @owns(officer, lot) { return false }
      @plots[lot].notice = notice
    }
  }

  true
}

fn Step.command(self, model: Model) -> Command? {
  match self {
    :survey(beach, week, level) => :change(beach.name, :survey(Survey {
      day: 7 * week,
      position: Meters.units(20 + level - 2 * week),
    }))
    :retract(beach, week) => :change(beach.name, :retract(7 * week))
    :mark_break(beach, week, cause) =>
      :change(beach.name, :mark_break(Break { day: 7 * week, cause: cause.name }))
    :remove_break(beach, week) => :change(beach.name, :remove_break(7 * week))
    :register(officer, lot, beach, level) => :register(lot.name, Registration {
      officer: officer.name,
      transect: beach.name,
      setback: Meters.units(4 * level),
    })
    :withdraw(officer, lot) => :withdraw(officer.name, lot.name)
    :acknowledge(officer, lot, is_current, _) => {
      date: Day = (model.date(lot.name) else 0) - if is_current { 0 } else { 1 }
      :acknowledge(officer.name, lot.name, date)
    }
    :set_notice(officer, lot, notice) => :set_notice(officer.name, lot.name, 7 * notice)
    :restart => none
  }
}

fn on(today: Day, take command: Command) -> DatedCommand { DatedCommand { command, today } }

// Of the model's answers, only an ACK's depends on the day.
fn Step.dated_command(self, model: Model) -> DatedCommand? {
  match (self, try @command(model)) {
    (:acknowledge(_, _, _, none), :acknowledge(officer, lot, date)) =>
      bytes.try_decode<DatedCommand>(bytes.encode(CommandV1.acknowledge(officer, lot, date)))
        else panic("an old ACK reads back")
    (:acknowledge(_, _, _, some(week)), command) => on(7 * week, command)
    (_, command) => on(0, command)
  }
}

fn from_snapshot(coast: Coast) -> Coast {
  var restored = Coast.new()
  coast.each_row(row => {
    restored.restore(bytes.try_decode<Row>(bytes.encode(row)) else panic("a row reads back"))
  })

  restored
}

fn expect_same_record(coast: Coast, model: Model, transect: Name) {
  used = model.used(transect)
  surveys = model.surveys_from(transect, first_day)
    .sorted_by(survey => survey.day)
    .map(survey => ListedSurvey { survey, is_used: used.has(survey) })
  expect look_up(coast, :surveys(transect, none)) == :surveys(surveys)
  for after in [-1, 0, 20, 21, 49] {
    expect coast.surveys_after(transect, after, 3)
      == surveys.filter(listed => listed.survey.day > after).first_items(3)
  }

  var breaks = List<(Break, BreakState)>()
  for (beach, day), cause in model.breaks {
    state: BreakState = match model.in_force(beach) {
      some(start) if day == start => :in_force
      some(start) if day < start => :past
      else => :waiting
    }

    if beach == transect { breaks.push((Break { day, cause }, state)) }
  }

  expect look_up(coast, :breaks(transect)) == :breaks(breaks.sorted_by(((mark, _)) => mark.day))
}

fn expect_same_state(coast: Coast, model: Model) {
  for beach in Beach.all { expect_same_record(coast, model, beach.name) }
  for lot in Lot.all {
    expect coast.parcels.by_name.get(lot.name)?.date == model.date(lot.name)
    expect coast.parcels.by_name.get(lot.name)?.notice == model.plots.get(lot.name)?.notice
  }

  for officer in Officer.all {
    queue = model.queue(officer.name)
    :deadlines(listed) =
      look_up(coast, :queue(start_of_queue(officer.name))) else panic("that query finds a page")
    expect listed.map(deadline => (deadline.date, deadline.parcel)) == queue
    for at, deadline in listed {
      expect coast.parcels.deadlines_after(deadline, 1) == listed[at + 1..].first_items(1)
    }

    for today in [0, 14, 28, 60] {
      :due(due) =
        look_up(coast, :next_due(officer.name, today)) else panic("that query finds what's due")
      expect due?.deadline.parcel
        == queue.first_items(1).first_where(((_, lot)) => model.is_due(lot, today))?.1

      // Whatever would be offered without notice still is.
      if queue.first_where(((date, _)) => date <= today) is some((_, lot)) {
        expect due?.deadline.parcel == lot
      }
    }
  }
}

fn expect_agreement(steps: [Step]) {
  var coast = Coast.new(), model = Model {}
  for step in steps {
    if step.dated_command(model) is some(dated) {
      before = copy model
      was_accepted = model.apply(dated, is_old_ack: step is :acknowledge(_, _, _, none))
      moved = before.plots.keys()
        .filter(lot => model.plots.has(lot) and model.date(lot) != before.date(lot))
      for lot in moved { model.plots[lot].has_heard = false }

      answer: Answer? = execute(edit coast, dated) catch _ { none }
      expect (answer is not none) == was_accepted
      if answer is some(:changed(report)) {
        expect report.count
          == if step is :mark_break(_, _, _) | :remove_break(_, _) {
            model.used(report.transect).size
          } else {
            model.surveys_from(report.transect, first_day).size
          }

        expect report.moves.sorted_by(move => move.parcel[..]) == moved.sorted()
          .map(lot => Move { parcel: lot, from: before.outlook(lot), to: model.outlook(lot) })
      }
    } else {
      coast = from_snapshot(coast)
    }

    expect_same_state(coast, model)
  }
}

test "the engine agrees with a plain model" (steps: List<Step>) { expect_agreement(steps) }

// Random steps seldom give a break five surveys, so this starts with one that has just enough.
test "the engine agrees with the model once a break is in force" (
  levels: [Level; 8],
  steps: List<Step>,
) {
  var opening: List<Step> = [:register(:ann, :inn, :north, 0), :mark_break(:north, 3, :jetty)]
  for week in 0..8 { opening.push(:survey(:north, week, levels[week])) }
  expect_agreement(opening + [:acknowledge(:ann, :inn, true, none)] + steps)
}

// Random steps seldom put several dates in one queue, so this starts with three, which may tie.
fn full_queue(lots: [(Beach, Level, Week); 3]) -> List<Step> {
  var steps = List<Step>()
  for beach in Beach.all { steps += [:survey(beach, 0, 2), :survey(beach, 1, 2)] }
  for at, (beach, level, notice) in lots {
    steps += [:register(:ann, Lot.all[at], beach, level), :set_notice(:ann, Lot.all[at], notice)]
  }

  steps
}

test "the engine agrees with the model when a queue's parcels have different notice" (
  lots: [(Beach, Level, Week); 3],
  steps: List<Step>,
) {
  expect_agreement(full_queue(lots) + steps)
}

// A watcher may look after any two steps, and tells a new offer from an old one by comparing them.
test "an offer is the same as an earlier one just if it has stood ever since" (
  lots: [(Beach, Level, Week); 3],
  steps: List<Step>,
  today: Week,
) {
  var coast = Coast.new(), offers: List<Warning?> = [none]
  for step in full_queue(lots) + steps {
    command: Command = match step {
      :acknowledge(officer, lot, _, _) => {
        date = coast.parcels.by_name.get(lot.name)?.date else continue
        :acknowledge(officer.name, lot.name, date)
      }
      else => step.command(Model {}) else continue
    }

    _ = execute(edit coast, on(7 * today, command)) catch _ { continue }
    offer = coast.parcels.next_due("ann", 7 * today)
    previous = offers[offers.size - 1]
    expect if offer?.deadline == previous?.deadline {
      offer == previous
    } else {
      offer is none or not offers.has(offer)
    }

    offers.push(offer)
  }
}

test "a survey that an older build saved from before 1700 stays, and can be listed and retracted" {
  var coast = Coast.new()
  coast.restore(:transect("old", [Survey { day: first_day, position: 88 }]))
  coast = from_snapshot(coast)
  expect replies.for_finding(look_up(coast, :surveys("old", none)))
    == "OK 1\n0000-01-01 88.000 used"
  expect look_up(coast, :surveys("old", first_day)) == :surveys([])
  expect replies.for_answer(execute(edit coast, on(0, :change("old", :retract(first_day)))))
    == "OK 0"
}

test "a full transect refuses more, and can still be corrected" {
  var coast = Coast.new()
  coast.restore(:transect("north", List.filled_by(max_surveys, day => Survey { day, position: 9 })))
  expect execute(edit coast, on(0, :change("north", :survey(Survey {
    day: -1,
    position: 9,
  })))) fails :many

  expect coast.survey_count("north") == 100_000
  expect execute(edit coast, on(0, :change("north", :survey(Survey { day: 0, position: 8 }))))
      is :changed(report)
    and report.count == 100_000

  registration = Registration { officer: "ann", transect: "north", setback: 9 }
  for i in 0..1_000 { coast.register("lot-{i}", registration) }
  expect coast.register("inn", registration) fails :many
  coast.withdraw("ann", "lot-7", 0)
  coast.register("inn", registration)
}

test "when memory is short, only a survey, a break or a registration is refused" {
  registration = Registration { officer: "ann", transect: "north", setback: 9 }
  expect adds_data(on(0, :change("north", :survey(Survey { day: 0, position: 9 }))))
  expect adds_data(on(0, :register("inn", registration)))
  expect adds_data(on(0, :change("north", :mark_break(Break { day: 0, cause: "fill" }))))
  expect not adds_data(on(0, :change("north", :retract(0))))
  expect not adds_data(on(0, :change("north", :remove_break(0))))
  expect not adds_data(on(0, :withdraw("ann", "inn")))
  expect not adds_data(on(0, :acknowledge("ann", "inn", 0)))
  expect not adds_data(on(0, :set_notice("ann", "inn", 90)))
}

// WHY's figures are floats, which no proof covers.
test "a parcel can be explained whatever its surveys are" (
  surveys: List<Survey>,
  setback: Distance,
) {
  var coast = Coast.new()
  coast.register("inn", Registration { officer: "ann", transect: "north", setback })
  for survey in surveys {
    _ = coast.change_transect("north", :survey(survey), 0)
    lines = (try coast.explain("inn")).lines()
    expect lines.size == 11
    expect lines[9..].all(line => not line.contains("NaN") and not line.contains("inf"))
  }
}

type Millimeters = Int where -3 <= it <= 3

// The shoreline stays near the baseline for years, so the rate and the band are often near zero.
test "each of WHY's figures is written as the nearest millimeter would be" (
  positions: List<Millimeters>,
  setback: Millimeters,
) {
  var coast = Coast.new()
  registration = Registration { officer: "ann", transect: "north", setback: Meters.units(setback) }
  coast.register("inn", registration)
  for at, position in positions {
    survey = Survey { day: 1_000 * at, position: Meters.units(position) }
    _ = coast.change_transect("north", :survey(survey), 0)
    why = try coast.explain("inn")
    forecast = try why.forecast
    (central, half_width) = forecast.estimate(why.parcel.date else forecast.newest.day)
    exact = [forecast.retreat_per_year(), central - half_width, central, central + half_width]
    lines = why.lines()
    figures = lines[9].words().list()[1..] + lines[10].words().list()[2..]

    // One survey gives no rate.
    for i in (if at == 0 { 1 } else { 0 })..4 {
      meters = Meters.read(figures[i]) else panic("a figure is a number")
      expect figures[i] == "{meters}"
      expect (F64(meters.units) - 1_000.0 * exact[i]).abs() < 0.500_001
    }
  }
}
