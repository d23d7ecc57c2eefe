// The registered parcels, and the queue of their warning dates.
must only panic explicitly

import bytes { Bytes }
import sorted
import ./outlook { Outlook }
import ./values { Day, Distance, Name, Notice, first_day }

// What an officer says about a parcel.
pub data Registration is Bytes { officer: Text, transect: Name, setback: Distance }

// It has no date if its transect has too few surveys, or if the band never reaches its setback.
pub data Parcel is Bytes {
  registration: Registration,
  date: Day?,
  is_acknowledged: Bool = false,
  notice: Notice = 0,
}

// A place in the queue. Each officer's deadlines are together, in order of date and then of name.
pub data Deadline is Ordered { officer: Text, date: Day, parcel: Text }

// A deadline that's on offer. "Changing parcels", below, says when it gets a new serial number.
pub data Warning { deadline: Deadline, serial: u64 }

fn Parcel.deadline(self, name: Name) -> Deadline? {
  if @is_acknowledged { return none }
  Deadline { officer: @registration.officer, date: try @date, parcel: name }
}

// A deadline that has notice, in order of the day from which that makes it due.
data Trigger is Ordered { officer: Text, day: Int, date: Day, parcel: Text }

fn Parcel.trigger(self, name: Name) -> Trigger? {
  if @is_acknowledged or @notice == 0 { return none }
  date = try @date
  Trigger { officer: @registration.officer, day: date - @notice, date, parcel: name }
}

// This sorts ahead of all the officer's triggers for that day.
fn start_of_day(officer: Str, day: Int) -> Trigger {
  Trigger { officer, day, date: first_day, parcel: "" }
}

// An officer's warnings go in order of date, and then of name.
pub spec fn Deadline.is_ahead_of(self, date: Int, parcel: Str) -> Bool {
  @date < date or (@date == date and @parcel < parcel)
}

pub fn start_of_queue(officer: Str) -> Deadline {
  claim result.officer == officer
  claim every date: Day {
    every name: Name { result.is_ahead_of(date, name) }
  }

  Deadline { officer, date: first_day, parcel: "" }
}

type Queue = sorted.SortedMap<Deadline, u64>  // Its values are serials.

fn front_of(queue: Queue, officer: Str) -> Warning? {
  var entries = queue.iter().at_least(start_of_queue(officer))
  front = try entries.next()
  if front.key.officer != officer { return none }
  Warning { deadline: front.key, serial: front.value }
}

pub type Parcels {
  pub readonly by_name: Map<Name, Parcel> = Map(),
  by_transect: Map<Name, Set<Name>> = Map(),
  queue: Queue = sorted.SortedMap.new(),
  triggers: sorted.SortedMap<Trigger, ()> = sorted.SortedMap.new(),
  last_serial: u64 = 0,
}
  claim @queue.is_valid() and @triggers.is_valid()

  // The queue holds just the warnings that are still owed.
  claim every name, parcel in @by_name {
    if parcel.deadline(name) is some(deadline) { @queue.has(deadline) }
  }
  claim every entry in @queue.entries() {
    @by_name.get(entry.key.parcel) is some(parcel)
      and parcel.is_owed(entry.key.officer, entry.key.date)
  }

  // Each that has notice has one trigger, for the notice that it has now.
  claim every name, parcel in @by_name {
    if parcel.trigger(name) is some(trigger) { @triggers.has(trigger) }
  }
  claim every entry in @triggers.entries() {
    @by_name.get(entry.key.parcel) is some(parcel)
      and parcel.is_owed(entry.key.officer, entry.key.date)
      and entry.key.day == entry.key.date - parcel.notice
      and parcel.notice > 0
  }

  // Each parcel is listed under its own transect, and no other.
  claim every name, parcel in @by_name {
    @by_transect.get(parcel.registration.transect) is some(names) and names.has(name)
  }
  claim every transect, names in @by_transect {
    every name in names {
      @by_name.get(name) is some(parcel) and parcel.registration.transect == transect
    }
  }

  // So the lists' sizes can be trusted for the limit on a transect's parcels.
  claim every transect: Name {
    (@by_transect.get(transect)?.size else 0) == registered_on(@by_name, transect)
  }

pub spec fn registered_on(by_name: Map<Name, Parcel>, transect: Name) -> Int {
  by_name.entry_list().count(entry => entry.value.registration.transect == transect)
}

// The parcel is this officer's, it has this date, and the officer hasn't acknowledged that.
pub spec fn Parcel.is_owed(self, officer: Str, date: Int) -> Bool {
  @registration.officer == officer and @date is some(own) and own == date and not @is_acknowledged
}

pub spec fn Parcels.differs_only_in(self, other: Parcels, name: Name) -> Bool {
  every each: Name {
    each == name or @by_name.get(each) == other.by_name.get(each)
  }
}

pub fn Parcels.new() -> Parcels { Parcels {} }

pub fn Parcels.names_on(self, transect: Name) -> List<Name> {
  claim every name, parcel in @by_name {
    if parcel.registration.transect == transect { result.has(name) }
  }

  claim every name in result { @by_name.has(name) }
  claim every j in 0..result.size {
    every i in 0..j { result[i] != result[j] }
  }

  @by_transect.get(transect)?.keys() else []
}

pub fn Parcels.count_on(self, transect: Name) -> Size {
  claim result == registered_on(@by_name, transect)

  @by_transect.get(transect)?.size else 0
}

// Each officer with any parcels has an entry, which counts them all, and nobody else has one.
pub spec fn Parcels.has_counts(self, counts: Map<Text, Int>) -> Bool {
  (every _, parcel in @by_name { counts.has(parcel.registration.officer) })
    and every officer, count in counts {
      count > 0
        and count
          == @by_name.entry_list().count(entry => entry.value.registration.officer == officer)
    }
}

pub fn Parcels.count_by_officer(self) -> Map<Text, Int> {
  claim @has_counts(result)

  var counts = Map<Text, Int>()
  for _, parcel in @by_name { counts.increment(parcel.registration.officer) }
  counts
}

// ## Changing parcels
// A command calls `add`, `change` or `move_dates`, and that's all it has to do. They keep the queue
// and the indexes in step, and renew the serials.
//
// A watcher is sent the warning on offer unless it has the same serial as at the last look, and any
// number of commands can run between two looks. So a deadline gets a new serial:
// - when it joins the queue
// - when it's overtaken at the front, since it could be put off unnoticed while it waits
// - when a change leaves it at the front and not due, since it could be due again by the next look.
//
// Otherwise it keeps its serial. Serials aren't saved.

// This needs no day, since a new parcel can't stop a warning from being due.
pub fn Parcels.add(edit self, name: Name, take parcel: Parcel) {
  require not @by_name.has(name)

  claim @by_name.get(name) == parcel and @differs_only_in(old self, name)

  @put(name, parcel)
}

// Replaces a parcel, or removes it if `to` is none.
pub fn Parcels.change(edit self, name: Name, take to: Parcel?, today: Day) {
  require @by_name.has(name)

  claim @by_name.get(name) == to and @differs_only_in(old self, name)

  officer = copy @by_name[name].registration.officer
  @put(name, to)
  @renew_front_unless_due(officer, today)
}

// A parcel whose date was changed by a survey or a break.
pub data Move { parcel: Name, from: Outlook, to: Outlook }

// Each parcel that the moves name has a date from one of them, and no other parcel has changed. A
// new date is a new warning, even if the officer acknowledged the last one.
spec fn Parcels.has_moved(self, before: Parcels, moves: [Move]) -> Bool {
  (every name, _ in @by_name { before.by_name.has(name) }) and every name, was in before.by_name {
    @by_name.get(name) is some(now)
      and if moves.any(move => move.parcel == name) {
        now == Parcel { ..was, date: now.date, is_acknowledged: false }
          and moves.any(move => move.parcel == name and move.to.date() == now.date)
      } else {
        now == was
      }
  }
}

pub fn Parcels.move_dates(edit self, moves: [Move], today: Day) {
  proved require every move in moves { @by_name.has(move.parcel) }

  claim @has_moved(old self, moves)

  var officers = Set<Text>()
  for at, move in moves {
    invariant @has_moved(old self, moves[..at])

    parcel = Parcel { ..@by_name[move.parcel], date: move.to.date(), is_acknowledged: false }
    officers.add(parcel.registration.officer)
    @put(move.parcel, parcel)
  }

  // This waits until all the dates have moved, since a later move can keep a warning due.
  for officer in officers { @renew_front_unless_due(officer, today) }
}

// Takes the parcel as it was out of each index, and puts it back as it is now.
fn Parcels.put(edit self, name: Name, take to: Parcel?) {
  claim @by_name.get(name) == to and @differs_only_in(old self, name)

  was = if take to is some(parcel) {
    @by_name.put(name, parcel)
  } else {
    @by_name.swap_remove(name)
  }

  now: read Parcel? = @by_name.get(name)

  requeue(edit @queue, edit @last_serial, was?.deadline(name), now?.deadline(name))
  prove every entry in @queue.entries() {
    if entry.key.parcel == name {
      entry.key == now?.deadline(name)
    } else {
      (old @by_name).get(entry.key.parcel) is some(parcel)
        and parcel.is_owed(entry.key.officer, entry.key.date)
    }
  }

  if was?.trigger(name) is some(trigger) { _ = @triggers.remove(trigger) }
  if now?.trigger(name) is some(trigger) { _ = @triggers.put(trigger, ()) }

  relist(edit @by_transect, name, was?.registration.transect, now?.registration.transect)
  prove every transect: Name {
    every each: Name {
      is_listed(@by_transect, transect, each)
        == (@by_name.get(each)?.registration.transect == transect)
    }
  }
}

spec fn is_listed(by_transect: Map<Name, Set<Name>>, transect: Name, name: Name) -> Bool {
  by_transect.get(transect) is some(names) and names.has(name)
}

// Moves a name from one transect's list to another's. Either may be none.
fn relist(edit by_transect: Map<Name, Set<Name>>, name: Name, from: read Name?, to: read Name?) {
  proved require every transect: Name {
    is_listed(by_transect, transect, name) == (transect == from)
  }

  claim every transect: Name {
    every each: Name {
      is_listed(by_transect, transect, each)
        == if each == name { transect == to } else { is_listed(old by_transect, transect, each) }
    }
  }

  claim every transect: Name {
    (by_transect.get(transect)?.size else 0)
      == ((old by_transect).get(transect)?.size else 0)
        + Int(transect == to)
        - Int(transect == from)
  }

  if to == from { return }
  if from is some(transect) {
    by_transect[transect].swap_remove(name)
    if by_transect[transect].is_empty() { by_transect.swap_remove(transect) }
  }

  if to is some(transect) { by_transect.get_or_insert(transect, Set()).add(name) }
}

// Puts one deadline in the place of another. Either may be none.
fn requeue(edit queue: Queue, edit last_serial: u64, from: Deadline?, take to: Deadline?) {
  proved require queue.is_valid()
  proved require if from is some(deadline) { queue.has(deadline) }

  claim queue.is_valid()
  claim every each: Deadline {
    queue.has(each) == (each == to or (each != from and (old queue).has(each)))
  }

  if to == from { return }
  if from is some(deadline) { _ = queue.remove(deadline) }
  deadline = to else return
  if front_of(queue, deadline.officer) is some(front) and deadline < front.deadline {
    _ = queue.put(front.deadline, next_serial(edit last_serial))
  }

  _ = queue.put(deadline, next_serial(edit last_serial))
}

fn Parcels.renew_front_unless_due(edit self, officer: Str, today: Day) {
  claim identical(@by_name, old @by_name)

  front = front_of(@queue, officer) else return
  if not @is_due(front.deadline, today) {
    _ = @queue.put(front.deadline, next_serial(edit @last_serial))
  }
}

// Serials are only compared for equality, so it would do no harm if they wrapped.
fn next_serial(edit last: u64) -> u64 {
  last = last +% 1
  last
}

// ## Reading the queue
// These rules speak only of the parcels, so they'd catch a queue that had drifted from them.

// The warning is this officer's, for a parcel that's still registered, with the date it has now.
pub spec fn Parcels.owes(self, officer: Str, warning: Deadline) -> Bool {
  warning.officer == officer
    and @by_name.get(warning.parcel) is some(parcel)
    and parcel.is_owed(officer, warning.date)
}

// The warning is owed, and is ahead of all the officer's others, whether they're due or not.
pub spec fn Parcels.is_first(self, officer: Str, warning: Deadline) -> Bool {
  @owes(officer, warning) and every name, parcel in @by_name {
    if parcel.date is some(date) and parcel.is_owed(officer, date) {
      warning.parcel == name or warning.is_ahead_of(date, name)
    }
  }
}

// This warning, or one behind it in its officer's queue, has a date that's within its own notice.
pub spec fn Parcels.is_within_notice(self, warning: Deadline, today: Day) -> Bool {
  any name, parcel in @by_name {
    parcel.date is some(date)
      and parcel.is_owed(warning.officer, date)
      and date - today <= parcel.notice
      and ((warning.date == date and warning.parcel == name) or warning.is_ahead_of(date, name))
  }
}

// The offer is the officer's first warning, and it's made just if that one is due.
pub spec fn Parcels.is_next_due(self, officer: Str, today: Day, offer: Deadline?) -> Bool {
  (if offer is some(warning) {
    @is_first(officer, warning) and @is_within_notice(warning, today)
  })
    and every name, parcel in @by_name {
      if parcel.date is some(date)
          and @is_within_notice(Deadline { officer, date, parcel: name }, today)
          and @is_first(officer, Deadline { officer, date, parcel: name }) {
        offer is not none
      }
    }
}

// Once a parcel's date is within its notice, its warning or an earlier one is offered, whatever
// dates and notice the other parcels have.
pub spec fn Parcels.is_never_late(self, officer: Str, today: Day, offer: Deadline?) -> Bool {
  every name, parcel in @by_name {
    if parcel.date is some(date)
        and date - today <= parcel.notice
        and parcel.is_owed(officer, date) {
      offer is some(first) and (first.parcel == name or first.is_ahead_of(date, name))
    }
  }
}

// The page lists warnings that are owed, in order. It leaves out only those that come before
// `after`, and those that come after a full page.
pub spec fn Parcels.is_page(self, after: Deadline, max_count: Int, page: [Deadline]) -> Bool {
  page.size <= max_count
    and (every line in page {
      @owes(after.officer, line) and after.is_ahead_of(line.date, line.parcel)
    })
    and (every j in 0..page.size {
      every i in 0..j { page[i].is_ahead_of(page[j].date, page[j].parcel) }
    })
    and every name, parcel in @by_name {
      if parcel.date is some(date)
          and parcel.is_owed(after.officer, date)
          and after.is_ahead_of(date, name) {
        page.has(Deadline { officer: after.officer, date, parcel: name })
          or (page.size == max_count and every line in page { line.is_ahead_of(date, name) })
      }
    }
}

// Warnings go in order of their dates, so one that's due by its notice makes all those ahead of it
// due too. For the front of a queue, the first trigger settles it, however long the queue is.
pub fn Parcels.is_due(self, warning: Deadline, today: Day) -> Bool {
  claim if @owes(warning.officer, warning) { result == @is_within_notice(warning, today) }

  if warning.date <= today { return true }
  @triggers.iter()
    .at_least(start_of_day(warning.officer, Int.min_value()))
    .less_than(start_of_day(warning.officer, today + 1))
    .any((trigger, _) => (trigger.date, trigger.parcel[..]) >= (warning.date, warning.parcel[..]))
}

// Returns the warning that the officer should be sent now.
pub fn Parcels.next_due(self, officer: Str, today: Day) -> Warning? {
  claim @is_next_due(officer, today, result?.deadline)
  claim @is_never_late(officer, today, result?.deadline)

  front = try front_of(@queue, officer)
  if @is_due(front.deadline, today) { front } else { none }
}

// Returns the next deadlines of the officer that `after` names.
pub fn Parcels.deadlines_after(self, after: Deadline, max_count: Size) -> List<Deadline> {
  claim @is_page(after, max_count, result)

  var page = List<Deadline>()

  // The page is a prefix of these, which are in order and so have the officer's first.
  spec later = @queue.iter().greater_than(after).entries()
  proof @queue.iter().greater_than(after).is_ascending_when_valid()
  prove every j in 0..later.size {
    every i in 0..j { later[i].key < later[j].key }
  }

  prove every entry in later { after < entry.key }
  for entry in @queue.iter().greater_than(after) {
    invariant page.size <= max_count and page.size <= later.size
    invariant _rest.entries() == later[page.size..]
    invariant every i, line in page { line == later[i].key and line.officer == after.officer }

    if entry.key.officer != after.officer or page.size == max_count { break }
    page.push(entry.key)
  }

  prove every entry in later {
    if entry.key.officer == after.officer {
      page.has(entry.key) or (page.size == max_count and every line in page { line < entry.key })
    }
  }

  page
}
