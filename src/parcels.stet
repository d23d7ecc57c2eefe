// The registered parcels, and the queue of their warning dates.
import bytes { Bytes }
import sorted
import ./values { Day, Distance, Name, first_day }

// What an officer says about a parcel.
pub data Registration is Bytes { officer: Text, transect: Name, setback: Distance }

// It has no date if its transect has no surveys, or if the band never reaches its setback.
pub data Parcel is Bytes { registration: Registration, date: Day?, is_acknowledged: Bool = false }

// A place in the queue. Each officer's deadlines are together, in order of date and then of name.
pub data Deadline is Ordered { officer: Text, date: Day, parcel: Text }

fn Parcel.deadline(self, name: Name) -> Deadline? {
  if @is_acknowledged { return none }
  Deadline { officer: @registration.officer, date: try @date, parcel: name }
}

// It sorts ahead of all the officer's deadlines.
pub fn start_of_queue(officer: Str) -> Deadline {
  Deadline { officer, date: first_day, parcel: "" }
}

pub type Parcels {
  pub readonly by_name: Map<Name, Parcel> = Map(),
  by_transect: Map<Name, Set<Name>> = Map(),
  queue: sorted.SortedMap<Deadline, ()> = sorted.SortedMap.new(),
}

pub fn Parcels.new() -> Parcels { Parcels {} }

pub fn Parcels.names_on(self, transect: Name) -> List<Name> {
  @by_transect.get(transect)?.keys() else []
}

pub fn Parcels.count_on(self, transect: Name) -> Size { @by_transect.get(transect)?.size else 0 }

pub fn Parcels.add(edit self, name: Name, parcel: Parcel) {
  require not @by_name.has(name)

  @by_name[name] = parcel
  @by_transect.get_or_insert(parcel.registration.transect, Set()).add(name)
  if parcel.deadline(name) is some(deadline) { _ = @queue.put(deadline, ()) }
}

pub fn Parcels.remove(edit self, name: Name) {
  require @by_name.has(name)

  if @by_name[name].deadline(name) is some(deadline) { _ = @queue.remove(deadline) }
  transect = @by_name[name].registration.transect
  @by_transect[transect].swap_remove(name)
  if @by_transect[transect].is_empty() { @by_transect.swap_remove(transect) }
  @by_name.swap_remove(name)
}

// A new date is a new warning, even if the officer acknowledged the last one.
pub fn Parcels.move_date(edit self, name: Name, date: Day?) {
  require @by_name.has(name)

  edit parcel = @by_name[name]
  if parcel.deadline(name) is some(deadline) { _ = @queue.remove(deadline) }
  parcel.date = date
  parcel.is_acknowledged = false
  if parcel.deadline(name) is some(deadline) { _ = @queue.put(deadline, ()) }
}

pub fn Parcels.acknowledge(edit self, name: Name) {
  require @by_name.has(name)

  edit parcel = @by_name[name]
  if parcel.deadline(name) is some(deadline) { _ = @queue.remove(deadline) }
  parcel.is_acknowledged = true
}

// Returns the warning that the officer should be sent now.
pub fn Parcels.next_due(self, officer: Str, today: Day) -> Deadline? {
  var entries = @queue.iter().at_least(start_of_queue(officer))
  front = (try entries.next()).key
  if front.officer == officer and front.date <= today { front } else { none }
}

// Returns the next deadlines of the officer that `after` names.
pub fn Parcels.deadlines_after(self, after: Deadline, max_count: Size) -> List<Deadline> {
  var page = List<Deadline>()
  for entry in @queue.iter().greater_than(after) {
    if entry.key.officer != after.officer or page.size == max_count { break }
    page.push(entry.key)
  }

  page
}
