// The registered parcels, and the indexes that have to agree with them.
import bytes { Bytes }
import ./values { Day, Distance, Name }

// What an officer says about a parcel.
pub data Registration is Bytes { officer: Text, transect: Name, setback: Distance }

// It has no date if its transect has no surveys, or if the band never reaches its setback.
pub data Parcel is Bytes { registration: Registration, date: Day? }

pub type Parcels {
  pub readonly by_name: Map<Name, Parcel> = Map(),
  by_transect: Map<Name, Set<Name>> = Map(),
}

pub fn Parcels.new() -> Parcels { Parcels {} }

pub fn Parcels.names_on(self, transect: Name) -> List<Name> {
  @by_transect.get(transect)?.keys() else []
}

pub fn Parcels.count_on(self, transect: Name) -> Size { @by_transect.get(transect)?.size else 0 }

pub fn Parcels.add(edit self, name: Name, parcel: Parcel) {
  require not @by_name.has(name)

  @by_name[name] = parcel
  @by_transect.get_or_insert(parcel.registration.transect, Set()).add(name)
}

pub fn Parcels.remove(edit self, name: Name) {
  require @by_name.has(name)

  transect = @by_name[name].registration.transect
  @by_transect[transect].swap_remove(name)
  if @by_transect[transect].is_empty() { @by_transect.swap_remove(transect) }
  @by_name.swap_remove(name)
}

pub fn Parcels.move_date(edit self, name: Name, date: Day?) {
  require @by_name.has(name)

  @by_name[name].date = date
}
