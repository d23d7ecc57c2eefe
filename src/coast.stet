// The server's whole state. Nothing here waits or reads the clock.
import bytes { Bytes }
import server/state_machine
import ./transect { Transect }
import ./values { Name, Survey }

pub type Coast { pub readonly transects: Map<Name, Transect> = Map() }

pub fn Coast.new() -> Coast { Coast {} }

pub fn Coast.record_survey(edit self, transect: Name, survey: Survey) {
  @transects.get_or_insert(transect, Transect.new()).record(survey)
}

pub fn Coast.survey_count(self, transect: Name) -> Size {
  @transects.get(transect)?.surveys.size else 0
}

// ## Snapshots

pub type Row is Bytes = transect(name: Name, surveys: List<Survey>)

pub Coast is state_machine.InRows {
  Row = Row

  fn each_row(self, save: fn(take Row)) {
    for name, transect in @transects { save(:transect(name, transect.surveys)) }
  }

  fn restore(edit self, row: Row) {
    :transect(name, surveys) = row
    @transects[name] = Transect.of(surveys)
  }
}
