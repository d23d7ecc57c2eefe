// The surveys and parcels that scenes on several subjects start from.
import ../values { date_of }
import ./server { go_back_to_january_7, receive, send }

// Sends two surveys that have the shoreline at 100 m today, retreating 1 cm a day.
pub fn survey_north() {
  expect send("kim", "SURVEY north 2026-11-21 101") == "OK 1"
  expect send("kim", "SURVEY north 2027-03-01 100") == "OK 2"
}

// Gives ann three parcels, which are due on March 11, 21 and 31.
pub fn register_three() {
  survey_north()
  expect send("ann", "REGISTER inn north 99.7") == "OK 2027-03-31"
  expect send("ann", "REGISTER camp north 99.9") == "OK 2027-03-11"
  expect send("ann", "REGISTER farm north 99.8") == "OK 2027-03-21"
}

pub fn survey_spit() {
  for at, position in ["100.2", "99.7", "100.4", "99.8", "100.1", "99.9", "97.2", "93.8", "91.1"] {
    expect send("kim", "SURVEY spit {2015 + at}-06-01 {position}") == "OK {at + 1}"
  }
}

// Sets the clock back to 2027-01-07, from which inn's date is 337 days off.
pub fn register_inn_and_farm() {
  go_back_to_january_7()
  survey_spit()
  expect send("ann", "REGISTER inn spit 82") == "OK 2027-12-10"
  expect send("bob", "REGISTER farm spit 75") == "OK 2032-08-01"
}

// Gives ann two parcels whose names differ only by a capital, and one on a mistyped transect.
pub fn register_inns_and_barn() {
  survey_spit()
  for lot in ["inn", "Inn"] {
    expect send("ann", "REGISTER {lot} spit 82") == "OK 2027-12-10"
  }

  expect send("ann", "REGISTER barn Spit 81") == "OK unsurveyed"
}

// Bob watches. His farm has ten years' notice, and the jetty's break brings its date within that.
pub fn bring_hut_forward_by_jetty() {
  go_back_to_january_7()
  survey_spit()
  expect send("kim", "SURVEY spit 2024-06-01 87.9") == "OK 10"
  expect send("kim", "SURVEY cove 2025-01-01 100") == "OK 1"
  expect send("kim", "SURVEY cove 2026-01-01 99") == "OK 2"
  expect send("bob", "REGISTER hut cove 95") == "OK 2029-12-31"
  expect send("bob", "REGISTER farm spit 60") == "OK 2038-09-05"
  expect send("bob", "NOTICE farm 3650") == "OK"
  expect send("bob", "WATCH") == "OK" and receive("bob") == ""
  expect send("kim", "BREAK spit 2020-06-01 jetty") == "OK 5"
  expect receive("bob") == "WARNING 2029-12-31 hut"
}

// ## Random fieldwork

// There are few days and positions, so the transect often has no surveys, or just one.
pub type Week = Int where 0 <= it <= 2
pub type Position = Int where 99 <= it <= 101
pub type Fieldwork = survey(Week, Position) | retract(Week)
pub type Season = List<Fieldwork> where it.size <= 12

pub fn Fieldwork.request(self, transect: Str) -> Text {
  match self {
    :survey(week, position) => "SURVEY {transect} {date_of(7 * week)} {position}"
    :retract(week) => "RETRACT {transect} {date_of(7 * week)}"
  }
}
