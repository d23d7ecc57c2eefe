// WHY, and the words for a parcel without a date.
import server/scenarios { checkpoint }
import ../forecast { Forecast }
import ../samples
import ../values { Distance, Meters, Survey }
import ./beaches { Season }
import ./server { kim_on_one, send, why, with_server }

with scenarios

test "any officer can ask why a parcel has its date" {
  with_server(() => {
    for survey in samples.eroding_beach() {
      _ = send("kim", "SURVEY north {values.date_of(survey.day)} {survey.position}")
    }

    expect send("ann", "REGISTER inn north 90") == "OK 2029-10-04"
    expect send("bob", "WHY inn") == """
      OK 11
      officer ann
      transect north
      setback 90.000
      date 2029-10-04
      reason the band's landward edge reaches the setback
      acknowledged no
      central-date 2032-02-21
      surveys 6
      newest-survey 2026-06-08 97.600
      retreat-per-year 1.429
      band 2029-10-04 89.999 93.402 96.805
      """
    expect send("bob", "WHY pier") == "ERR missing"
    expect send("kim", "WHY inn") == "ERR denied"
  })
}

test "the reason for a date says how little it rests on" {
  with_server(() => {
    expect send("ann", "REGISTER inn north 90") == "OK unsurveyed"
    expect send("ann", "WHY inn").ends_with("date unsurveyed\nreason the transect has no surveys")
    for (survey, reason) in [
      ("2020-01-01 100", "one survey gives no retreat rate"),
      ("2021-01-01 99", "the central estimate reaches the setback, and two surveys give no band"),
      (
        "2021-01-01 101",
        "the central estimate never reaches the setback, and two surveys give no band",
      ),
      ("2022-01-01 102", "the band's landward edge never reaches the setback"),
      ("2023-01-01 90", "the newest survey found the shoreline at or behind the setback"),
    ] {
      _ = send("kim", "SURVEY north {survey}")
      expect send("ann", "WHY inn").contains("\nreason {reason}\n")
    }

    expect send("ann", "ACK 2023-01-01 inn") == "OK"
    expect send("ann", "WHY inn").contains("\nacknowledged yes\n")
  })
}

test "a rate that rounds to zero has no sign" {
  with_server(() => {
    expect send("kim", "SURVEY flat 2000-01-01 100") == "OK 1"
    expect send("kim", "SURVEY flat 2026-01-01 100.001") == "OK 2"
    expect send("bob", "REGISTER barn flat 50") == "OK never"
    expect why("barn", "retreat-per-year") == "0.000"
  })
}

// ## Parcels without a date

test "one survey leaves a parcel undetermined, unless it found the shoreline at the setback" {
  with_server(() => {
    since = checkpoint()
    expect send("ann", "REGISTER hut one 99.999") == "OK unsurveyed"
    expect send("kim", "SURVEY one 2026-01-01 100") == "OK 1"
    expect since.log_lines() == []
    expect send("ann", "REGISTER hut one 99.999") == "OK undetermined"
    expect send("ann", "QUEUE") == "OK 0"
    expect send("ann", "WHY hut") == """
      OK 11
      officer ann
      transect one
      setback 99.999
      date undetermined
      reason one survey gives no retreat rate
      acknowledged no
      central-date undetermined
      surveys 1
      newest-survey 2026-01-01 100.000
      retreat-per-year undetermined
      band 2026-01-01 100.000 100.000 100.000
      """

    expect send("ann", "REGISTER dock one 100") == "OK 2026-01-01"
    expect why("dock", "date") == "2026-01-01"
    expect why("dock", "central-date") == "2026-01-01"
    expect why("dock", "retreat-per-year") == "undetermined"
  })
}

test "the log says why a parcel had no date before a move, or has none after it" {
  with_server(() => {
    expect send("kim", "SURVEY one 2026-01-01 100") == "OK 1"
    _ = send("ann", "REGISTER hut one 99.999")
    _ = send("ann", "REGISTER dock one 100")

    since = checkpoint()
    expect send("kim", "SURVEY one 2026-01-11 99") == "OK 2"
    expect send("kim", "RETRACT one 2026-01-11") == "OK 1"
    expect send("kim", "RETRACT one 2026-01-01") == "OK 0"
    expect since.log_lines() == [
      kim_on_one.moved("hut", "undetermined", "2026-01-11"),
      kim_on_one.moved("dock", "2026-01-01", "2026-01-11"),
      kim_on_one.retracted("2026-01-11", "99.000"),
      kim_on_one.moved("hut", "2026-01-11", "undetermined"),
      kim_on_one.moved("dock", "2026-01-11", "2026-01-01"),
      kim_on_one.retracted("2026-01-01", "100.000"),
      kim_on_one.moved("dock", "2026-01-01", "unsurveyed"),
    ]
  })
}

// Only with two surveys or more does this rely on Forecast, which forecast.tests checks.
fn expected_outlook(surveys: [Survey], setback: Distance) -> Text {
  match surveys {
    [] => "unsurveyed"
    [only] => if only.position > setback { "undetermined" } else { "{values.date_of(only.day)}" }
    else => {
      forecast = Forecast.of(surveys) else panic("there are surveys")
      "{values.date_of(forecast.warning_day(setback) else return "never")}"
    }
  }
}

test "REGISTER, WHY and the log agree on every date, and `never` takes two surveys" (
  season: Season,
) {
  setbacks: List<Distance> = [90, 100]
  with_server(() => {
    for setback in setbacks { _ = send("ann", "REGISTER at-{setback} one {setback}") }
    var surveys = List<Survey>()
    for work in season {
      before = copy surveys
      since = checkpoint()
      _ = send("kim", work.request("one"))
      match work {
        :survey(week, position) => {
          survey = Survey { day: 7 * week, position: Meters.units(1_000 * position) }
          surveys = surveys.filter(other => other.day != survey.day) + [survey]
        }
        :retract(week) => surveys.retain(other => other.day != 7 * week)
      }

      var moves = List<Text>()
      for setback in setbacks {
        parcel = "at-{setback}"
        (from, to) = (expected_outlook(before, setback), expected_outlook(surveys, setback))
        expect send("ann", "REGISTER {parcel} one {setback}") == "OK {to}"
        expect why(parcel, "date") == to
        expect surveys.size >= 2 or not send("ann", "WHY {parcel}").contains("never")
        expect (why(parcel, "retreat-per-year") == "undetermined") == (surveys.size == 1)

        involves_date = from.has('-') or to.has('-')
        if from != to and involves_date { moves.push(kim_on_one.moved(parcel, from, to)) }
      }

      expect since.log_lines().filter(line => not line.starts_with("info: survey re")) == moves
    }
  })
}
