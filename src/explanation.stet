// Why a parcel has its date.
import ./breaks { Break, BreakState }
import ./forecast { Forecast }
import ./outlook { Outlook }
import ./parcels { Parcel }
import ./values { Day, Distance, date_of }

pub data Explanation {
  parcel: Parcel,
  forecast: Forecast?,  // There's none if the parcel's transect has no surveys.
  survey_count: Size,   // This includes those that the forecast doesn't use.
  breaks: List<(Break, BreakState)>,
}

// Each line is a key, a space and a value.
pub fn Explanation.lines(self) -> List<Text> {
  registration = @parcel.registration
  var lines: List<Text> = [
    "officer {registration.officer}",
    "transect {registration.transect}",
    "setback {registration.setback}",
  ]
  if @forecast is some(forecast) {
    lines += @forecast_lines(forecast)
    lines += @break_lines(forecast.used_count())
  } else {
    lines += ["date unsurveyed", "reason the transect has no surveys"]
  }

  if @parcel.notice != 0 { lines.push("notice {@parcel.notice}") }
  lines
}

fn Explanation.forecast_lines(self, forecast: Forecast) -> List<Text> {
  setback = @parcel.registration.setback
  date = @parcel.date
  used_count = forecast.used_count()
  rate = if used_count == 1 { "undetermined" } else { figure(forecast.retreat_per_year()) }
  band_day = date else forecast.newest.day
  (central, half_width) = forecast.estimate(band_day)
  band = [central - half_width, central, central + half_width].map(figure)
  [
    "date {Outlook.of(date, used_count)}",
    "reason {reason(forecast, setback, date)}",
    "acknowledged {if @parcel.is_acknowledged { "yes" } else { "no" }}",
    "central-date {Outlook.of(forecast.central_day(setback), used_count)}",
    "surveys {@survey_count}",
    "newest-survey {date_of(forecast.newest.day)} {forecast.newest.position}",
    "retreat-per-year {rate}",
    "band {date_of(band_day)} {band.join(" ")}",
  ]
}

fn Explanation.break_lines(self, used_count: Size) -> List<Text> {
  if @breaks.is_empty() { return [] }
  in_force = @breaks.first_where(((_, state)) => state is :in_force)
  [
    "surveys-used {used_count}",
    if in_force is some((mark, _)) {
      "break {date_of(mark.day)} {mark.cause}"
    } else {
      "break none"
    },
    "breaks-waiting {@breaks.count(((_, state)) => state is :waiting)}",
  ]
}

// Calling `round_to` first would also drop the sign of a zero, but it rounds some ties differently.
fn figure(meters: F64) -> Text {
  text = meters.to_fixed(3)
  if text == "-0.000" { "0.000" } else { text }
}

fn reason(forecast: Forecast, setback: Distance, date: Day?) -> Text {
  if forecast.newest.position <= setback {
    return "the newest survey found the shoreline at or behind the setback"
  }

  verb = if date is none { "never reaches" } else { "reaches" }
  match forecast.used_count() {
    1 => "one survey gives no retreat rate"
    2 => "the central estimate {verb} the setback, and two surveys give no band"
    else => "the band's landward edge {verb} the setback"
  }
}
