// Why a parcel has its date.
import ./forecast { Forecast }
import ./outlook { Outlook }
import ./parcels { Parcel }
import ./values { Day, Distance, date_of }

// It has no forecast if the parcel's transect has no surveys.
pub data Explanation { parcel: Parcel, forecast: Forecast? }

// Each line is a key, a space and a value.
pub fn Explanation.lines(self) -> List<Text> {
  registration = @parcel.registration
  facts: List<Text> = [
    "officer {registration.officer}",
    "transect {registration.transect}",
    "setback {registration.setback}",
  ]
  forecast = @forecast else return facts + ["date unsurveyed", "reason the transect has no surveys"]

  date = @parcel.date
  survey_count = forecast.survey_count()
  rate = if survey_count == 1 { "undetermined" } else { figure(forecast.retreat_per_year()) }
  band_day = date else forecast.newest.day
  (central, half_width) = forecast.estimate(band_day)
  band = [central - half_width, central, central + half_width].map(figure)
  facts + [
    "date {Outlook.of(date, survey_count)}",
    "reason {reason(forecast, registration.setback, date)}",
    "acknowledged {if @parcel.is_acknowledged { "yes" } else { "no" }}",
    "central-date {Outlook.of(forecast.central_day(registration.setback), survey_count)}",
    "surveys {survey_count}",
    "newest-survey {date_of(forecast.newest.day)} {forecast.newest.position}",
    "retreat-per-year {rate}",
    "band {date_of(band_day)} {band.join(" ")}",
  ]
}

// Calling `round_to` first would also drop the sign of a zero, but it rounds some ties differently.
fn figure(meters: F64) -> Text {
  text = meters.to_fixed(3)
  if text == "-0.000" { "0.000" } else { text }
}

fn reason(forecast: Forecast, setback: Distance, date: Day?) -> Text {
  if forecast.newest.position <= setback {
    return "the newest survey found the shoreline at or behind the setback"
  }

  verb = if date is none { "never reaches" } else { "reaches" }
  match forecast.survey_count() {
    1 => "one survey gives no retreat rate"
    2 => "the central estimate {verb} the setback, and two surveys give no band"
    else => "the band's landward edge {verb} the setback"
  }
}
