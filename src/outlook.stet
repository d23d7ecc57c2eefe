// What an officer is told of a date. One that's missing can mean that the parcel is safe or that
// nobody knows, so it can't be shown without its transect's number of surveys.
import ./values { Day, date_of }

pub type Outlook = on(Day) | never | undetermined | unsurveyed

pub fn Outlook.of(date: Day?, survey_count: Size) -> Outlook {
  if date is some(day) { return :on(day) }
  match survey_count {
    0 => :unsurveyed
    1 => :undetermined
    else => :never
  }
}

pub fn Outlook.date(self) -> Day? {
  if self is :on(day) { day } else { none }
}

pub Outlook is Shown {
  fn text(self) -> Text {
    match self {
      :on(day) => "{date_of(day)}"
      :never => "never"
      :undetermined => "undetermined"
      :unsurveyed => "unsurveyed"
    }
  }
}
