// The lines that clients are sent. README.md describes them.
import ./engine { Answer, Finding }
import ./parcels { Deadline }
import ./values { Day, date_of, date_or_never }
import ./refusal { Refusal }

pub fn for_answer(answer: Answer) -> Text {
  match answer {
    :surveyed(_, survey_count, _) => "OK {survey_count}"
    :registered(date, survey_count) => "OK {parcel_date(date, survey_count)}"
    :done => "OK"
  }
}

pub fn for_finding(finding: Finding) -> Text {
  match finding {
    :deadlines(page) => listing(page.map(deadline_line))
    :explanation(found) => listing((found else fail Refusal.missing).lines())
    :due(_) => panic("only a feed asks what's due")
  }
}

pub fn warning(deadline: Deadline) -> Text { "WARNING {deadline_line(deadline)}" }

fn deadline_line(deadline: Deadline) -> Text { "{date_of(deadline.date)} {deadline.parcel}" }

fn listing(lines: [Text]) -> Text {
  var reply = "OK {lines.size}"
  for line in lines { reply.add("\n{line}") }
  reply
}

// A mistyped transect mustn't look like a safe one.
fn parcel_date(day: Day?, survey_count: Size) -> Text {
  if survey_count == 0 { "unsurveyed" } else { date_or_never(day) }
}
