// The lines that clients are sent. README.md describes them.
import ./engine { Answer, Finding }
import ./outlook { Outlook }
import ./parcels { Deadline }
import ./values { date_of }
import ./refusal { Refusal }

pub fn for_answer(answer: Answer) -> Text {
  match answer {
    :surveyed(_, _, survey_count, _) => "OK {survey_count}"
    :breaks_changed(_, _, used_count, _) => "OK {used_count}"
    :registered(date, survey_count) => "OK {Outlook.of(date, survey_count)}"
    :done => "OK"
  }
}

pub fn for_finding(finding: Finding) -> Text {
  match finding {
    :deadlines(page) => listing(page.map(deadline_line))
    :explanation(found) => listing((found else fail Refusal.missing).lines())
    :due(_) | :parcel_counts(_) => panic("no client can send that query")
  }
}

pub fn warning(deadline: Deadline) -> Text { "WARNING {deadline_line(deadline)}" }

fn deadline_line(deadline: Deadline) -> Text { "{date_of(deadline.date)} {deadline.parcel}" }

fn listing(lines: [Text]) -> Text {
  var reply = "OK {lines.size}"
  for line in lines { reply.add("\n{line}") }
  reply
}
