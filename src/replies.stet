// The lines that clients are sent. README.md describes them.
import ./breaks { Break, BreakState }
import ./engine { Answer, Finding }
import ./parcels { Deadline }
import ./transect { ListedSurvey }
import ./values { date_of }
import ./refusal { Refusal }

pub fn for_answer(answer: Answer) -> Text {
  match answer {
    :changed(report) => "OK {report.count}"
    :registered(outlook) => "OK {outlook}"
    :done => "OK"
  }
}

pub fn for_finding(finding: Finding) -> Text {
  match finding {
    :deadlines(page) => listing(page.map(deadline_line))
    :explanation(found) => listing((found else fail Refusal.missing).lines())
    :surveys(page) => listing(page.map(survey_line))
    :breaks(states) => listing(states.map(((mark, state)) => break_line(mark, state)))
    :due(_) | :parcel_counts(_) => panic("no client can send that query")
  }
}

pub fn warning(deadline: Deadline) -> Text { "WARNING {deadline_line(deadline)}" }

fn deadline_line(deadline: Deadline) -> Text { "{date_of(deadline.date)} {deadline.parcel}" }

fn survey_line(listed: ListedSurvey) -> Text {
  usage = if listed.is_used { "used" } else { "unused" }
  "{date_of(listed.survey.day)} {listed.survey.position} {usage}"
}

fn break_line(mark: Break, state: BreakState) -> Text {
  "{date_of(mark.day)} {mark.cause} {state.word}"
}

fn listing(lines: [Text]) -> Text {
  var reply = "OK {lines.size}"
  for line in lines { reply.add("\n{line}") }
  reply
}
