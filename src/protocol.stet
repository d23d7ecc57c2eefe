// Parses a line into a request. README.md lists the commands.
import time
import ./refusal { Refusal }
import ./sign_in { Role }
import ./values { Day, Distance, Meters, Name, Survey }

pub type Request = survey(transect: Name, survey: Survey)

pub fn Request.role_needed(self) -> Role {
  match self {
    :survey(_, _) => :crew
  }
}

pub fn parse(line: [u8]) -> Request {
  text = line.utf8() else fail Refusal.unknown
  match text.words().list() {
    ["SURVEY", transect, day, position] => :survey(parse_name(transect), Survey {
      day: parse_day(day),
      position: parse_distance(position),
    })
    else => fail Refusal.unknown
  }
}

fn parse_name(word: Str) -> Name { Name.of(word) else fail Refusal.bad }

fn parse_day(word: Str) -> Day { (time.Date.read(word) else fail Refusal.bad).day_number() }

fn parse_distance(word: Str) -> Distance {
  Distance.of(Meters.read(word) else fail Refusal.bad) else fail Refusal.bad
}
