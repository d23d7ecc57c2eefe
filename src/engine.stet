// The commands and queries that reach the Coast. A state machine runs them one at a time, and
// writes each command to its log before it's answered.
import bytes { Bytes }
import server/state_machine
import ./coast { Coast }
import ./refusal { Refusal }
import ./values { Name, Survey }

pub type Command is Bytes = survey(transect: Name, survey: Survey)
pub type Answer = surveyed(survey_count: Size)

pub shared port Engine = state_machine.Machine<Coast, Command, (), Answer, Refusal, ()>

pub fn execute(edit coast: Coast, command: Command) -> Answer {
  :survey(transect, survey) = command
  coast.record_survey(transect, survey)
  :surveyed(coast.survey_count(transect))
}
