// Handles one connection. A write gets its reply only once it's safely on disk.
import error
import logging
import net
import server/listener
import server/state_machine
import ./coast { Coast, Report }
import ./engine { Answer, DatedCommand, Engine, Query }
import ./feed { Feed }
import ./protocol
import ./refusal { Refusal }
import ./replies
import ./sign_in { Caller, Roster }
import ./transect { LostSurvey }
import ./values { Name, date_of }

const max_line_size = 1_024

pub const options: listener.Options = listener.Options {
  idle_timeout: 10m,
  request_read_timeout: 30s,
  shutdown_timeout: 4s,
  files_per_connection: 0,
}

pub fn handle_connection(edit connection: listener.Connection, roster: Roster) {
  connection.mark_idle()
  first_line = connection.read_line(max_line_size)
  caller = roster.identify(connection.socket, first_line) catch reason {
    return connection.send("ERR {reason.name}\n")
  }

  connection.send("OK {caller.name}\n")
  serve_requests(edit connection, caller) catch error.Error(failure) {
    logging.error("a request failed", [("reason", "{failure}")])
    connection.send("ERR down\n")
  }
}

fn serve_requests(edit connection: listener.Connection, caller: Caller) {
  var feed: Feed? = none
  loop {
    line = read_request(edit connection, edit feed)
    reply = respond(caller, line, edit feed) catch Refusal(reason) { "ERR {reason.name}" }
    connection.send("{reply}\n")
  }
}

fn read_request(edit connection: listener.Connection, edit feed: Feed?) -> List<u8> {
  connection.mark_idle()  // A shutdown doesn't wait for a connection that is between requests.
  edit warnings = feed else return connection.read_line(max_line_size)

  // A warning may be years away. TCP keepalive drops a dead peer.
  connection.idle_timeout = forever
  warnings.read_line(edit connection, max_line_size)
}

fn respond(caller: Caller, line: [u8], edit feed: Feed?) -> Text {
  // The engine is only given the command that was parsed from this caller's line, with today's
  // date, and only once.
  claim before state_machine.execute<Coast, DatedCommand, Query, Answer>(_, dated) {
    last protocol.parse(parsed, by, day) returned request
      and parsed == line
      and by == caller
      and request == :command(dated.command)
      and last values.today returned today
      and today == day
      and dated.today == day
  }

  claim state_machine.execute.calls.size <= 1

  // A command gets its OK only once the state machine has run and saved it.
  claim if succeeds {
    after protocol.parse(_, _, _) returned :command(_) { state_machine.execute returned _ }
  }

  today = values.today()
  match protocol.parse(line, caller, today) {
    :command(command) => run_command(caller, DatedCommand { command, today })
    :query(query) => replies.for_finding(state_machine.look_up(Engine, query))
    :watch(officer) => {
      feed = Feed.new(officer)
      "OK"
    }
  }
}

fn run_command(caller: Caller, dated: DatedCommand) -> Text {
  answer = state_machine.execute(Engine, dated)
  if answer is :changed(report) { log_change(caller, report) }
  replies.for_answer(answer)
}

fn log_change(crew: Caller, report: Report) {
  // This goes first, since the log may drop the end of a long run of moves.
  if report.lost is some(lost) { log_lost_survey(crew, report.transect, lost) }

  for move in report.moves {
    logging.info("deadline moved", [
      ("parcel", "{move.parcel}"),
      ("from", "{move.from}"),
      ("to", "{move.to}"),
      ("transect", "{report.transect}"),
      ("crew", "{crew.name}"),
    ])
  }
}

fn log_lost_survey(crew: Caller, transect: Name, lost: LostSurvey) {
  var fields: List<(LogLine, LogLine)> = [
    ("transect", "{transect}"),
    ("date", "{date_of(lost.survey.day)}"),
    ("from", "{lost.survey.position.text()}"),
  ]
  if lost.replacement is some(to) { fields.push(("to", "{to.text()}")) }
  fields.push(("crew", "{crew.name}"))
  logging.info(
    if lost.replacement is none { "survey retracted" } else { "survey replaced" },
    fields,
  )
}

// The listener calls this whenever a connection ends, unless handle_connection returned normally.
pub fn send_goodbye(socket: net.Conn, reason: listener.EndReason) {
  match reason {
    :full => _ = Net.write(socket, "ERR busy\n")
    :too_long => _ = Net.write(socket, "ERR long\n")
    :draining | :idle | :stopped(_) | :closed | :aborted => {}
  }
}
