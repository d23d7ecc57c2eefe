// setback --listen HOST:PORT [--data DIR]
//
// Projects each transect's shoreline, and warns property officers when it may reach a setback line.
// CREW_TOKENS and OFFICER_TOKENS say who may sign in. README.md has the protocol.
import cli
import logging
import net
import system
import tasks
import server/listener
import server/state_machine
import ./coast { Coast }
import ./engine { Answer, DatedCommand, Engine, Finding, Query }
import ./feed
import ./refusal { Refusal }
import ./sign_in { Roster }
import ./talk

data Options is cli.Cli {
  listen: net.Address,  // where crews and officers connect
  data: cli.File?,      // the folder that holds the state (data by default)
}

// Only a parcel's own officer is warned of it, and one who isn't on the roster can't sign in.
fn log_departed_officers(roster: Roster) {
  claim if succeeds {
    last state_machine.look_up<Coast, DatedCommand, Query, Answer, Refusal, Finding>(
      _, query,
    ) returned found
      and query is :parcel_counts
      and found is :parcel_counts(counts)
      and every officer, count in counts {
        roster.has_officer(officer) or log_silent_parcels(officer, count) called
      }
  }

  :parcel_counts(counts) =
    state_machine.look_up(Engine, :parcel_counts) else panic("that query counts parcels")
  officers = counts.keys().sorted()
  prove every officer, _ in counts { officers.has(officer) }
  for at, officer in officers {
    invariant every each in officers[..at] {
      roster.has_officer(each) or log_silent_parcels(each, counts[each]) called
    }

    if not roster.has_officer(officer) { log_silent_parcels(officer, counts[officer]) }
  }
}

fn log_silent_parcels(officer: Text, count: Int) {
  claim logging.warn called

  logging.warn("nobody is warned of these parcels", [
    ("officer", "{officer}"),
    ("parcels", "{count}"),
  ])
}

fn run_listener(address: net.Address, roster: Roster) {
  // This comes first because the log only drops lines once the server is listening.
  log_departed_officers(roster)

  has_listened = listener.serve(
    address.host,
    address.port,
    talk.options,
    port => Console.line("listening on {address.line_with_port(port)}"),
    connection => talk.handle_connection(edit connection, roster),
    talk.send_goodbye,
    background: feed.watch_calendar,
  )
  if not has_listened { tasks.quit(1) }
}

pub fn main() {
  // The server never starts without naming the officers who have left.
  claim before listener.serve { log_departed_officers returned _ }

  system.private_file_modes()  // so that this machine's other users can't read what it saves
  options = cli.read<Options>("setback")
  folder: Path = options.data?.path() else "data"
  roster = Roster.from_env()
  with Engine = state_machine.new() {
    state_machine.run(
      Engine,
      folder,
      Coast.new,
      config: engine.config(),
      execute: engine.execute,
      look_up: engine.look_up,
      serve: () => run_listener(options.listen, roster),
    )
  }
}
