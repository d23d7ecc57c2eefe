// setback --listen HOST:PORT [--data DIR]
//
// Projects each transect's shoreline, and warns property officers when it may reach a setback line.
// CREW_TOKENS and OFFICER_TOKENS say who may sign in. README.md has the protocol.
import cli
import net
import system
import tasks
import server/listener
import server/state_machine
import ./coast { Coast }
import ./engine { Engine }
import ./feed
import ./sign_in { Roster }
import ./talk

data Options is cli.Cli {
  listen: net.Address,  // where crews and officers connect
  data: cli.File?,      // the folder that holds the state (data by default)
}

fn run_listener(address: net.Address, roster: Roster) {
  has_listened = listener.serve(
    address.host,
    address.port,
    talk.options,
    port => Console.line("listening on {address.line_with_port(port)}"),
    connection => talk.handle_connection(edit connection, roster),
    talk.send_goodbye,
    background: feed.watch_calendar,
  )
  if not has_listened { tasks.quit(1) }
}

fn main() {
  system.private_file_modes()  // so that this machine's other users can't read what it saves
  options = cli.read<Options>("setback")
  folder: Path = options.data?.path() else "data"
  roster = Roster.from_env()
  with Engine = state_machine.new() {
    state_machine.run(
      Engine,
      folder,
      Coast.new,
      config: engine.config(),
      execute: engine.execute,
      look_up: engine.look_up,
      serve: () => run_listener(options.listen, roster),
    )
  }
}
