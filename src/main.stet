// light-desk --port N [--data DIR]
//
// A console for planning the display of objects that fade. README.md lists the commands.

import cli
import net
import system
import tasks
import zone { Zone }
import server/listener
import server/saved_state
import ./commands
import ./state { database, State }
import ./talk
import ./timekeeper

// Only a registrar's command vouches for the clock.
claim never uses State.vouch except [commands.run]

data Options is cli.Cli {
  port: net.Port,   // where to listen, on this machine
  data: cli.File?,  // the folder that holds the records (data by default)
}

fn main() {
  run_desk(saved_state.Options { max_change_bytes: talk.max_change_gib << 30 })
}

fn run_desk(saving: saved_state.Options) {
  system.private_file_modes()
  options = cli.read<Options>("light-desk")
  folder: Path = options.data?.path() else "data"
  local = zone.local(system.time_zone())
  with saved_state.Store = database.open_in(folder, saving) {
    database.upkeep().run(() => listen(options.port, local))
  }
}

fn listen(port: net.Port, local: Zone) {
  timekeeper.save_new_date(local)
  has_listened = listener.serve(
    "127.0.0.1",
    port,
    talk.options,
    number => Console.line("listening on 127.0.0.1:{number}"),
    connection => talk.handle_connection(edit connection, local),
    talk.send_goodbye,
    background: () => timekeeper.watch_clock(local),
  )
  if not has_listened { tasks.quit(1) }
}
