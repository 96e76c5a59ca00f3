// live-trace --listen HOST:PORT --data DIR --team FILE
//
// Keeps a team's risks, requirements and tests, and shows which risks are covered. README.md has
// the protocol.
import cli
import net
import system
import tasks
import server/listener
import server/saved_state
import ./saving
import ./seats { Seating, Seats }
import ./state { database }
import ./talk
import ./team { Team }

// Rule 1: no change gets round `save`, and none is made for a connection that hasn't signed in.
claim never uses saved_state.Database.change except [saving.save]
claim before saving.save(_, _) inside talk.handle_connection { Team.sign_in returned _ }

data Options is cli.Cli {
  listen: net.Address,  // where clients connect
  data: cli.File,       // the folder to save in, which is created if it's missing
  team: cli.File,       // who may sign in, with a line for each: NAME ROLE TOKEN
}

// The library picks the exit code for a failure. README.md lists them.
fn main() {
  system.private_file_modes()  // so that this machine's other users can't read what it saves
  options = cli.read<Options>("live-trace")
  members = team.read(options.team.path())
  seating = Seating(talk.options.effective_max_connections())
  with saved_state.Store = database.open_in(options.data.path()), Seats = take seating {
    database.upkeep().run(() => serve(options.listen, members))
  }
}

fn serve(address: net.Address, members: Team) {
  has_listened = listener.serve(
    address.host,
    address.port,
    talk.options,
    port => Console.line("listening on {address.line_with_port(port)}"),
    connection => talk.handle_connection(edit connection, members),
    talk.send_goodbye,
  )
  if not has_listened { tasks.quit(1) }
}
