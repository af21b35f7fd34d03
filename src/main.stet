// keepcal --listen HOST:PORT --catalog DIR --tokens FILE [--data DIR]
//
// Updates the firmware of laboratory balances, and carries each one's calibration over.
must only panic explicitly

import cli
import net
import system
import tasks
import server/config
import server/listener
import server/saved_state
import ./access { Roster }
import ./catalog { Catalog }
import ./orders
import ./privacy
import ./state { database, State }
import ./steps
import ./talk
import ./technician

// So the claims of `take_memory` cover every backup, account and image, whatever request is added.
claim never uses State.save_calibration except [steps.take_memory]

// And those of `approve` and of a technician's `answer` cover every approval.
claim never uses State.save_approval except [orders.approve]
claim never uses orders.approve except [technician.answer]

data Options is cli.Cli {
  listen: net.Address,  // where balances and technicians connect
  catalog: cli.File,    // the folder of the maker's layout tables and firmware
  tokens: cli.File,     // the file that lists each balance and technician with a token
  data: cli.File?,      // the folder for updates and saved calibrations (data by default)
}

fn serve(address: net.Address, roster: Roster, releases: Catalog) {
  has_listened = listener.serve(
    address.host,
    address.port,
    talk.options,
    port => Console.line("listening on {address.line_with_port(port)}"),
    connection => talk.handle_connection(edit connection, roster, releases),
    talk.send_goodbye,
  )
  if not has_listened { tasks.quit(1) }
}

// The exit code is 2 for a bad setting, 3 if the data is in use, 4 if it's damaged, and 1 for any
// other failure.
fn main() {
  system.private_file_modes()  // so that this machine's other users can't read what it saves
  options = cli.read<Options>("keepcal")
  roster = access.load(options.tokens.path()) catch e { fail config.exit_error(2, "{e}") }
  releases = catalog.load(options.catalog.path()) catch e { fail config.exit_error(2, "{e}") }
  data: Path = options.data?.path() else "data"

  // A recall is one change, however many updates it ends.
  store_options = saved_state.Options { max_change_bytes: system.no_limit }
  with saved_state.Store = database.open_in(data, store_options) {
    database.upkeep().run(() => serve(options.listen, roster, releases))
  }
}
