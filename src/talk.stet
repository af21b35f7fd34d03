// Handles one connection. A change gets its reply only once it's safely on disk, and a read sees
// only what's on disk.
import error
import net
import server/listener
import server/rules
import ./access { Caller, Roster }
import ./catalog { Catalog }
import ./names { Name }
import ./orders
import ./protocol
import ./refusal { Refusal }
import ./state { database }

const max_line_size = 512

pub const options: listener.Options = listener.Options {
  shutdown_timeout: 4s,
  files_per_connection: 0,
}

pub fn handle_connection(edit connection: listener.Connection, roster: Roster, releases: Catalog) {
  first_line = next_line(edit connection, max_line_size)
  caller = roster.sign_in(connection.socket, protocol.parse_sign_in(first_line)) catch reason {
    return connection.send("ERR {reason.words()}\n")
  }

  connection.send("OK\n")
  loop {
    line = next_line(edit connection, max_line_size)
    reply = answer(caller, line, releases) catch reason {
      if reason.ends_connection() { return connection.send("ERR {reason.words()}\n") }
      "ERR {reason.words()}"
    }

    connection.send("{reply}\n")
  }
}

fn next_line(edit connection: listener.Connection, max_size: Size) -> List<u8> {
  connection.mark_idle()  // A shutdown doesn't wait for a connection that is between requests.
  connection.read_line(max_size)
}

fn answer(caller: Caller, line: [u8], releases: Catalog) -> Text {
  {
    match caller.role {
      :balance => fail Refusal.syntax
      :technician => answer_technician(caller.name, line, releases)
    }
  } catch error.Error(failure) {
    Log.line("can't save a change: {failure}")
    fail Refusal.down
  }
}

fn answer_technician(technician: Name, line: [u8], releases: Catalog) -> Text {
  match protocol.parse_technician_request(line) {
    :order(serial, target) => {
      id = database.change(
        rules.no_caller(),
        (state, tx) => orders.order(edit state, edit tx, releases, technician, serial, target),
      )
      "OK {id}"
    }
  }
}

pub fn send_goodbye(socket: net.Conn, reason: listener.EndReason) {
  match reason {
    :full => _ = Net.write(socket, "ERR down\n")
    :too_long => _ = Net.write(socket, "ERR syntax\n")
    :draining | :idle | :stopped(_) | :closed | :aborted => {}
  }
}
