// Handles one connection. A change gets its reply only once it's safely on disk, and a read sees
// only what's on disk.
import error
import net
import server/listener
import ./access { Caller, Roster }
import ./balance
import ./catalog { Catalog }
import ./layout
import ./protocol
import ./refusal { Refusal }
import ./technician

const max_sign_in_size = 512
const max_line_size = 2 * layout.max_memory_size + 512

pub const options: listener.Options = listener.Options {
  idle_timeout: 5m,          // A balance is silent while it erases.
  request_read_timeout: 5m,  // The largest memory takes over two minutes at 9,600 baud.
  shutdown_timeout: 4s,
  files_per_connection: 0,
  memory_per_connection: 4 * max_line_size,
}

pub fn handle_connection(edit connection: listener.Connection, roster: Roster, releases: Catalog) {
  first_line = next_line(edit connection, max_sign_in_size)
  caller = roster.sign_in(connection.socket, protocol.parse_sign_in(first_line)) catch reason {
    return connection.send("ERR {reason.words()}\n")
  }

  connection.send("OK\n")
  loop {
    line = next_line(edit connection, max_line_size)
    reply = answer(caller, line, releases) catch reason {
      if reason.ends_connection() { return connection.send("ERR {reason.words()}\n") }
      "ERR {reason.words()}"
    }

    connection.send("{reply}\n")
  }
}

fn next_line(edit connection: listener.Connection, max_size: Size) -> List<u8> {
  connection.mark_idle()  // A shutdown doesn't wait for a connection that is between requests.
  connection.read_line(max_size)
}

fn answer(caller: Caller, line: [u8], releases: Catalog) -> Text {
  {
    match caller.role {
      :balance => balance.answer(caller.name, protocol.parse_balance_request(line), releases)
      :technician =>
        technician.answer(caller.name, protocol.parse_technician_request(line), releases)
    }
  } catch error.Error(failure) {
    Log.line("can't save a change: {failure}")
    fail Refusal.down
  }
}

pub fn send_goodbye(socket: net.Conn, reason: listener.EndReason) {
  match reason {
    :full => _ = Net.write(socket, "ERR down\n")
    :too_long => _ = Net.write(socket, "ERR syntax\n")
    :draining | :idle | :stopped(_) | :closed | :aborted => {}
  }
}
