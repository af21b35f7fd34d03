// Handles one connection. A change gets its reply only once it's safely on disk, and a read sees
// only what's on disk.
import error
import net
import server/listener
import server/rules
import ./catalog { Catalog }
import ./orders
import ./protocol
import ./refusal { Refusal }
import ./state { database }

const max_line_size = 512

pub const options: listener.Options = listener.Options {
  shutdown_timeout: 4s,
  files_per_connection: 0,
}

pub fn handle_connection(edit connection: listener.Connection, releases: Catalog) {
  loop {
    connection.mark_idle()  // A shutdown doesn't wait for a connection that is between requests.
    line = connection.read_line(max_line_size)
    reply = answer_technician(line, releases) catch e {
      match e {
        // The client may be speaking another protocol, so its later lines mustn't be run.
        Refusal(:syntax) => return connection.send("ERR syntax\n")
        Refusal(reason) => "ERR {reason.words()}"
        error.Error(failure) => {
          Log.line("can't save a change: {failure}")
          return connection.send("ERR down\n")
        }
      }
    }

    connection.send("{reply}\n")
  }
}

fn answer_technician(line: [u8], releases: Catalog) -> Text {
  match protocol.parse_technician_request(line) {
    :order(serial, target) => {
      id = database.change(
        rules.no_caller(),
        (state, tx) => orders.order(edit state, edit tx, releases, serial, target),
      )
      "OK {id}"
    }
  }
}

pub fn send_goodbye(socket: net.Conn, reason: listener.EndReason) {
  match reason {
    :full => _ = Net.write(socket, "ERR down\n")
    :too_long => _ = Net.write(socket, "ERR syntax\n")
    :draining | :idle | :stopped(_) | :closed | :aborted => {}
  }
}
