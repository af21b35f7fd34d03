// Handles one connection. A change gets its reply only once it's safely on disk, and a read sees
// only what's on disk.
import error
import net
import server/listener
import ./access { Caller, Role, Roster }
import ./balance
import ./catalog { Catalog }
import ./layout
import ./names
import ./protocol
import ./refusal { Refusal }
import ./technician

const max_sign_in_size = 512
const max_balance_line_size = 2 * layout.max_memory_size + 512

// Each field of both tables may be a stop, and no choice is longer than this one.
const max_pair_size = names.max_name_size + "=-9223372036854775808 ".size
const max_technician_line_size = 2 * layout.max_fields * max_pair_size + 512

pub const options: listener.Options = listener.Options {
  idle_timeout: 5m,          // A balance is silent while it erases.
  request_read_timeout: 5m,  // The largest memory takes over two minutes at 9,600 baud.
  shutdown_timeout: 4s,
  files_per_connection: 0,
  memory_per_connection: 4 * max_balance_line_size,  // Few connections are a technician's.
}

pub fn handle_connection(edit connection: listener.Connection, roster: Roster, releases: Catalog) {
  // Requests are only served for whoever signed in on this connection.
  claim before serve_request(_, served, _) {
    last Roster.sign_in returned caller and served == caller
  }

  // Every reply is sent by one of these two, so their claims cover all that a client is told.
  claim never uses network.io except [greet, serve_request]

  caller = greet(edit connection, roster) else return
  while serve_request(edit connection, caller, releases) {}
}

fn greet(edit connection: listener.Connection, roster: Roster) -> Caller? {
  claim before listener.Connection.send(_, bytes) { bytes == "OK\n" or bytes.starts_with("ERR ") }
  claim never uses network.io except [next_line, Roster.sign_in, listener.Connection.send]

  first_line = next_line(edit connection, max_sign_in_size)
  caller = roster.sign_in(connection.socket, protocol.parse_sign_in(first_line)) catch reason {
    connection.send("ERR {reason.words()}\n")
    return none
  }

  connection.send("OK\n")
  caller
}

// Reads one request and replies to it. Returns false if that ends the connection.
fn serve_request(edit connection: listener.Connection, caller: Caller, releases: Catalog) -> Bool {
  // A balance is sent a refusal, or else the answer to this very request for its own instrument.
  claim before listener.Connection.send(_, bytes) {
    if caller.role is :balance and not bytes.starts_with("ERR ") {
      last next_line returned received
        and last protocol.parse_balance_request(parsed) returned request
        and parsed == received
        and last balance.answer(caller.name, request) returned answered
        and bytes == answered.bytes + "\n".bytes
    }
  }

  // A balance can't make a technician's requests, which name any instrument.
  claim before technician.answer(_, _, _) { caller.role is :technician }

  // A technician's request is the line that was sent, and is made in the name that signed in.
  claim before technician.answer(name, request, _) {
    name == caller.name
      and last next_line returned received
      and last protocol.parse_technician_request(parsed) returned request
      and parsed == received
  }

  claim never uses network.io except [next_line, listener.Connection.send]

  line = next_line(edit connection, max_line_size(caller.role))
  reply = answer(caller, line, releases) catch reason {
    connection.send("ERR {reason.words()}\n")
    return not reason.ends_connection()
  }

  connection.send("{reply}\n")
  true
}

table max_line_size(role: Role) -> Size {
  :balance    => max_balance_line_size
  :technician => max_technician_line_size
}

fn next_line(edit connection: listener.Connection, max_size: Size) -> List<u8> {
  connection.mark_idle()  // A shutdown doesn't wait for a connection that is between requests.
  connection.read_line(max_size)
}

fn answer(caller: Caller, line: [u8], releases: Catalog) -> Text {
  {
    match caller.role {
      :balance => balance.answer(caller.name, protocol.parse_balance_request(line), releases)
      :technician =>
        technician.answer(caller.name, protocol.parse_technician_request(line), releases)
    }
  } catch error.Error(failure) {
    Log.line("can't save a change: {failure}")
    fail Refusal.down
  }
}

pub fn send_goodbye(socket: net.Conn, reason: listener.EndReason) {
  claim before Net.write(_, bytes) { bytes.starts_with("ERR ") }

  match reason {
    :full => _ = Net.write(socket, "ERR down\n")
    :too_long => _ = Net.write(socket, "ERR syntax\n")
    :draining | :idle | :stopped(_) | :closed | :aborted => {}
  }
}
