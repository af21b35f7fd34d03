// What closes a connection.
import server/scenarios { checkpoint, send_sigterm, wait, write_bytes }
import ../harness/clients { order, sign_in }
import ../harness/server { example, with_server }

with scenarios

test "a line that isn't a request closes the connection, and the lines after it aren't run" {
  with_server(() => {
    reply = write_bytes(sign_in("ann").connection, "HELLO\nORDER B1001 MX5 2.0\n", 1s)
    expect reply.bytes() == "ERR syntax\n"
    expect reply.is_closed()
    _ = order("B1001")
  })
}

test "a line that's too long closes the connection" {
  with_server(() => {
    reply = write_bytes(sign_in("B1001").connection, "ERASE abc {"00".repeat(66_000)}\n", 1s)
    expect reply.bytes() == "ERR syntax\n"
    expect reply.is_closed()
  })
}

test "a technician's line may be longer than a balance's, but has a limit too" {
  with_server(() => {
    ann = sign_in("ann")
    pair = " {"f".repeat(64)}=-9223372036854775808"
    request = "APPROVE {"s".repeat(64)} {"0".repeat(64)}{pair.repeat(8_192)}"
    expect ann.send(request) == "ERR missing"

    reply = write_bytes(ann.connection, "{request}{pair.repeat(8)}\n", 1s)
    expect reply.bytes() == "ERR syntax\n"
    expect reply.is_closed()
  })
}

test "a connection is closed after five minutes of silence, and not before" {
  with_server(example, () => {
    id = order("B1001")
    (first, second) = (sign_in("B1001"), sign_in("B1001"))
    wait(290s)
    expect first.send("STATUS") == "OK pulling {id}"
    expect not write_bytes(second.connection, "", 100ms).is_closed()

    wait(20s)
    heard = write_bytes(second.connection, "", 1s)
    expect heard.is_closed() and heard.bytes().is_empty()
    expect first.send("STATUS") == "OK pulling {id}"
  })
}

test "a shutdown doesn't wait for an idle client" {
  with_server(() => {
    _ = sign_in("ann")
    since = checkpoint()
    send_sigterm()
    expect since.exit_codes() == [0]
    elapsed_ms = checkpoint().at - since.at
    expect elapsed_ms < 1000
  })
}
