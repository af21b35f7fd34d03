// These tests run the real main on a simulated network, disk and clock.
import tasks
import server/scenarios { checkpoint, power_loss, send_sigterm, start, write_bytes }

with scenarios

fn with_server(scenario: fn()) {
  scenarios.run(main, settings: ["--listen", "127.0.0.1:8090"], scenario)
}

// Sends a request on the named connection, which stays open. The reply is empty if there was none.
fn send(connection: Str, request: Str) -> Text {
  write_bytes(connection, "{request}\n", 10s).bytes().utf8_lossy().trim_end()
}

// ## Connections

test "a line that isn't a request closes the connection, and the lines after it aren't run" {
  with_server(() => {
    reply = write_bytes("stranger", "HELLO\nORDER B1001 MX5 2.0\n", 1s)
    expect reply.bytes() == "ERR syntax\n"
    expect reply.is_closed()
    expect send("ann", "ORDER B1001 MX5 2.0").starts_with("OK ")
  })
}

test "a shutdown doesn't wait for an idle client" {
  with_server(() => {
    expect send("ann", "ORDER B1001 MX5 2.0").starts_with("OK ")
    since = checkpoint()
    send_sigterm()
    expect since.exit_codes() == [0]
    elapsed_ms = checkpoint().at - since.at
    expect elapsed_ms < 1000
  })
}

// ## Orders

test "an order survives a power failure" {
  with_server(() => {
    id = send("before", "ORDER B1001 MX5 2.0").trim_prefix("OK ")
    power_loss()
    start([])
    expect send("after", "ORDER B1001 MX5 2.0") == "ERR busy {id}"
  })
}

test "of several orders for one instrument at once, only one is taken" {
  with_server(() => {
    replies = simulate(
      only: [],
      () => tasks.map_index(3, i => send("client-{i}", "ORDER B1001 MX5 2.0")),
    ).sorted()
    id = replies[2].trim_prefix("OK ")
    expect replies == ["ERR busy {id}", "ERR busy {id}", "OK {id}"]
  })
}
