// These tests run the real main on a simulated network, disk and clock.
import tasks
import server/scenarios {
  checkpoint, power_loss, run_command, send_sigterm, start, write_bytes, write_file,
}
import ./samples

with scenarios

const arguments: Str = "--listen 127.0.0.1:8090 --catalog catalog"

fn with_server(scenario: fn()) {
  scenarios.run(
    main,
    settings: arguments.words().list(),
    files: [
      ("catalog/MX5/1.4/layout.json", samples.old_table),
      ("catalog/MX5/2.0/layout.json", samples.new_table),
      ("catalog/MX5/2.0/firmware.bin", samples.firmware),
    ],
    scenario,
  )
}

// Sends a request on the named connection, which stays open. The reply is empty if there was none.
fn send(connection: Str, request: Str) -> Text {
  write_bytes(connection, "{request}\n", 10s).bytes().utf8_lossy().trim_end()
}

// ## Connections

test "a line that isn't a request closes the connection, and the lines after it aren't run" {
  with_server(() => {
    reply = write_bytes("stranger", "HELLO\nORDER B1001 MX5 2.0\n", 1s)
    expect reply.bytes() == "ERR syntax\n"
    expect reply.is_closed()
    expect send("ann", "ORDER B1001 MX5 2.0").starts_with("OK ")
  })
}

test "a shutdown doesn't wait for an idle client" {
  with_server(() => {
    expect send("ann", "ORDER B1001 MX5 2.0").starts_with("OK ")
    since = checkpoint()
    send_sigterm()
    expect since.exit_codes() == [0]
    elapsed_ms = checkpoint().at - since.at
    expect elapsed_ms < 1000
  })
}

// ## The catalog

test "the server won't start with a mistake in its catalog, and says where it is" {
  (file, contents, complaint) = each(
    (
      "layout.json",
      samples.new_table.replace(`"offset": 16`, `"offset": 15`),
      "zero overlaps span",
    ),
    ("layout.json", samples.new_table.replace("step", "stepp"), "stepp"),
    ("layout.json", samples.new_table.replace("1/16", "0/16"), "must be a positive decimal"),
    ("firmware.bin", "", "is empty"),
  )

  with_server(() => {
    send_sigterm()
    write_file("catalog/MX5/2.0/{file}", contents)
    ended = run_command(arguments)
    expect ended.exit_code == 2
    expect ended.stderr.contains("catalog/MX5/2.0/{file}") and ended.stderr.contains(complaint)
  })
}

// ## Orders

test "an order needs firmware that the instrument can take" {
  with_server(() => {
    expect send("ann", "ORDER B1001 MX5 3.0") == "ERR release"
    expect send("ann", "ORDER B1001 MX5 1.4") == "ERR release"
    expect send("ann", "ORDER B1234567890 MX5 2.0") == "ERR long_serial"
  })
}

test "an order survives a power failure" {
  with_server(() => {
    id = send("before", "ORDER B1001 MX5 2.0").trim_prefix("OK ")
    power_loss()
    start([])
    expect send("after", "ORDER B1001 MX5 2.0") == "ERR busy {id}"
  })
}

test "of several orders for one instrument at once, only one is taken" {
  with_server(() => {
    replies = simulate(
      only: [],
      () => tasks.map_index(3, i => send("client-{i}", "ORDER B1001 MX5 2.0")),
    ).sorted()
    id = replies[2].trim_prefix("OK ")
    expect replies == ["ERR busy {id}", "ERR busy {id}", "OK {id}"]
  })
}
