// Runs the real main on a simulated network, disk and clock.
import server/scenarios { run_command }
import ../main
import ../samples { firmware }

pub const arguments: Str = "--listen 127.0.0.1:8090 --catalog catalog --tokens tokens"

pub fn with_server(scenario: fn()) {
  scenarios.run(
    main.main,
    settings: arguments.words().list(),
    files: [
      ("tokens", samples.tokens),
      ("catalog/MX5/1.4/layout.json", samples.old_table),
      ("catalog/MX5/2.0/layout.json", samples.new_table),
      ("catalog/MX5/2.0/firmware.bin", firmware),
    ],
    scenario,
  )
}

// Runs the server, which has to refuse its catalog or its tokens, and returns what it says.
pub fn refusal_at_startup() -> Text {
  ended = run_command(arguments)
  expect ended.exit_code == 2
  ended.stderr
}
