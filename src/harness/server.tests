// Runs the real main on a simulated network, disk and clock, and gives it its files.
import server/scenarios {
  power_loss, read_file_bytes, remove_file, run_command, send_sigterm, start, write_file,
}
import ../main
import ../samples

// ## What the server reads at startup

// The tokens, and the files of the MX5's releases. 1.4 is the old one, and 2.0 the new.
pub data Files {
  tokens: Text = samples.tokens,
  old_table: Text = samples.old_table,
  old_firmware: List<u8>? = none,
  table: Text = samples.new_table,
  firmware: List<u8>? = samples.firmware,
  other_tables: List<(Text, Text)> = [],  // the version and the table of each further release
}

// These have firmware that takes three blocks.
pub const usual: Files = Files {}

// These are the README's, whose firmware takes one block.
pub const example: Files = usual.with_firmware(samples.example_firmware)

// With these, a balance may be ordered back to release 1.4.
pub const reversible: Files = Files {
  old_table: samples.old_table.replace(
    `"fields"`,
    "\"firmware_sha256\": \"{samples.digest_of(samples.firmware)}\", \"fields\"",
  ),
  old_firmware: samples.firmware,
}

// Gives release 2.0 this firmware, and the example's table with its digest.
pub fn Files.with_firmware(self, bytes: [u8]) -> Files {
  Files { ..self, table: samples.table_for(bytes), firmware: copy bytes }
}

// Replaces some text in the table of release 2.0.
pub fn Files.with_edit(self, was: Str, now: Str) -> Files {
  if not @table.contains(was) { panic("the table doesn't have {was}") }
  Files { ..self, table: @table.replace(was, now) }
}

// By this table, the new firmware would take `zero` for a tenth of what it is.
pub fn Files.with_wrong_table(self) -> Files {
  @with_edit(`"0.001", "unit": "mg"`, `"0.01", "unit": "mg"`)
}

// Each file's path, with its bytes if it's there.
fn Files.listed(self, catalog: Str) -> List<(Text, List<u8>?)> {
  var listed: List<(Text, List<u8>?)> = [
    ("tokens", copy @tokens.bytes),
    ("{catalog}/MX5/1.4/layout.json", copy @old_table.bytes),
    ("{catalog}/MX5/1.4/firmware.bin", @old_firmware),
    ("{catalog}/MX5/2.0/layout.json", copy @table.bytes),
    ("{catalog}/MX5/2.0/firmware.bin", @firmware),
  ]
  for (version, table) in @other_tables {
    listed.push(("{catalog}/MX5/{version}/layout.json", copy table.bytes))
  }

  listed
}

// ## Starting and restarting

fn arguments(catalog: Str) -> Text {
  "--listen 127.0.0.1:8090 --catalog {catalog} --tokens tokens"
}

pub fn with_server(files: Files = usual, scene: fn()) {
  present = files.listed("catalog").filter_map(((path, bytes)) => (copy path, copy try bytes))
  settings = arguments("catalog")
  scenarios.run(
    main.main,
    settings: settings.words().list(),
    files: present.map(((path, bytes)) => (path[..], bytes[..])),
    scene,
  )
}

fn write_files(listed: [(Text, List<u8>?)]) {
  for (path, contents) in listed {
    if contents is some(bytes) { write_file(path, bytes) } else { remove_file(path) }
  }
}

// Stops the server by SIGTERM, if it's running, and starts it on these files.
pub fn restart(files: Files) {
  write_files(files.listed("catalog"))
  start([])
}

// A scene can't remove a folder, so this moves the server to another catalog. `restart` and
// `new_firmware` know only the first one, so use neither after it.
pub fn restart_without(version: Str, files: Files) {
  write_files(files.listed("smaller").filter(((path, _)) => not path.contains("/{version}/")))
  start(arguments("smaller").words().map(word => "{word}"))
}

// Stops the server, which then has to refuse to start on these files. Returns what it says.
pub fn refusal_at_startup(files: Files) -> Text {
  send_sigterm()
  write_files(files.listed("catalog"))
  ended = run_command(arguments("catalog"))
  expect ended.exit_code == 2
  ended.stderr
}

pub fn cut_power_and_restart() {
  power_loss()
  start([])
}

// The firmware that the catalog now has for release 2.0.
pub fn new_firmware() -> List<u8> {
  read_file_bytes("catalog/MX5/2.0/firmware.bin") else panic("release 2.0 has no firmware")
}
