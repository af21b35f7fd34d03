// A balance that keeps the resuming rules in PROTOCOL.md, and can lose power after any write. It
// takes the usual files.
import codec
import server/scenarios { checkpoint }
import ./clients { checked_block, Client, image_with, sign_in }
import ../samples { firmware }

// What a balance records where an erase won't reach it.
pub data Record { id: Text, is_erased: Bool = false, blocks_written: Int = 0 }

// Its flash has its firmware and then its memory, and is erased and written a block at a time.
pub data Balance {
  serial: Text,
  flash: List<u8>,
  can_start: Bool = true,  // whether its firmware, old or new, can run and so be calibrated
  record: Record = Record { id: "" },
  writes_left: Int? = none,  // Its power fails after this many more writes.
}

// The balance has lost its power, or got a reply that it can't go on from.
type Interrupted {}

pub fn Balance.new(serial: Str, old_memory: Str) -> Balance {
  var flash = firmware.reversed() + samples.unhex(old_memory)
  flash.grow_to(firmware.size + 32, 0xff)
  Balance { serial, flash }
}

fn Balance.old_memory(self) -> Text { codec.hex(@flash[firmware.size..firmware.size + 20]) }

pub fn Balance.new_memory(self) -> Text { codec.hex(@flash[firmware.size..]) }

pub fn Balance.has_new_firmware(self) -> Bool { @flash.starts_with(firmware) }

// Its release and its memory, in the words that MEMORY takes.
pub fn Balance.holding(self) -> Text {
  if @has_new_firmware() { "MX5 2.0 {@new_memory()}" } else { "MX5 1.4 {@old_memory()}" }
}

pub fn Balance.calibrate(edit self, memory: Str) {
  for at, byte in samples.unhex(memory) { @flash[firmware.size + at] = byte }
}

// This follows each write, so that a test can cut the power between any two.
fn Balance.wrote(edit self) {
  left = @writes_left else return
  @writes_left = if left > 1 { left - 1 } else { none }
  if left == 1 { fail Interrupted {} }
}

fn insist(line: Client, request: Str, reply: Str) {
  if line.send(request) != reply { fail Interrupted {} }
}

// Connects, and goes on with its update until that's done or it's interrupted.
pub fn Balance.resume(edit self) {
  @follow_rules(Client { connection: "{@serial} at {checkpoint().at}" }) catch _ {}
}

fn Balance.follow_rules(edit self, line: Client) {
  insist(line, "BALANCE {@serial} example-token-of-{@serial}", "OK")
  status = line.send("STATUS")
  ["OK", _, id] = status.words().list() else return

  if @record.id != id or (@can_start and not @record.is_erased) { @ask_to_erase(line, id) }
  if not @record.is_erased { @erase() }
  if not @can_start { @install(line) }
  _ = line.send("RUNNING {id} MX5 2.0")
}

fn Balance.ask_to_erase(edit self, line: Client, id: Str) {
  sent = if @can_start { @holding() } else { @fetch_backup(line) }
  [_, _, memory] = sent.words().list() else panic("that isn't a release and a memory")
  insist(line, "MEMORY {id} {sent}", "OK saved")
  insist(line, "ERASE {id} {memory}", "OK erase")
  @record = Record { id }
  @wrote()
  @can_start = false
  @wrote()
}

fn Balance.fetch_backup(self, line: Client) -> Text {
  reply = line.send("BACKUP {@record.id}")
  reply.strip_prefix("OK ") else fail Interrupted {}
}

fn Balance.erase(edit self) {
  for block in 0..3 {
    for at in 1024 * block..min(1024 * (block + 1), @flash.size) { @flash[at] = 0xff }
    @wrote()
  }

  @record.is_erased = true
  @wrote()
}

fn Balance.install(edit self, line: Client) {
  while @record.blocks_written < 3 {
    index = @record.blocks_written
    reply = line.send("BLOCK {@record.id} {index}")
    if not reply.starts_with("OK ") { fail Interrupted {} }

    // A write can only clear bits, so one over flash that wasn't erased is spoiled.
    for at, byte in checked_block(reply, @serial, @record.id, index) {
      @flash[1024 * index + at] &= byte
    }

    @wrote()
    @record.blocks_written += 1
    @wrote()
  }

  digest = samples.digest_of(@flash)
  reply = line.send("READBACK {@record.id} {digest} {@new_memory()}")
  if reply.starts_with("ERR mismatch") { @record = Record { id: @record.id } }
  if reply != "OK activate" { fail Interrupted {} }
  @can_start = true
  @wrote()
}

// An update that isn't interrupted makes this many writes. The last one activates.
pub const write_count = 13

pub fn expect_updated(balance: Balance, new_memory: Str) {
  expect balance.can_start and balance.flash == image_with(new_memory)
  latest = sign_in("ann").send("HISTORY {balance.serial}").lines().last() else ""
  expect latest.starts_with("{balance.record.id} done ")
}
