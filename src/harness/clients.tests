// Plays a technician or a balance, a request at a time.
import codec
import crc
import server/scenarios { checkpoint, write_bytes }
import ./server { new_firmware }
import ../samples { firmware, imprecise_b1001, new_b1001 }

// ## Connections

pub data Client { connection: Text }

// The reply is empty if there was none.
pub fn Client.send(self, request: Str) -> Text {
  write_bytes(@connection, "{request}\n", 10s).bytes().utf8_lossy().trim_end()
}

// Each call makes a new connection.
pub fn sign_in(name: Str) -> Client {
  client = Client { connection: "{name} at {checkpoint().at}" }
  role = if name is "ann" | "bo" { "TECHNICIAN" } else { "BALANCE" }
  expect client.send("{role} {name} example-token-of-{name}") == "OK"
  client
}

// ## A technician's requests

// Has Ann order release 2.0 for a balance, and returns the update's id.
pub fn order(serial: Str) -> Text {
  reply = sign_in("ann").send("ORDER {serial} MX5 2.0")
  expect reply.starts_with("OK ")
  reply.trim_prefix("OK ")
}

// Has Ann approve these choices for B1001, and returns the new update's id.
pub fn approve(stopped: Str, pairs: Str) -> Text {
  reply = sign_in("ann").send("APPROVE B1001 {stopped} {pairs}")
  expect reply.starts_with("OK ")
  reply.trim_prefix("OK ")
}

pub fn recall() -> Text { sign_in("ann").send("RECALL MX5 2.0") }

// Ends B1001's open update, if it has one.
pub fn give_up() {
  status = sign_in("B1001").send("STATUS")
  ["OK", stage, id] = status.words().list() else return
  verb = if stage is "pulling" | "ready" { "CANCEL" } else { "ABANDON" }
  expect sign_in("ann").send("{verb} B1001 {id}").starts_with("OK ")
}

// The id and the stage of each of the instrument's updates.
pub fn stages(serial: Str) -> List<Text> {
  sign_in("ann").send("HISTORY {serial}").lines()[1..].map(line => "{line.cut_text(" MX5").0}")
}

pub fn account(id: Str) -> List<Text> {
  sign_in("ann").send("ACCOUNT B1001 {id}").lines()[1..].map(line => "{line}")
}

// ## A balance's requests

// Checks the reply to a BLOCK as a balance does, and returns its bytes.
pub fn checked_block(reply: Str, serial: Str, id: Str, index: Int) -> List<u8> {
  ["OK", hex, check] = reply.words().list() else panic("a block was refused: {reply}")
  bytes = samples.unhex(hex)
  expect check == crc.crc32(0, concat(["{serial} {id} {index} ", bytes])).hex(8)
  bytes
}

// Fetches one block, on a connection of its own.
pub fn fetch(serial: Str, id: Str, index: Int) -> List<u8> {
  checked_block(sign_in(serial).send("BLOCK {id} {index}"), serial, id, index)
}

// The image that has this memory, after whichever firmware the catalog has now.
pub fn image_with(new_memory: Str) -> List<u8> { new_firmware() + samples.unhex(new_memory) }

pub fn digest_with(new_memory: Str) -> Text { samples.digest_of(image_with(new_memory)) }

// The request of a balance that has that image in its flash.
pub fn read_back(id: Str, new_memory: Str) -> Text {
  "READBACK {id} {digest_with(new_memory)} {new_memory}"
}

// ## Taking an update through its stages

// Takes an update as far as `ready`, and returns its id.
pub fn prepare(serial: Str, old_memory: Str) -> Text {
  id = order(serial)
  expect sign_in(serial).send("MEMORY {id} MX5 1.4 {old_memory}") == "OK saved"
  id
}

// Takes an update as far as `writing`, and returns its id.
pub fn erase(serial: Str, old_memory: Str) -> Text {
  id = prepare(serial, old_memory)
  expect sign_in(serial).send("ERASE {id} {old_memory}") == "OK erase"
  id
}

// Sends B1001's memory, with its release, and returns the new memory in the image's blocks.
pub fn converted(id: Str, version: Str, old_memory: Str) -> Text {
  balance = sign_in("B1001")
  expect balance.send("MEMORY {id} MX5 {version} {old_memory}") == "OK saved"
  expect balance.send("ERASE {id} {old_memory}") == "OK erase"
  received = fetch("B1001", id, 0) + fetch("B1001", id, 1) + fetch("B1001", id, 2)
  codec.hex(received[firmware.size..])
}

// Takes the README's update on from `OK erase`.
pub fn finish_example(id: Str) {
  digest = "9980e69975df1b1dd37c56d88defc89b90ddb9b5dde6a784a71558146a373701"
  balance = sign_in("B1001")
  expect balance.send("IMAGE {id}") == "OK 17 32 1 {digest}"
  expect fetch("B1001", id, 0) == samples.example_firmware + samples.unhex(new_b1001)
  expect balance.send("READBACK {id} {digest} {new_b1001}") == "OK activate"
  expect balance.send("RUNNING {id} MX5 2.0") == "OK done"
}

// Orders an update that this memory stops, and returns its id.
pub fn stop(serial: Str, old_memory: Str) -> Text {
  id = order(serial)
  expect sign_in(serial).send("MEMORY {id} MX5 1.4 {old_memory}").starts_with("ERR stopped ")
  id
}

// Returns the ids of a stopped update, and of the one that's approved to follow it.
pub fn stop_and_approve() -> (Text, Text) {
  stopped = stop("B1001", imprecise_b1001)
  (stopped, approve(stopped, "reference=342"))
}
