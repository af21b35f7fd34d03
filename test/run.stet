// Checks the built server, for what a simulation can't show: real sockets, many balances at once,
// a large recall, and the largest firmware, memory and tables. It packs the memories by itself.
import codec
import crc
import exec
import io
import net
import settings
import sha256
import tasks
import unix
import server/listener

// In version 1 of a model, each field is a big-endian uint16 in tenths. In version 2 they're in the
// opposite order, and each is a little-endian uint64 in thousandths. Each byte after them is an
// unused span of its own, which makes the most spans. Version 3 is version 2 with every field
// renamed, which makes the most stops.
data Model { name: Str, field_count: Size, memory_size: Size, firmware_size: Size }

const usual = Model { name: "usual", field_count: 50, memory_size: 512, firmware_size: 100_000 }

const largest = Model {
  name: "largest",
  field_count: 4_096,
  memory_size: 65_536,
  firmware_size: 64 << 20,
}

const balance_count = 100
const header_size = 8  // A memory begins with its version and a serial number.

fn field_name(version: u8, index: Size) -> Text {
  if version == 3 { "n{index.zero_pad(63)}" } else { index.zero_pad(64) }
}

fn Model.layout(self, version: u8) -> Text {
  fields = List.filled_by(@field_count, index => {
    (offset, kind, step) = if version == 1 {
      (2 * index, "uint16", "0.1")
    } else {
      (8 * (@field_count - 1 - index), "uint64", "0.001")
    }

    """
      \{"name": "{field_name(version, index)}", "offset": {header_size + offset},
      "type": "{kind}", "step": "{step}", "unit": "{"u".repeat(64)}"}
      """
  })

  fields_end = header_size + @field_count * (if version == 1 { 2 } else { 8 })
  unused = List.filled_by(@memory_size - 4 - fields_end, index => {
    "\{\"offset\": {fields_end + index}, \"size\": 1}"
  })

  digest = if version == 1 {
    ""
  } else {
    ", \"firmware_sha256\": \"{codec.hex(sha256.sha256(@firmware()))}\""
  }

  order = if version == 1 { "big" } else { "little" }
  """
    \{"size": {@memory_size}, "byte_order": "{order}", "signature": "0{version}",
    "serial": \{"offset": 1, "size": 7}, "checksum": "crc32", "fields": [{fields.join(",")}],
    "unused": [{unused.join(",")}]{digest}}
    """
}

fn Model.firmware(self) -> List<u8> { List.filled_by(@firmware_size, at => u8(at % 251)) }

// Each of these has as many digits as a count can.
fn supplied_count(index: Size) -> u64 { u64.max_value() - u64(index) }

// Each balance has values of its own, which come from its number.
fn Model.memory(self, version: u8, balance: Size) -> List<u8> {
  var bytes: List<u8> = [version]
  bytes.extend("B{balance}")
  bytes.grow_to(header_size, 0)
  for index in 0..@field_count {
    if version == 1 {
      bytes.put_be16(u16(balance + index))
    } else if version == 2 {
      bytes.put_le64(u64(100 * (balance + @field_count - 1 - index)))
    } else {
      bytes.put_le64(supplied_count(@field_count - 1 - index))
    }
  }

  bytes.grow_to(@memory_size - 4, 0xff)
  checksum = crc.crc32(0, bytes)
  if version == 1 { bytes.put_be32(checksum) } else { bytes.put_le32(checksum) }
  bytes
}

fn write_settings() {
  for model in [usual, largest] {
    for version in [u8(1), u8(2), u8(3)] {
      io.make_folders("catalog/{model.name}/{version}")
      io.save("catalog/{model.name}/{version}/layout.json", model.layout(version))
      if version > 1 {
        io.save("catalog/{model.name}/{version}/firmware.bin", model.firmware())
      }
    }
  }

  var tokens = "ann 2 example-token-of-ann\n"
  for balance in 0..=balance_count { tokens.add("B{balance} 1 example-token-of-B{balance}\n") }
  io.save("tokens", tokens)
}

fn receive(edit line: listener.Connection) -> Text { line.read_line(1 << 20).utf8_lossy() }

fn expect_reply(edit line: listener.Connection, request: Str, expected: Str) {
  line.send("{request}\n")
  reply = receive(edit line)
  if reply != expected {
    panic("{request.first_bytes(60)} got {reply.first_bytes(60)}")
  }
}

fn expect_listing(edit line: listener.Connection, request: Str, beginnings: [Text]) {
  expect_reply(edit line, request, "OK {beginnings.size}")
  for index, beginning in beginnings {
    entry = receive(edit line)
    if not entry.starts_with(beginning) { panic("line {index} of {request} is {entry}") }
  }
}

// Returns the new update's id.
fn open_update(edit line: listener.Connection, request: Str) -> Text {
  line.send("{request}\n")
  reply = receive(edit line)
  reply.strip_prefix("OK ") else panic("{request.first_bytes(60)} got {reply}")
}

fn sign_in(socket: net.Conn, role: Str, name: Str) -> listener.Connection {
  var line = listener.wrap_outgoing(socket.id(), 60s)
  expect_reply(edit line, "{role} {name} example-token-of-{name}", "OK")
  line
}

fn update(port: net.Port, model: Model, balance: Size) {
  socket = net.connect("127.0.0.1", port)
  var ann = sign_in(socket, "TECHNICIAN", "ann")
  id = open_update(edit ann, "ORDER B{balance} {model.name} 2")

  play_balance(port, model, balance, id)

  backup = codec.hex(model.memory(1, balance))
  expect_reply(edit ann, "BACKUP B{balance} {id}", "OK {model.name} 1 {backup}")
  names = List.filled_by(model.field_count, index => field_name(2, index))
  expect_listing(edit ann, "ACCOUNT B{balance} {id}", names)
}

fn play_balance(port: net.Port, model: Model, balance: Size, id: Str) {
  old_memory = codec.hex(model.memory(1, balance))
  new_memory = model.memory(2, balance)
  image = model.firmware() + new_memory
  digest = codec.hex(sha256.sha256(image))
  sizes = "{model.firmware_size} {model.memory_size} {image.size.ceil_div(1024)}"

  socket = net.connect("127.0.0.1", port)
  var line = sign_in(socket, "BALANCE", "B{balance}")
  expect_reply(edit line, "STATUS", "OK pulling {id}")
  expect_reply(edit line, "MEMORY {id} {model.name} 1 {old_memory}", "OK saved")
  expect_reply(edit line, "IMAGE {id}", "OK {sizes} {digest}")
  expect_reply(edit line, "ERASE {id} {old_memory}", "OK erase")
  for index, block in image.chunks(1024).list() {
    check = crc.crc32(0, concat(["B{balance} {id} {index} ", block]))
    expect_reply(edit line, "BLOCK {id} {index}", "OK {codec.hex(block)} {check.hex(8)}")
  }

  expect_reply(edit line, "READBACK {id} {digest} {codec.hex(new_memory)}", "OK activate")
  expect_reply(edit line, "RUNNING {id} {model.name} 2", "OK done")
}

// Orders version 3 for B0, and approves all 8,192 of its stops in one line.
fn approve_most_stops(port: net.Port) {
  ann_socket = net.connect("127.0.0.1", port)
  var ann = sign_in(ann_socket, "TECHNICIAN", "ann")
  balance_socket = net.connect("127.0.0.1", port)
  var balance = sign_in(balance_socket, "BALANCE", "B0")
  old_memory = codec.hex(largest.memory(2, 0))
  count = largest.field_count

  stopped = open_update(edit ann, "ORDER B0 largest 3")
  expect_reply(
    edit balance,
    "MEMORY {stopped} largest 2 {old_memory}",
    "ERR stopped {field_name(3, 0)} no_default",
  )
  expect_listing(edit ann, "STOPPED", ["B0 {stopped} largest 3"])
  expect_listing(
    edit ann,
    "CHOICES B0 {stopped}",
    List.filled_by(count, i => "{field_name(3, i)} no_default: 0 to {u64.max_value()}")
      + List.filled_by(count, i => "{field_name(2, i)} no_place: drop"),
  )

  pairs =
    List.filled_by(count, i => "{field_name(2, i)}=drop {field_name(3, i)}={supplied_count(i)}")
  id = open_update(edit ann, "APPROVE B0 {stopped} {pairs.join(" ")}")
  new_memory = largest.memory(3, 0)
  digest = codec.hex(sha256.sha256(largest.firmware() + new_memory))
  expect_reply(edit balance, "MEMORY {id} largest 2 {old_memory}", "OK saved")
  expect_reply(edit balance, "ERASE {id} {old_memory}", "OK erase")
  expect_reply(edit balance, "READBACK {id} {digest} {codec.hex(new_memory)}", "OK activate")
  expect_listing(
    edit ann,
    "ACCOUNT B0 {id}",
    List.filled_by(count, i => "{field_name(3, i)} APPROVED no_default by ann: none -> ")
      + List.filled_by(count, i => "{field_name(2, i)} APPROVED no_place by ann: "),
  )
}

// Orders the same release for C0 to C9999, on 100 connections, and recalls it in one request.
fn recall_many(port: net.Port) {
  lines = tasks
    .map_index(100, hundreds => {
      socket = net.connect("127.0.0.1", port)
      var line = sign_in(socket, "TECHNICIAN", "ann")
      List.filled_by(100, rest => {
        serial = "C{100 * hundreds + rest}"
        "{serial} {open_update(edit line, "ORDER {serial} usual 2")} pulling"
      })
    })
    .join([])
    .sorted()

  first = lines[..6].map(line => "{line.cut(' ').0}").join(" ")
  if first != "C0 C1 C10 C100 C1000 C1001" { panic("the expected lines begin with {first}") }

  ann_socket = net.connect("127.0.0.1", port)
  var ann = sign_in(ann_socket, "TECHNICIAN", "ann")
  expect_listing(edit ann, "RECALL usual 2", lines)
  expect_reply(edit ann, "RECALL usual 2", "OK 0")
}

fn main() {
  program = Env.get("PROGRAM") else panic("PROGRAM isn't set")
  port = settings.port("PORT") else panic("PORT isn't set")
  write_settings()

  command =
    exec.any_program(program, ["--listen=127.0.0.1:{port}", "--catalog=catalog", "--tokens=tokens"])
  :started(server) = exec.start(command, exec.Start { output: :pipe, error: :inherit })
    else panic("the server didn't start")
  if Exec.stream(server, :output)?.next() is none { panic("the server didn't start") }

  _ = tasks.map_index(balance_count + 1, balance => {
    update(port, if balance == 0 { largest } else { usual }, balance)
  })

  approve_most_stops(port)
  recall_many(port)

  // On Windows, :term is a kill.
  stopped = exec.stop(server, :term, 10s)
  if stopped is not :exited(0) and Process.system() is not :windows {
    panic("the server didn't stop cleanly")
  }
}
