// The maker's releases, read from a folder at startup. Each is a folder MODEL/VERSION that has a
// layout.json, and a firmware.bin if balances may be updated to it.
import error
import io
import json
import sha256 { Sha256, sha256_of }
import ./layout { Layout, LayoutTable }
import ./names { Name, ReleaseName, Serial }
import ./refusal { Refusal }

const max_firmware_size = 64 << 20
const max_table_size = 4 << 20

// `hash` has had the bytes added, so that an image's digest doesn't have to go over them again.
pub type Firmware { pub readonly bytes: List<u8>, pub readonly hash: Sha256 }
  claim @hash.has_input(@bytes)

pub fn Firmware.new(take bytes: List<u8>) -> Firmware {
  claim result.bytes == old bytes

  var hash = Sha256.new()
  hash.add(bytes)
  Firmware { bytes, hash }
}

pub type Catalog {
  pub readonly layouts: Map<ReleaseName, Layout> = Map(),
  pub readonly firmware: Map<ReleaseName, Firmware> = Map(),
}
  // It holds no firmware but the maker's, so nothing else can be built into an image or sent.
  claim every name, firmware in @firmware { is_published(firmware.bytes, @layouts.get(name)) }

// These bytes have the digest that the release's table gives.
pub spec fn is_published(bytes: [u8], table: Layout?) -> Bool {
  table?.firmware_digest() is some(published) and published == sha256_of(bytes)
}

// A release that an instrument can be updated to.
pub data Target { layout: read Layout, firmware: read Firmware }

pub fn Catalog.target(self, name: ReleaseName) -> Target? {
  Target { layout: try @layouts.get(name), firmware: try @firmware.get(name) }
}

// Refuses an instrument whose serial number wouldn't fit in its new memory.
pub fn check_room(layout: Layout, serial: Serial) {
  if serial.size > layout.serial.size { fail Refusal.long_serial }
}

pub fn load(folder: Path) -> Catalog {
  var catalog = Catalog {}
  for model in list_names(folder) {
    for version in list_names("{folder}/{model}") {
      catalog.read_release(ReleaseName { model, version }, "{folder}/{model}/{version}")
    }
  }

  catalog
}

// Adds the release that's in this folder, in place of any with the same name.
fn Catalog.read_release(edit self, name: ReleaseName, folder: Path) {
  table_file: Path = "{folder}/layout.json"
  firmware_file: Path = "{folder}/firmware.bin"
  layout = read_layout(table_file)
  if read_firmware(firmware_file) is some(firmware) {
    published = layout.firmware_digest()
      else fail error.other("{table_file} is missing the firmware's digest, firmware_sha256")
    if published != firmware.hash.digest() {
      fail error.other("{firmware_file} has the wrong digest: its SHA-256 isn't firmware_sha256")
    }

    @firmware[name] = firmware
  } else {
    @firmware.swap_remove(name)
  }

  @layouts[name] = layout
}

fn list_names(folder: Path) -> List<Name> {
  io.list_names(folder).filter(name => not name.starts_with(".")).map(name => {
    Name.of(name) else fail error.other("{folder}: {name} can't be a model or a version")
  })
}

// The table is read strictly, since a misspelled "step" would otherwise change what a field means.
fn read_layout(file: Path) -> Layout {
  text = io.read(file, max_table_size)
  draft = json.decode_strict<LayoutTable>(text) catch e {
    if e.path == "firmware_sha256" { fail error.other("{file} has a malformed digest: {e}") }
    fail error.other("{file}: {e}")
  }

  if draft.flaw() is some(flaw) { fail error.other("{file}: {flaw}") }
  draft
}

fn read_firmware(file: Path) -> Firmware? {
  bytes = io.read(file, max_firmware_size) catch io.Error { reason: :missing, .. } { return none }
  if bytes.is_empty() { fail error.other("{file} is empty") }
  Firmware(bytes)
}
