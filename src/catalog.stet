// The maker's releases, read from a folder at startup. Each is a folder MODEL/VERSION that has a
// layout.json, and a firmware.bin if balances may be updated to it.
import error
import io
import json
import sha256 { Sha256, sha256_of }
import ./layout { Layout, LayoutTable }
import ./names { Name, ReleaseName, Serial }
import ./refusal { Refusal }

const max_firmware_size = 64 << 20
const max_table_size = 4 << 20

// `hash` has had the bytes added, so that an image's digest doesn't have to go over them again.
pub type Firmware { pub readonly bytes: List<u8>, pub readonly hash: Sha256 }
  claim @hash.has_input(@bytes)

pub fn Firmware.new(take bytes: List<u8>) -> Firmware {
  claim result.bytes == old bytes

  var hash = Sha256.new()
  hash.add(bytes)
  Firmware { bytes, hash }
}

// A release has no firmware if balances are only updated from it.
type Release { layout: Layout, firmware: Firmware? }
  // It holds no firmware but the maker's, so nothing else can be built into an image or sent.
  claim if @firmware is some(firmware) { is_published(firmware.bytes, @layout) }

// These bytes have the digest that the release's table gives.
pub spec fn is_published(bytes: [u8], table: Layout?) -> Bool {
  table?.firmware_digest() is some(published) and published == sha256_of(bytes)
}

pub type Catalog { releases: Map<ReleaseName, Release> = Map() }

pub fn Catalog.layout(self, name: ReleaseName) -> read Layout? {
  from self

  @releases.get(name)?.layout
}

pub fn Catalog.firmware(self, name: ReleaseName) -> read Firmware? {
  from self

  @releases.get(name)?.firmware
}

// A release that an instrument can be updated to.
pub data Target { layout: read Layout, firmware: read Firmware }

pub fn Catalog.target(self, name: ReleaseName) -> Target? {
  Target { layout: try @layout(name), firmware: try @firmware(name) }
}

// Refuses an instrument whose serial number wouldn't fit in its new memory.
pub fn check_room(layout: Layout, serial: Serial) {
  if serial.size > layout.serial.size { fail Refusal.long_serial }
}

pub fn load(folder: Path) -> Catalog {
  var catalog = Catalog {}
  for model in list_names(folder) {
    for version in list_names("{folder}/{model}") {
      release = read_release("{folder}/{model}/{version}")
      catalog.releases[ReleaseName { model, version }] = release
    }
  }

  catalog
}

fn read_release(folder: Path) -> Release {
  table_file: Path = "{folder}/layout.json"
  firmware_file: Path = "{folder}/firmware.bin"
  layout = read_layout(table_file)
  firmware = read_firmware(firmware_file) else return Release { layout, firmware: none }

  published = layout.firmware_digest()
    else fail error.other("{table_file} is missing the firmware's digest, firmware_sha256")
  if published != firmware.hash.digest() {
    fail error.other("{firmware_file} has the wrong digest: its SHA-256 isn't firmware_sha256")
  }

  Release { layout, firmware }
}

fn list_names(folder: Path) -> List<Name> {
  io.list_names(folder).filter(name => not name.starts_with(".")).map(name => {
    Name.of(name) else fail error.other("{folder}: {name} can't be a model or a version")
  })
}

// The table is read strictly, since a misspelled "step" would otherwise change what a field means.
fn read_layout(file: Path) -> Layout {
  text = io.read(file, max_table_size)
  draft = json.decode_strict<LayoutTable>(text) catch e {
    if e.path == "firmware_sha256" { fail error.other("{file} has a malformed digest: {e}") }
    fail error.other("{file}: {e}")
  }

  if draft.flaw() is some(flaw) { fail error.other("{file}: {flaw}") }
  draft
}

fn read_firmware(file: Path) -> Firmware? {
  bytes = io.read(file, max_firmware_size) catch io.Error { reason: :missing, .. } { return none }
  if bytes.is_empty() { fail error.other("{file} is empty") }
  Firmware(bytes)
}
