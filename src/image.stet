// A personal image is a release's firmware, followed by one instrument's new calibration memory.
import crc
import sha256 { sha256_of }
import ./catalog { Firmware }
import ./digest { Digest }
import ./names { Serial }

pub const block_size = 1_024

// The firmware stays in the catalog. Its digest is kept here, so that an update can't be begun with
// one file and resumed with another.
pub data Image { firmware_digest: Digest, memory: List<u8>, digest: Digest }

// The image's digests are the SHA-256 of this firmware, and of this firmware followed by its
// memory.
pub spec fn Image.has_digests_of(self, firmware: [u8]) -> Bool {
  @firmware_digest == sha256_of(firmware) and @digest == sha256_of(firmware + @memory)
}

pub fn Image.new(firmware: Firmware, memory: [u8]) -> Image {
  claim result.memory == memory and result.has_digests_of(firmware.bytes)

  proof firmware.hash.digest_after_matches_spec(firmware.bytes, memory)
  Image {
    firmware_digest: firmware.hash.digest(),
    memory,
    digest: firmware.hash.digest_with(memory),
  }
}

pub fn Image.was_built_on(self, firmware: Firmware) -> Bool {
  claim result == (@firmware_digest == sha256_of(firmware.bytes))

  @firmware_digest == firmware.hash.digest()
}

pub fn Image.block_count(self, firmware: Firmware) -> Int {
  claim (result - 1) * block_size < firmware.bytes.size + @memory.size <= result * block_size

  (firmware.bytes.size + @memory.size).ceil_div(block_size)
}

pub spec fn block_of(whole: [u8], index: Size) -> [u8] {
  whole[min(index * block_size, whole.size)..min((index + 1) * block_size, whole.size)]
}

// Only the last block may be short.
pub fn Image.block(self, firmware: Firmware, index: Size) -> List<u8>? {
  claim (result is none) == (index * block_size >= firmware.bytes.size + @memory.size)
  claim if result is some(bytes) { bytes == block_of(firmware.bytes + @memory, index) }

  if index >= @block_count(firmware) { return none }

  start = index * block_size
  concat([overlap(start, firmware.bytes, 0), overlap(start, @memory, firmware.bytes.size)])
}

// The bytes that a block has of one part of the image.
fn overlap(block_start: Size, part: [u8], part_start: Size) -> [u8] {
  start = block_start - part_start
  part[start.clamp(0, part.size)..(start + block_size).clamp(0, part.size)]
}

// A block fails its check if it's damaged, or is for another instrument, update or position.
pub fn block_check(serial: Serial, id: Str, index: Size, bytes: [u8]) -> u32 {
  crc.crc32(crc.crc32(0, "{serial} {id} {index} "), bytes)
}
