// A SHA-256, of a firmware file or of an image.
import codec

pub type Digest = [u8; 32]

// A digest as a layout table writes it.
pub type DigestText = Text where from_hex(it) is not none, "must be 64 hex digits"

pub fn from_hex(text: Str) -> Digest? {
  bytes = try codec.from_hex(text)
  var digest: Digest = [0; 32]
  if bytes.size != digest.size { return none }

  digest.copy_from(bytes)
  digest
}
