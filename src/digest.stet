// A SHA-256, of a firmware file or of an image.
import arrays
import codec

pub type Digest = [u8; 32]

// A digest as a layout table writes it.
pub type DigestText = Text where from_hex(it) is not none, "must be 64 hex digits"

pub fn from_hex(text: Str) -> Digest? { arrays.from_list(try codec.from_hex(text)) }
