// The names of instruments, firmware releases and fields.

pub const max_name_size = 64

const name_bytes = ascii_set_where(c => c is 'a'..='z' | 'A'..='Z' | '0'..='9' | '-' | '_' | '.')

// A name is one word of the protocol, so it can't break up a reply that quotes it.
pub type Name = Text
  where 1 <= it.size <= max_name_size and it.bytes.all(c => name_bytes.has(c)),
    "must be 1 to 64 letters, digits, dashes, underscores or dots"

// An instrument's serial number.
pub type Serial = Name

// One version of the firmware for one model of balance.
pub data ReleaseName { model: Name, version: Name }
