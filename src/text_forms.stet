// Values that a layout table writes in a form of their own. amounts.stet has that of a step, and
// digest.stet that of a digest.
import codec
import json
import ./numbers { Raw }

// A number that some type can hold. JSON has it without the quotes that an i128 would need.
pub data Count { raw: Raw }

pub Count is StandIn {
  rejection = "must be a count that its type holds, with no point or exponent"

  fn stand_in(self) -> json.Number {
    json.Number.of("{@raw}") else panic("an integer is a JSON number")
  }

  fn from_stand_in(take number: json.Number) -> Count? {
    raw = i128.parse(number.source) catch _ { return none }
    Count { raw: try Raw.of(raw) }
  }
}

// The bytes that a memory begins with, written in hex. Two layouts may have the same ones, so they
// don't say which layout a memory is in.
pub data Signature { bytes: List<u8> }

pub Signature is Shown {
  fn text(self) -> Text { codec.hex(@bytes) }
}

pub Signature is FromText {
  misfit = "must be bytes in hex"

  fn read(text: Str) -> Signature? { Signature { bytes: try codec.from_hex(text) } }
}
