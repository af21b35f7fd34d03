// Integers as firmware stores them.

pub type ByteOrder = little | big

// Signed types are in two's complement.
pub table NumberType | size: Size | lowest: i128           | highest: i128 {
  uint8              | 1          | 0                      | 0xff
  uint16             | 2          | 0                      | 0xffff
  uint24             | 3          | 0                      | 0xff_ffff
  uint32             | 4          | 0                      | 0xffff_ffff
  uint64             | 8          | 0                      | 0xffff_ffff_ffff_ffff
  int8               | 1          | -0x80                  | 0x7f
  int16              | 2          | -0x8000                | 0x7fff
  int24              | 3          | -0x80_0000             | 0x7f_ffff
  int32              | 4          | -0x8000_0000           | 0x7fff_ffff
  int64              | 8          | -0x8000_0000_0000_0000 | 0x7fff_ffff_ffff_ffff
}

// A number that some NumberType can hold.
pub type Raw = i128 where -0x8000_0000_0000_0000 <= it <= 0xffff_ffff_ffff_ffff

pub fn NumberType.holds(self, number: i128) -> Bool { @lowest <= number <= @highest }

fn NumberType.modulus(self) -> i128 {
  claim result == pow256(@size)

  @highest - @lowest + 1
}

// The number that firmware reads from these bytes.
pub spec fn number_in(bytes: [u8], kind: NumberType, order: ByteOrder) -> Int {
  unsigned = big_endian(if order is :big { bytes } else { bytes.reversed() })
  is_negative = kind.lowest < 0 and 2 * unsigned >= pow256(bytes.size)
  if is_negative { unsigned - pow256(bytes.size) } else { unsigned }
}

pub fn decode(bytes: [u8], kind: NumberType, order: ByteOrder) -> Raw {
  require bytes.size == kind.size
  claim result == number_in(bytes, kind, order)
  claim kind.holds(result)

  unsigned = from_big_endian(if order is :big { copy bytes } else { bytes.reversed() })
  if unsigned > kind.highest { unsigned - kind.modulus() } else { unsigned }
}

pub fn encode(number: Raw, kind: NumberType, order: ByteOrder) -> List<u8> {
  require kind.holds(number)
  claim result.size == kind.size
  claim number_in(result, kind, order) == number

  unsigned = if number < 0 { number + kind.modulus() } else { number }
  bytes = to_big_endian(unsigned, kind.size)
  if order is :big { bytes } else { bytes.reversed() }
}

fn from_big_endian(bytes: [u8]) -> i128 {
  require bytes.size <= 8
  claim result == big_endian(bytes)

  var number: i128 = 0
  for byte in bytes { number = number * 256 + byte }

  number
}

fn to_big_endian(number: i128, size: Size) -> List<u8> {
  require number >= 0
  claim result == big_endian_bytes(number, size)

  var bytes = List<u8>(), rest = number
  for done in 0..size {
    invariant rest >= 0
      and big_endian_bytes(rest, size - done) + bytes == big_endian_bytes(number, size)

    bytes.insert(0, u8(rest % 256))
    rest /= 256
  }

  bytes
}
