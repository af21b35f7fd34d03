expect decode([0x34, 0x12], :uint16, :little) == 0x1234
expect decode([0x12, 0x34], :uint16, :big) == 0x1234
expect decode([0xfe, 0xff], :uint16, :little) == 65_534
expect decode([0xfe, 0xff], :int16, :little) == -2
expect encode(-2, :int24, :big) == [0xff, 0xff, 0xfe]

test "each type has the size and the range that its name says" {
  kind = each(NumberType.all)
  bits = 8 * kind.size
  half = i128(1) << (bits - 1)
  if kind.name == "int{bits}" {
    expect (kind.lowest, kind.highest) == (-half, half - 1)
  } else {
    expect kind.name == "uint{bits}"
    expect (kind.lowest, kind.highest) == (0, 2 * half - 1)
  }
}

test "the ends of each range read back" {
  kind = each(NumberType.all)
  order = each(ByteOrder.all)
  number = each(kind.lowest, kind.highest)
  expect decode(encode(number, kind, order), kind, order) == number
}
