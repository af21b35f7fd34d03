import json
import ./layout { LayoutTable }
import ./numbers { NumberType }
import ./samples { new_layout, old_layout, unhex }

// Converts a memory of B1001's, which has to be stopped, and lists why.
fn stops(hex: Text, from: Layout, to: Layout) -> List<Text> {
  converted = convert(unhex(hex), from, to, "B1001")
  expect converted.new_memory is none
  converted.entries.filter_map(entry => entry.stop()).map(it => "{it.field} {it.reason.name}")
}

test "fields are moved, widened, rescaled and added" {
  first = convert(unhex(samples.old_b1001), old_layout(), new_layout(), "B1001")
  expect first.new_memory == unhex(samples.new_b1001)

  second = convert(unhex(samples.old_b1002), old_layout(), new_layout(), "B1002")
  expect second.new_memory == unhex(samples.new_b1002)
}

test "a release with the same layout gets the same memory" {
  same = unhex(samples.new_b1001)
  expect convert(same, new_layout(), new_layout(), "B1001").new_memory == same
}

test "unused bytes aren't carried over, and those of a new memory hold its fill" (
  old_fill: u8,
  new_fill: u8,
) {
  from = LayoutTable { ..new_layout(), fill: old_fill }
  old_memory = memory.build(from, "B1001", [1, 2, 3, 4, 45])
  converted = convert(old_memory, from, LayoutTable { ..from, fill: new_fill }, "B1001")
  new_memory = converted.new_memory else panic("the conversion stopped")
  expect new_memory[..28] == old_memory[..25] + [new_fill, new_fill, new_fill]
}

// The count that's stored for a new field with this default, unless its table is refused.
fn stored_default(kind: NumberType, default: i128) -> Raw? {
  table = try json.try_decode<LayoutTable>("""
    \{"size": {7 + kind.size}, "byte_order": "big", "signature": "", "checksum": "crc16",
    "serial": \{"offset": 0, "size": 5},
    "fields": [\{"name": "added", "offset": 5, "type": "{kind.name}", "default": {default}}]}
    """)
  if table.flaw() is not none { return none }

  from = LayoutTable { ..table, size: 7, fields: [] }
  converted = convert(memory.build(from, "B1001", []), from, table, "B1001")
  new_memory = converted.new_memory else panic("the conversion stopped")
  memory.read_field(new_memory, table, table.fields[0])
}

test "every count that a type holds can be its default, and no other" (drawn: i128, inside: u64) {
  for kind in NumberType.all {
    (low, high) = (kind.lowest, kind.highest)
    for count in [low - 1, low, low + inside % (high - low + 1), high, high + 1, drawn] {
      expect stored_default(kind, count) == if low <= count <= high { some(count) } else { none }
    }
  }
}

test "a default never replaces a measured value" {
  tuned = memory.build(new_layout(), "B1001", [1, 2, 3, 4, 45])
  expect convert(tuned, new_layout(), new_layout(), "B1001").new_memory == tuned
}

test "every value that doesn't fit is named, and not just the first" {
  expect stops(samples.unfit_b1001, old_layout(), new_layout())
    == ["drift overflow", "reference precision"]
}

test "an old value is never dropped" {
  expect stops(samples.new_b1001, new_layout(), old_layout()) == ["warmup no_place"]
}

test "a renamed field or a changed unit isn't guessed at" {
  var draft: LayoutTable = new_layout()
  draft.fields[0].name = "gain"
  draft.fields[1].unit = "g"
  expect stops(samples.old_b1001, old_layout(), draft)
    == ["gain no_default", "zero unit", "span no_place"]
}

test "any sample calibration converts as it does by hand" (
  zero: i16,
  span: u16,
  drift: i16,
  reference: i16,
) {
  old_memory = memory.build(old_layout(), "B7", [zero, span, drift, reference])
  converted = convert(old_memory, old_layout(), new_layout(), "B7")
  fits = -3276 <= drift <= 3276 and reference % 5 == 0 and -20_480 <= reference < 20_480
  expect (converted.new_memory is not none) == fits

  bytes = converted.new_memory else return
  expect bytes.le32(12) == u32(span) * 512
  expect bytes.le32(16) == u32.wrap(Int(zero) * 100)
  expect bytes.le16(20) == u16.wrap(Int(drift) * 10)
  expect bytes.le16(22) == u16.wrap(Int(reference) * 16 / 10)
}
