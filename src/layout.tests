import bytes
import ./samples

// These are the catalog's check values for CRC-16/CCITT-FALSE and CRC-32.
expect Checksum.crc16.over("123456789") == 0x29b1
expect Checksum.crc32.over("123456789") == 0xcbf4_3926

test "a maker's table is read" {
  read = samples.old_layout()
  expect read.signature.bytes == [0xca, 0x01]
  expect read.body_size() == 18
  expect read.fields[0] == Field {
    name: "zero",
    offset: 10,
    kind: :int16,
    step: Step { numerator: 1, denominator: 10 },
    unit: "mg",
  }
}

test "a field that an earlier server saved keeps all that it had" (was: FieldV1) {
  var saved = List<u8>()
  bytes.write_row(was, edit saved)
  now = bytes.read_row<Field>(saved) else panic("it can't be read")
  expect (now.name, now.offset, now.kind, now.step, now.unit)
    == (was.name, was.offset, was.kind, was.step, was.unit)
  expect now.default?.raw == was.default.map(count => i128(count))
}

fn flaw_after(mistake: fn(edit LayoutTable)) -> Text {
  var draft: LayoutTable = samples.new_layout()
  mistake(edit draft)
  draft.flaw() else "no flaw"
}

test "a mistake in a table is named" {
  expect flaw_after(draft => { draft.fields[1].offset = 15 }) == "zero overlaps span"
  expect flaw_after(draft => { draft.fields[0].offset = 11 }) == "span overlaps the serial number"
  expect flaw_after(draft => { draft.fields[3].name = "span" }) == "span is listed twice"
  expect flaw_after(draft => { draft.fields[4].default = Count { raw: 256 } })
    == "warmup can't hold its default"
  expect flaw_after(draft => { draft.fields = draft.fields.repeat(820) })
    == "it has more than 4096 fields"
}

test "everything has to lie between the signature and the checksum" {
  outside = "isn't between the signature and the checksum"
  expect flaw_after(draft => {
    draft.fields[4].offset = 27
    draft.unused[0].offset = 24
  }) == "no flaw"

  expect flaw_after(draft => { draft.fields[4].offset = 28 }) == "warmup {outside}"
  expect flaw_after(draft => { draft.fields[4].offset = 1 }) == "warmup {outside}"
  expect flaw_after(draft => { draft.size = 0 }) == "the serial number {outside}"
}

// Each span is an offset and a size. The sample's fields end at 25, and its checksum begins at 28.
fn flaw_with_unused(spans: [(Offset, Offset)]) -> Text {
  flaw_after(draft => {
    draft.unused = spans.map(((offset, size)) => Span { offset, size })
  })
}

test "the first byte that belongs to nothing is named" {
  unlisted = "isn't in any field or unused span"
  expect flaw_with_unused([]) == "the byte at offset 25 {unlisted}"
  expect flaw_with_unused([(25, 2)]) == "the byte at offset 27 {unlisted}"
  expect flaw_with_unused([(27, 1), (25, 2)]) == "no flaw"
  expect flaw_after(draft => { draft.serial.size = 9 }) == "the byte at offset 11 {unlisted}"
  expect flaw_after(draft => { draft.signature.bytes = [] }) == "the byte at offset 0 {unlisted}"
}

test "an unused span can't be empty, go past the end or overlap anything" {
  span = "the unused span at offset"
  expect flaw_with_unused([(24, 4)]) == "{span} 24 overlaps something else"
  expect flaw_with_unused([(25, 4)]) == "{span} 25 overlaps something else"
  expect flaw_with_unused([(25, 3), (26, 1)]) == "{span} 26 overlaps something else"
  expect flaw_with_unused([(25, 3), (1, 1)]) == "{span} 1 overlaps something else"
  expect flaw_with_unused([(25, 3), (11, 1)]) == "{span} 11 overlaps something else"
  expect flaw_with_unused([(25, 3), (25, 0)]) == "{span} 25 is empty"
  expect flaw_with_unused([(25, 3), (32, 1)]) == "{span} 32 goes past the end"
  expect flaw_with_unused([(25, 3), (65_536, 65_536)]) == "{span} 65536 goes past the end"
}
