import ./samples

// These are the catalog's check values for CRC-16/CCITT-FALSE and CRC-32.
expect Checksum.crc16.over("123456789") == 0x29b1
expect Checksum.crc32.over("123456789") == 0xcbf4_3926

test "a maker's table is read" {
  read = samples.old_layout()
  expect read.signature.bytes == [0xca, 0x01]
  expect read.body_size() == 18
  expect read.fields[0] == Field {
    name: "zero",
    offset: 10,
    kind: :int16,
    step: Step { numerator: 1, denominator: 10 },
    unit: "mg",
  }
}

fn flaw_after(mistake: fn(edit LayoutTable)) -> Text {
  var draft: LayoutTable = samples.new_layout()
  mistake(edit draft)
  draft.flaw() else "no flaw"
}

test "a mistake in a table is named" {
  expect flaw_after(draft => { draft.fields[1].offset = 15 }) == "zero overlaps span"
  expect flaw_after(draft => { draft.fields[0].offset = 11 }) == "span overlaps the serial number"
  expect flaw_after(draft => { draft.fields[3].name = "span" }) == "span is listed twice"
  expect flaw_after(draft => { draft.fields[4].default = 256 }) == "warmup can't hold its default"
  expect flaw_after(draft => { draft.fields = draft.fields.repeat(820) })
    == "it has more than 4096 fields"
}

test "everything has to lie between the signature and the checksum" {
  outside = "isn't between the signature and the checksum"
  expect flaw_after(draft => { draft.fields[4].offset = 27 }) == "no flaw"
  expect flaw_after(draft => { draft.fields[4].offset = 28 }) == "warmup {outside}"
  expect flaw_after(draft => { draft.fields[4].offset = 1 }) == "warmup {outside}"
  expect flaw_after(draft => { draft.size = 0 }) == "the serial number {outside}"
}
