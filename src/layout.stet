// The maker's layout tables, which say how one firmware release arranges its calibration memory,
// and the rules that make a table sound.
part layout_upgrade

import crc
import json { Json }
import ./amounts { Step }
import ./digest { Digest, DigestText }
import ./names { Name }
import ./numbers { ByteOrder, NumberType }
import ./text_forms { Count, Signature }

pub const max_memory_size = 65_536
pub const max_fields = 4_096

pub type Offset = Int where 0 <= it <= max_memory_size

pub data Span { offset: Offset, size: Offset }

pub fn Span.end(self) -> Int { @offset + @size }

pub spec fn Span.has(self, at: Int) -> Bool { @offset <= at < @end() }

pub fn Span.overlaps(self, other: Span) -> Bool { @offset < other.end() and other.offset < @end() }

pub data Field {
  name: Name,  // Fields of two releases hold the same correction value if they have the same name.
  offset: Offset,
  kind: NumberType,
  step: Step = Step { numerator: 1, denominator: 1 },
  unit: Name? = none,
  default: Count? = none,  // The number to store if the old firmware has no such field.
}

pub Field is Json { kind as "type" }

pub fn Field.span(self) -> Span { Span { offset: @offset, size: @kind.size } }

pub spec fn Field.holds_its_default(self) -> Bool {
  if @default is some(default) { @kind.holds(default.raw) } else { true }
}

// A memory ends with a checksum of all that comes before.
pub table Checksum | kind: NumberType {
  crc16            | :uint16
  crc32            | :uint32
}

const ccitt = crc.HighCrc.of(0x1021, 16)

pub fn Checksum.over(self, bytes: [u8]) -> u32 {
  match self {
    :crc16 => ccitt.update_raw(0xffff, bytes)
    :crc32 => crc.crc32(0, bytes)
  }
}

pub data LayoutTable is Json {
  size: Offset,
  byte_order: ByteOrder,
  signature: Signature,
  serial: Span,  // The serial number, in ASCII, padded with zeros.
  checksum: Checksum,
  fill: u8 = 0xff,  // What the unused bytes of a new memory hold.
  fields: List<Field>,
  unused: List<Span> = [],  // The bytes that hold nothing, and so aren't carried over.
  firmware_sha256: DigestText? = none,
}

// A table that has been checked.
pub type Layout = LayoutTable where it.flaw() is none

// The digest that the maker publishes for the release's firmware.
pub fn LayoutTable.firmware_digest(self) -> Digest? { digest.from_hex(try @firmware_sha256) }

// The size of the memory without its checksum.
pub fn LayoutTable.body_size(self) -> Int { @size - @checksum.kind.size }

pub fn LayoutTable.field_named(self, name: Name) -> read Field? {
  claim if result is some(found) { found.name == name and @fields.has(found) }
  claim (result is none) == every field in @fields { field.name != name }

  @fields.first_where(field => field.name == name)
}

pub fn LayoutTable.has_room_for(self, span: Span) -> Bool {
  @signature.bytes.size <= span.offset and span.end() <= @body_size()
}

// The byte at this offset is in the signature, the serial number or the checksum.
pub spec fn LayoutTable.is_framing(self, at: Int) -> Bool {
  at < @signature.bytes.size or @serial.has(at) or at >= @body_size()
}

spec fn LayoutTable.is_used(self, at: Int) -> Bool {
  @is_framing(at) or any field in @fields { field.span().has(at) }
}

// Every part of the memory has a place and a name of its own, and every default fits.
pub spec fn LayoutTable.is_sound(self) -> Bool {
  @has_room_for(@serial) and every i in 0..@fields.size { @is_sound_at(i) }
}

// Each byte that isn't used is in exactly one unused span, and those spans have no other bytes.
pub spec fn LayoutTable.accounts_for_every_byte(self) -> Bool {
  are_inside = every span in @unused { span.size > 0 and span.end() <= @size }
  are_inside and every at in 0..@size {
    @unused.count(span => span.has(at)) == if @is_used(at) { 0 } else { 1 }
  }
}

spec fn LayoutTable.is_sound_at(self, index: Int) -> Bool {
  field = @fields.get(index) else return false
  is_distinct = every i in 0..index {
    @fields[i].name != field.name and not @fields[i].span().overlaps(field.span())
  }

  @has_room_for(field.span())
    and not field.span().overlaps(@serial)
    and is_distinct
    and field.holds_its_default()
}

// Describes the table's first mistake, for its author.
pub fn LayoutTable.flaw(self) -> Text? {
  claim if result is none { @is_sound() and @accounts_for_every_byte() }

  if @fields.size > max_fields { return "it has more than {max_fields} fields" }
  if not @has_room_for(@serial) {
    return "the serial number isn't between the signature and the checksum"
  }

  for index in 0..@fields.size {
    if @flaw_at(index) is some(flaw) { return flaw }
  }

  @flaw_in_unused()
}

fn LayoutTable.flaw_at(self, index: Size) -> Text? {
  require index < @fields.size
  claim if result is none { @is_sound_at(index) }

  field = @fields[index]
  if not @has_room_for(field.span()) {
    return "{field.name} isn't between the signature and the checksum"
  }

  if field.span().overlaps(@serial) { return "{field.name} overlaps the serial number" }
  if field.default is some(default) and not field.kind.holds(default.raw) {
    return "{field.name} can't hold its default"
  }

  for earlier in @fields[..index] {
    if earlier.name == field.name { return "{field.name} is listed twice" }
    if earlier.span().overlaps(field.span()) { return "{field.name} overlaps {earlier.name}" }
  }

  none
}

// This marks bytes, since a table may have too many unused spans to compare each pair of them.
fn LayoutTable.flaw_in_unused(self) -> Text? {
  proved require @is_sound()
  claim (result is none) == @accounts_for_every_byte()

  var is_listed = @used_bytes()
  for index, span in @unused {
    invariant is_listed.size == @size and every at in 0..@size {
      owners = @unused[..index].count(earlier => earlier.has(at)) + if @is_used(at) { 1 } else { 0 }
      owners == if is_listed[at] { 1 } else { 0 }
    }

    subject = "the unused span at offset {span.offset}"
    if span.size == 0 { return "{subject} is empty" }
    if span.end() > @size { return "{subject} goes past the end" }
    if is_listed[span.offset..span.end()].has(true) { return "{subject} overlaps something else" }
    mark(edit is_listed, span)
  }

  gap = try is_listed.find(false)
  "the byte at offset {gap} isn't in any field or unused span"
}

fn LayoutTable.used_bytes(self) -> List<Bool> {
  proved require @is_sound()
  claim result.size == @size and every at in 0..@size { result[at] == @is_used(at) }

  var is_used = List.filled_by(@size, at => at < @signature.bytes.size or at >= @body_size())
  mark(edit is_used, @serial)
  for field in @fields { mark(edit is_used, field.span()) }
  is_used
}

fn mark(edit marks: List<Bool>, span: Span) {
  require span.end() <= marks.size

  marks[span.offset..span.end()].fill(true)
}
