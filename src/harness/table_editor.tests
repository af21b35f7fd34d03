// Edits that a maker might make to a table, as values that a test can draw.
import json
import ../layout { LayoutTable, Span }
import ../text_forms { Count }

// Both sample tables have these fields.
pub type Place = Int where 0 <= it <= 3

// Each of these leaves a table that the server accepts.
pub type TableEdit =
  | double_step(Place)
  | halve_step(Place)
  | respell_step(Place)
  | rename(Place)
  | drop_unit(Place)
  | flip_sign(Place)
  | swap_last_places
  | default(u8?)
  | fill(u8)
  | flip_byte_order
  | flip_signature
  | shorten_serial

pub type TableEdits = List<TableEdit> where it.size <= 2

// The table's JSON, after these edits.
pub fn edited(take table: LayoutTable, edits: [TableEdit]) -> Text {
  for change in edits {
    match change {
      :double_step(at) => table.fields[at].step.numerator *= 2
      :halve_step(at) => table.fields[at].step.denominator *= 2
      :respell_step(at) => {
        table.fields[at].step.numerator *= 3
        table.fields[at].step.denominator *= 3
      }
      :rename(at) => table.fields[at].name += "_"
      :drop_unit(at) => table.fields[at].unit = none
      :flip_sign(at) => table.fields[at].kind = match table.fields[at].kind {
        :int16 => :uint16
        :uint16 => :int16
        :int32 => :uint32
        else => :int32
      }
      :swap_last_places => {
        (third, fourth) = (table.fields[2].offset, table.fields[3].offset)
        table.fields[2].offset = fourth
        table.fields[3].offset = third
      }
      :default(count) =>
        table.fields[table.fields.size - 1].default = count.map(raw => Count { raw })
      :fill(byte) => table.fill = byte
      :flip_byte_order => table.byte_order = if table.byte_order is :big { :little } else { :big }
      :flip_signature => table.signature.bytes[1] ^= 4
      :shorten_serial => {
        table.serial.size -= 3
        table.unused.push(Span { offset: table.serial.end(), size: 3 })
      }
    }
  }

  json.encode(table)
}
