// Verifies, reads and builds the bytes of a calibration memory.
import ./layout { Field, Layout, Span }
import ./names { Serial }
import ./numbers { Raw }

// The part of a memory that's wrong.
pub type Fault = size | checksum | signature | serial

spec fn part(memory: [u8], span: Span) -> [u8] {
  if span.end() <= memory.size { memory[span.offset..span.end()] } else { [] }
}

// The number that firmware finds in this field.
pub spec fn number_at(memory: [u8], layout: Layout, field: Field) -> Int {
  numbers.number_in(part(memory, field.span()), field.kind, layout.byte_order)
}

// The memory is whole and undamaged, is in this layout, and belongs to this instrument.
pub spec fn is_genuine(memory: [u8], layout: Layout, serial: Serial) -> Bool {
  memory.size == layout.size
    and has_right_checksum(memory, layout)
    and appears_at(memory, layout.signature.bytes, 0)
    and serial.size <= layout.serial.size
    and appears_at(memory, padded(serial, layout), layout.serial.offset)
}

spec fn has_right_checksum(memory: [u8], layout: Layout) -> Bool {
  body_size = layout.body_size()
  0 <= body_size <= memory.size
    and numbers.number_in(memory[body_size..], layout.checksum.kind, layout.byte_order)
      == layout.checksum.over(memory[..body_size])
}

pub fn find_fault(memory: [u8], layout: Layout, serial: Serial) -> Fault? {
  claim (result is none) == is_genuine(memory, layout, serial)

  if memory.size != layout.size { return :size }

  body_size = layout.body_size()
  stored = numbers.decode(memory[body_size..], layout.checksum.kind, layout.byte_order)
  if stored != layout.checksum.over(memory[..body_size]) { return :checksum }
  if not memory.starts_with(layout.signature.bytes) { return :signature }
  if serial.size > layout.serial.size { return :serial }
  if memory[layout.serial.offset..layout.serial.end()] != padded(serial, layout) { return :serial }
  none
}

fn padded(serial: Serial, layout: Layout) -> List<u8> {
  claim if serial.size <= layout.serial.size {
    result == serial.bytes + repeated_byte(0, layout.serial.size - serial.size)
  }

  List.filled_by(layout.serial.size, at => if at < serial.size { serial[at] } else { u8(0) })
}

pub fn read_field(memory: [u8], layout: Layout, field: Field) -> Raw {
  require field.span().end() <= memory.size
  claim result == number_at(memory, layout, field)

  numbers.decode(memory[field.offset..field.span().end()], field.kind, layout.byte_order)
}

// Makes an instrument's memory, given a number for each of the layout's fields.
pub fn build(layout: Layout, serial: Serial, values: [Raw]) -> List<u8> {
  require serial.size <= layout.serial.size and values.size == layout.fields.size
  proved require every i in 0..values.size { layout.fields[i].kind.holds(values[i]) }
  claim is_genuine(result, layout, serial)
  claim every i in 0..values.size { number_at(result, layout, layout.fields[i]) == values[i] }

  var body = List.filled(layout.body_size(), layout.fill)
  overwrite(edit body, 0, layout.signature.bytes)
  overwrite(edit body, layout.serial.offset, padded(serial, layout))
  for index, field in layout.fields {
    // Nothing in a layout overlaps, so each field leaves what was written before it alone.
    invariant appears_at(body, padded(serial, layout), layout.serial.offset)
    invariant appears_at(body, layout.signature.bytes, 0)
    invariant every i in 0..index { number_at(body, layout, layout.fields[i]) == values[i] }

    overwrite(edit body, field.offset, numbers.encode(values[index], field.kind, layout.byte_order))
  }

  body + numbers.encode(layout.checksum.over(body), layout.checksum.kind, layout.byte_order)
}

fn overwrite(edit memory: List<u8>, offset: Size, bytes: [u8]) {
  require offset + bytes.size <= memory.size

  memory[offset..offset + bytes.size].copy_from(bytes)
}
