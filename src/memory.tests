import ./samples { new_layout, old_layout, unhex }
import ./text_forms { Signature }

test "a good memory is accepted, and its fields are read" {
  memory = unhex(samples.old_b1001)
  expect find_fault(memory, old_layout(), "B1001") is none
  values = old_layout().fields.map(field => read_field(memory, old_layout(), field))
  expect values == [-123, 32_784, -250, 215]
}

test "any flipped bit is noticed" {
  (hex, layout) = each((samples.old_b1001, old_layout()), (samples.new_b1001, new_layout()))
  var memory = unhex(hex)
  memory[each(0..memory.size)] ^= u8(1) << each(0..8)
  expect find_fault(memory, layout, "B1001") == :checksum
}

test "an erased memory is refused" {
  expect find_fault(List.filled(20, each(u8(0), u8(0xff))), old_layout(), "B1001") == :checksum
}

test "a memory in another layout is refused" {
  expect find_fault(unhex(each("", samples.new_b1001)), old_layout(), "B1001") == :size

  lookalike = layout.LayoutTable { ..old_layout(), signature: Signature { bytes: [0xca, 0] } }

  expect find_fault(unhex(samples.old_b1001), lookalike, "B1001") == :signature
}

test "another instrument's memory is refused, however alike their serial numbers are" {
  serial: Serial = each("B1002", "b1001", "B100", "B10010", "B10010000")
  expect find_fault(unhex(samples.old_b1001), old_layout(), serial) == :serial
}

test "a memory is built byte for byte as the firmware expects" {
  expect build(old_layout(), "B1001", [-123, 32_784, -250, 215]) == unhex(samples.old_b1001)
  expect build(new_layout(), "B1001", [16_785_408, -12_300, -2_500, 344, 30])
    == unhex(samples.new_b1001)
}
