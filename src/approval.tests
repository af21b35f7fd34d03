import ./samples { new_layout, old_layout }

test "any sample calibration takes just the counts beside its reference, and keeps the rest" (
  zero: i16,
  span: u16,
  tenths: i16,
) {
  // Release 2.0 can't hold a reference that's any larger.
  reference = Int(tenths) % 20_480
  old_memory = memory.build(old_layout(), "B7", [zero, span, -250, reference])
  entries = conversion.convert(old_memory, old_layout(), new_layout(), "B7").entries
  below = (reference * 16).floor_div(10)
  for count in below - 1..=below + 2 {
    pairs = [Pair { field: "reference", choice: :count(count) }]
    if reference % 5 == 0 or count < below or count > below + 1 {
      expect check_choices(entries, pairs) fails :choice("reference")
      continue
    }

    given = Approval { stopped: "abc", by: "ann", choices: check_choices(entries, pairs) }
    expect given.apply(entries, old_memory, old_layout(), new_layout(), "B7").new_memory
      == memory.build(new_layout(), "B7", [Int(span) * 512, Int(zero) * 100, -2_500, count, 30])
  }
}
