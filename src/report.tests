import ./amounts { Step }
import ./layout { Layout, LayoutTable }
import ./samples { new_layout, old_layout, unhex }

fn lines(hex: Text, from: Layout, to: Layout) -> List<Text> {
  account_lines(conversion.convert(unhex(hex), from, to, "B1001").entries)
}

test "an account has every field, old and new" {
  expect lines(samples.old_b1001, old_layout(), new_layout()) == [
    "span widened,rescaled: 1.00048828125 (32784 in uint16 at 12, step 0.000030517578125)"
      + " -> 1.00048828125 (16785408 in uint32 at 12, step 0.000000059604644775390625)",
    "zero moved,widened,rescaled: -12.3 mg (-123 in int16 at 10, step 0.1 mg)"
      + " -> -12.3 mg (-12300 in int32 at 16, step 0.001 mg)",
    "drift moved,rescaled: -2.5 ppm (-250 in int16 at 14, step 0.01 ppm)"
      + " -> -2.5 ppm (-2500 in int16 at 20, step 0.001 ppm)",
    "reference moved,rescaled: 21.5 degC (215 in int16 at 16, step 0.1 degC)"
      + " -> 21.5 degC (344 in int16 at 22, step 0.0625 degC)",
    "warmup added: none -> 30 min (30 in uint8 at 24, step 1 min)",
  ]
}

test "a value that stops the update is shown beside the field that can't hold it" {
  expect lines(samples.unfit_b1001, old_layout(), new_layout())[2..4] == [
    "drift STOP overflow: 40 ppm (4000 in int16 at 14, step 0.01 ppm)"
      + " -> (int16 at 20, step 0.001 ppm)",
    "reference STOP precision: 21.3 degC (213 in int16 at 16, step 0.1 degC)"
      + " -> (int16 at 22, step 0.0625 degC)",
  ]
}

test "each kind of change has its word" {
  var draft: LayoutTable = new_layout()
  draft.fields[0].name = "gain"
  draft.fields[1].kind = :int16
  draft.unused.push(layout.Span { offset: 18, size: 2 })
  draft.fields[2].step = Step { numerator: 2, denominator: 2000 }
  draft.fields[3].unit = "K"
  draft.fields[4].kind = :int8
  expect lines(samples.new_b1001, new_layout(), draft).map(line => "{line.cut(':').0}") == [
    "gain STOP no_default",
    "zero narrowed",
    "drift kept",
    "reference STOP unit",
    "warmup retyped",
    "span STOP no_place",
  ]
}
