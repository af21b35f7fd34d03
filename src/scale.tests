import ./amounts { step }

test "a value goes to a finer step, and to a coarser one that it's a multiple of" {
  expect rescale(-1234, step("0.01"), step("0.0001"), :int32) == :exact(-123_400)
  expect rescale(-1200, step("0.01"), step("1"), :int8) == :exact(-12)
  expect rescale(384, step("1/256"), step("0.1"), :uint8) == :exact(15)
}

test "a value is never rounded" {
  expect rescale(each(1, -1, 1201, -1299), step("0.01"), step("1"), :int32) == :precision
  expect rescale(1, step("0.1"), step("1/65536"), :int64) == :precision
}

test "a value fits up to the very end of the range" {
  expect rescale(127, step("1"), step("1"), :int8) == :exact(127)
  expect rescale(-128, step("1"), step("1"), :int8) == :exact(-128)
  expect rescale(each(128, -129), step("1"), step("1"), :int8) == :overflow
  expect rescale(1275, step("0.1"), step("1"), :int8) == :overflow
  expect rescale(-1, step("1"), step("1"), :uint64) == :overflow
}

test "the largest numbers and steps are exact too" {
  most = NumberType.uint64.highest
  huge = Step { numerator: Int.max_value(), denominator: 1 }
  tiny = Step { numerator: 1, denominator: Int.max_value() }
  odd = Step { numerator: Int.max_value(), denominator: Int.max_value() - 1 }
  expect rescale(most, odd, odd, :uint64) == :exact(most)
  expect rescale(most, huge, tiny, :uint64) == :overflow
  expect rescale(most, tiny, huge, :uint64) == :precision
  expect huge.show_amount(most) == "170141183460469231704017187605319778305"
}

test "the nearer neighbor comes first, or the lower on a tie" {
  expect neighbors(214, step("0.1"), step("1/16"), :int16) == (342, 343)
  expect neighbors(214, step("0.1"), step("1/32"), :int16) == (685, 684)
  expect neighbors(-1, step("0.1"), step("1/16"), :int16) == (-2, -1)
  expect neighbors(-1, step("0.1"), step("1"), :int16) == (0, -1)
  expect neighbors(25, step("0.1"), step("1"), :int16) == (2, 3)
  expect neighbors(-25, step("0.1"), step("1"), :int16) == (-3, -2)
}

test "a value has neighbors up to the very end of the range, unless it's exact" {
  expect neighbors(1269, step("0.1"), step("1"), :int8) == (127, 126)
  expect neighbors(-1279, step("0.1"), step("1"), :int8) == (-128, -127)
  expect neighbors(each(1271, -1281, 20), step("0.1"), step("1"), :int8) is none

  most = NumberType.uint64.highest
  odd = Step { numerator: Int.max_value() - 1, denominator: Int.max_value() }
  expect neighbors(most, odd, step("1"), :uint64) == (most - 2, most - 3)
}
