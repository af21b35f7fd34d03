import big { Integer }

pub fn step(text: Text) -> Step { Step.read(text) else panic("that isn't a step") }

expect step("0.001") == Step { numerator: 1, denominator: 1000 }
expect step("2.5") == Step { numerator: 5, denominator: 2 }
expect step("10") == Step { numerator: 10, denominator: 1 }
expect step("1/65536") == Step { numerator: 1, denominator: 65_536 }

test "a step has to be a positive number that can be held exactly" {
  text =
    each("", ".", "0", "0.0", "-1", "1/0", "0/1", "1/", "1.2.3", "1e-3", "0.0000000000000000001")
  expect Step.read(text) is none
}

test "a saved step reads back" (saved: Step) { expect Step.read("{saved}") == saved }

expect step("0.001").show_amount(-5) == "-0.005"
expect step("0.01").show_amount(1200) == "12"
expect step("1/65536").show_amount(65_537) == "1.0000152587890625"
expect step("1/3").show_amount(-2) == "-2/3"
expect step("1/3").show_amount(6) == "2"

// Reads an amount as a person would, into a numerator and a denominator.
fn read_amount(shown: Str) -> (Integer, Integer) {
  (decimal, divisor) = shown.cut('/')
  (whole, rest) = decimal.trim_prefix("-").cut('.')
  places = rest else ""
  var numerator = Integer.from_int(0)
  var denominator = Integer.from_int((divisor else "1").to_int() else panic("that isn't a divisor"))
  sign = if shown.starts_with("-") { -1 } else { 1 }
  for digit in "{whole}{places}".bytes {
    numerator = numerator.mul_int(10).add(Integer.from_int(sign * (Int(digit) - '0')))
  }

  for _ in places.bytes { denominator = denominator.mul_int(10) }
  (numerator, denominator)
}

test "an amount is shown exactly" (raw: Raw, drawn: Step, bits: u8) {
  // Few drawn steps give a long decimal, as one over a power of two does.
  for worth in [drawn, Step { ..drawn, denominator: 1 << (bits % 63) }] {
    (numerator, denominator) = read_amount(worth.show_amount(raw))
    expect numerator.mul_int(worth.denominator)
      == denominator.mul(Integer.from_i128(raw)).mul_int(worth.numerator)
  }
}

test "a step that's shown reads back" (drawn: Step, bits: u8) {
  for worth in [drawn, Step { ..drawn, denominator: 1 << (bits % 63) }] {
    expect Step.read(worth.show_amount(1)) is some(read) and read.is_worth(worth)
  }
}

// These reach a little past the highest powers that an Int holds.
type Twos = Int where -65 <= it <= 65
type Fives = Int where -29 <= it <= 29

fn product(factor: u64, twos: Int, fives: Int) -> Nat {
  Nat.from_u64(factor).shl(max(twos, 0)).mul(Nat.from_u64(5).pow(max(fives, 0)))
}

// Every decimal is a number that ends in 1, 3, 7 or 9, times a power of two and a power of five.
test "a decimal of any length is read just as its fraction in lowest terms is" (
  factor: u64,
  twos: Twos,
  fives: Fives,
  padding: u8,
) {
  odd = factor - factor % 10 + [u64(1), 3, 7, 9][if factor > 1 << 63 { 0 } else { Int(factor % 4) }]
  for (a, b) in [(twos, fives), (twos, 0), (0, fives)] {
    fraction = "{product(odd, a, b)}/{product(1, -a, -b)}"
    places = max(max(-a, -b), 0) + padding
    digits = "{product(odd, a + places, b + places)}".pad_start(places + padding % 3, '0')
    decimal = "{digits[..digits.size - places]}.{digits[digits.size - places..]}"
    expect Step.read(decimal)?.show_amount(1) == Step.read(fraction)?.show_amount(1)
  }
}

test "a decimal is accepted right up to the limit, and with any number of zeros" {
  zeros = "0".repeat(1 << 20)
  expect step("{zeros}9223372036854775807.{zeros}").is_worth(step("9223372036854775807"))
  expect step("4611686018427387903.5").is_worth(step("9223372036854775807/2"))
  finest = "0.00000000000000000021684043449710088680149056017398834228515625"
  expect step(finest).is_worth(step("1/4611686018427387904"))
  expect step(finest).show_amount(1) == finest

  half_finest = "0.000000000000000000108420217248550443400745280086994171142578125"
  for text in [
    half_finest,
    "9223372036854775808",
    "4611686018427387904.5",
    "0.{zeros}1",
    "1{zeros}",
  ] {
    expect Step.read(text) is none
  }
}
