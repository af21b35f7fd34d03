// What one count of a stored number is worth, and how such amounts are read and printed.
import big { Nat }
import ./numbers { Raw }

pub type Positive = Int where it >= 1

// What one count of a stored number is worth. It's written as a decimal, such as 0.001, or as a
// fraction, such as 1/65536.
pub data Step { numerator: Positive, denominator: Positive }

pub fn Step.is_worth(self, other: Step) -> Bool {
  i128(@numerator) * other.denominator == i128(other.numerator) * @denominator
}

// In lowest terms, a decimal that needs n places has a denominator of at least 2^n. A step's is
// below 2^63, so no step or amount that's a decimal needs more places than this.
const max_places = 62

// ## Reading

pub Step is FromText {
  misfit = `must be a positive decimal or fraction in quotes, such as "0.001" or "1/256",`
    + " whose numerator and denominator (a decimal's in lowest terms) are at most 9223372036854775807"

  fn read(text: Str) -> Step? {
    (numerator, rest) = text.cut('/')
    denominator = rest else return read_decimal(text)
    Step { numerator: try read_positive(numerator), denominator: try read_positive(denominator) }
  }
}

fn read_decimal(text: Str) -> Step? {
  (whole, rest) = text.cut('.')
  places = (rest else "").trim_end_chars("0")
  if places.size > max_places { return none }

  numerator = try Nat.parse_decimal("{whole}{places}".trim_start_chars("0"))
  denominator = Nat.from_u64(10).pow(places.size)
  common = numerator.gcd(denominator)
  Step { numerator: try reduced(numerator, common), denominator: try reduced(denominator, common) }
}

fn reduced(term: Nat, common: Nat) -> Positive? {
  division = term.div_rem(common) else panic("a power of ten isn't zero, so nor is its divisor")
  Positive.of(try division.quotient.to_integer().to_int())
}

fn read_positive(digits: Str) -> Positive? { Positive.of(try digits.parse_digits(10)) }

// ## Printing

pub Step is Shown {
  fn text(self) -> Text { "{@numerator}/{@denominator}" }
}

// What `raw` counts are worth, as a decimal if one is exact, and otherwise as a fraction.
pub fn Step.show_amount(self, raw: Raw) -> Text {
  numerator = raw * @numerator
  sign = if numerator < 0 { "-" } else { "" }
  whole = numerator.abs() / @denominator
  var remainder = numerator.abs() % @denominator, places = ""

  while remainder != 0 and places.size < max_places {
    places.add("{remainder * 10 / @denominator}")
    remainder = remainder * 10 % @denominator
  }

  if remainder != 0 { return "{numerator}/{@denominator}" }
  if places.is_empty() { "{sign}{whole}" } else { "{sign}{whole}.{places}" }
}
