// Carries a count from one step to another, if that's exact. For a value that falls between two
// counts, it finds both, so that a technician can choose which to round to.
import big { Integer }
import ./amounts { Step }
import ./numbers { NumberType, Raw }

// ## Rescaling

pub type Rescaled = exact(Raw) | overflow | precision

// Whether `a` counts of one step are worth exactly `b` counts of another.
pub spec fn is_same_amount(a: Int, a_step: Step, b: Int, b_step: Step) -> Bool {
  a * a_step.numerator * b_step.denominator == b * b_step.numerator * a_step.denominator
}

// Whether `raw` counts of one step are worth less or more than this kind can hold in another. The
// two sides are over a common denominator.
pub spec fn is_out_of_range(raw: Int, from: Step, to: Step, kind: NumberType) -> Bool {
  amount = raw * from.numerator * to.denominator
  new_step = to.numerator * from.denominator
  amount < kind.lowest * new_step or amount > kind.highest * new_step
}

// Finds the number of this kind that is worth, in steps of `to`, what `raw` is in steps of `from`.
pub fn rescale(raw: Raw, from: Step, to: Step, kind: NumberType) -> Rescaled {
  claim if result is :exact(counts) { kind.holds(counts) and is_same_amount(raw, from, counts, to) }

  // A value is refused only if no number would do.
  claim every counts: Raw {
    if kind.holds(counts) and is_same_amount(raw, from, counts, to) { result is :exact(_) }
  }

  // The reason is the true one.
  claim (result is :overflow) == is_out_of_range(raw, from, to, kind)

  (amount, step) = over_common_denominator(raw, from, to)
  divide_exactly(amount, step, kind)
}

// What `raw` counts of one step are worth, and what one count of another is.
fn over_common_denominator(raw: Raw, from: Step, to: Step) -> (Integer, Integer) {
  amount = Integer.from_i128(raw).mul_int(from.numerator).mul_int(to.denominator)
  (amount, Integer.from_int(to.numerator).mul_int(from.denominator))
}

fn divide_exactly(amount: Integer, step: Integer, kind: NumberType) -> Rescaled {
  proved require step.value() > 0
  claim if result is :exact(counts) {
    kind.holds(counts) and counts * step.value() == amount.value()
  }

  claim if result is :precision {
    every counts: Raw { counts * step.value() != amount.value() }
  }

  claim (result is not :overflow)
    == (kind.lowest * step.value() <= amount.value() <= kind.highest * step.value())

  division = amount.div_rem_floor(step) else panic("a step is never zero")
  below = division.quotient.to_i128() else return :overflow
  if not kind.holds(below) { return :overflow }
  if division.remainder.is_zero() { return :exact(below) }
  if below == kind.highest { :overflow } else { :precision }
}

// ## Values between two counts

// How far `counts` of `to` are from `raw` counts of `from`, over a common denominator.
spec fn distance(raw: Int, from: Step, counts: Int, to: Step) -> Int {
  excess = counts * (to.numerator * from.denominator) - raw * from.numerator * to.denominator
  if excess < 0 { -excess } else { excess }
}

// Whether `counts` of `to` are less than one count away from `raw` counts of `from`.
pub spec fn is_within_a_count(raw: Int, from: Step, counts: Int, to: Step) -> Bool {
  distance(raw, from, counts, to) < to.numerator * from.denominator
}

// The counts of `to` on either side of what `raw` is in steps of `from`, if this kind holds both.
// The nearer comes first, or the lower on a tie.
pub fn neighbors(raw: Raw, from: Step, to: Step, kind: NumberType) -> (Raw, Raw)? {
  claim if result is some((nearer, farther)) {
    kind.holds(nearer) and kind.holds(farther) and every counts: Raw {
      (counts == nearer or counts == farther) == is_within_a_count(raw, from, counts, to)
    }
  }

  claim if result is some((nearer, farther)) {
    first = distance(raw, from, nearer, to)
    second = distance(raw, from, farther, to)
    first < second or (first == second and nearer < farther)
  }

  // Any value that's in range has them, unless a count is exact.
  claim if result is none and not is_out_of_range(raw, from, to, kind) {
    any counts: Raw { kind.holds(counts) and is_same_amount(raw, from, counts, to) }
  }

  (amount, step) = over_common_denominator(raw, from, to)
  counts_around(amount, step, kind)
}

fn counts_around(amount: Integer, step: Integer, kind: NumberType) -> (Raw, Raw)? {
  proved require step.value() > 0
  claim if result is some((nearer, farther)) {
    kind.holds(nearer) and kind.holds(farther) and every counts: Raw {
      (counts == nearer or counts == farther)
        == (-step.value() < counts * step.value() - amount.value() < step.value())
    }
  }

  claim if result is none
      and kind.lowest * step.value() <= amount.value() <= kind.highest * step.value() {
    any counts: Raw {
      kind.holds(counts) and counts * step.value() == amount.value()
    }
  }

  division = amount.div_rem_floor(step) else panic("a step is never zero")
  below = try division.quotient.to_i128()
  if division.remainder.is_zero() or not (kind.lowest <= below < kind.highest) { return none }

  is_above_half = division.remainder.mul_int(2).compare(step) > 0
  if is_above_half { (below + 1, below) } else { (below, below + 1) }
}
