// Exact gear ratios. They have no limit on their size, so no train is long enough to round one.
import big { Integer }

// A fraction in lowest terms. It's negative if the direction is reversed, and never 0.
pub type Ratio { pub readonly numerator: Integer, pub readonly denominator: Integer }
  claim @numerator.value() != 0 and @denominator.value() > 0

pub spec fn is_one(ratio: Ratio) -> Bool { ratio.numerator.value() == ratio.denominator.value() }

pub fn Ratio.one() -> Ratio {
  claim result.numerator.value() == 1 and result.denominator.value() == 1

  Ratio { numerator: Integer.from_int(1), denominator: Integer.from_int(1) }
}

// Says that `a * a_factor` is exactly `b * b_factor`.
pub spec fn in_proportion(a: Ratio, a_factor: Int, b: Ratio, b_factor: Int) -> Bool {
  a.numerator.value() * a_factor * b.denominator.value()
    == b.numerator.value() * b_factor * a.denominator.value()
}

// Returns this ratio times `times / over`.
pub fn Ratio.scaled(self, times: Int, over: Int) -> Ratio {
  require times != 0, over > 0
  claim in_proportion(self, times, result, over)

  numerator = @numerator.mul_int(times)
  denominator = @denominator.mul_int(over)
  common = numerator.magnitude.gcd(denominator.magnitude).to_integer()
  Ratio {
    numerator: divide_exactly(numerator, common),
    denominator: divide_exactly(denominator, common),
  }
}

fn divide_exactly(number: Integer, divisor: Integer) -> Integer {
  claim result.value() * divisor.value() == number.value()

  division = number.div_rem_truncated(divisor) else panic("a common divisor isn't 0")
  if not division.remainder.is_zero() { panic("a common divisor leaves no remainder") }
  division.quotient
}

pub fn are_in_proportion(a: Ratio, a_factor: Int, b: Ratio, b_factor: Int) -> Bool {
  claim result == in_proportion(a, a_factor, b, b_factor)

  left = a.numerator.mul_int(a_factor).mul(b.denominator)
  right = b.numerator.mul_int(b_factor).mul(a.denominator)
  left.compare(right) == 0
}

// Returns the nearest float, or none if it's too large for one.
pub fn Ratio.to_float(self) -> F64? { @numerator.divide_to_float(@denominator) }

pub fn Ratio.text(self) -> Text {
  if @denominator.to_int() == 1 { "{@numerator}" } else { "{@numerator}/{@denominator}" }
}
