// The arithmetic that a budget needs of its gains: dividing one by a cost, and adding them up.

part of lazygreedy

// A whole number or a float. It's widened before any arithmetic, so its own range limits nothing.
pub trait Amount: Ordered + Plain {
  type Wide: Arithmetic
  widened(self) -> Self.Wide uses nothing
}

pub u8 is Amount {
  fn widened(self) -> i128 { self }
}

pub u16 is Amount {
  fn widened(self) -> i128 { self }
}

pub u32 is Amount {
  fn widened(self) -> i128 { self }
}

pub u64 is Amount {
  fn widened(self) -> i128 { self }
}

pub i8 is Amount {
  fn widened(self) -> i128 { self }
}

pub i16 is Amount {
  fn widened(self) -> i128 { self }
}

pub i32 is Amount {
  fn widened(self) -> i128 { self }
}

pub Int is Amount {
  fn widened(self) -> i128 { self }
}

pub i128 is Amount {
  fn widened(self) -> i128 { self }
}

pub F32 is Amount {
  fn widened(self) -> F64 { self }
}

pub F64 is Amount {
  fn widened(self) -> F64 { self }
}

type Divisor = Int where it > 0

// Rates and totals are only ever compared, and are only taken of positive gains.
trait Arithmetic: Ordered + Plain {
  type Rate: Ordered + Plain
  type Total: Ordered + Plain
  is_positive(self) -> Bool uses nothing
  per(self, cost: Divisor) -> Self.Rate uses nothing
  total(gains: [Self]) -> Self.Total uses nothing

  // Whether `total` beats `other` by more than rounding could account for.
  is_clearly_more(total: Self.Total, other: Self.Total) -> Bool uses nothing
}

// Stet can't parse a type with two dots, so `Gain.Wide.Rate` is written as `RateOf<Gain.Wide>`.
type RateOf<Wide: Arithmetic> = Wide.Rate
type TotalOf<Wide: Arithmetic> = Wide.Total

// Whole numbers are worked out by hand, in digits of this base. Every Int is less than it.
const base: i128 = 0x8000_0000_0000_0000

// The sum is `high * base + low`, which may be too large for any type of integer.
data WholeTotal is Ordered { high: i128, low: i128 }

pub i128 is Arithmetic {
  fn is_positive(self) -> Bool { self > 0 }

  // The quotient, and two digits after the point. That's enough to compare exactly, since fractions
  // that differ do so by at least one over the product of their costs.
  fn per(self, cost: Divisor) -> (i128, Int, Int) {
    claim if self > 0 { is_quotient(result, self, cost) }
    claim never panics

    first = self % cost * base
    second = first % cost * base
    (self / cost, Int(first / cost), Int(second / cost))
  }

  fn total(gains: [i128]) -> WholeTotal {
    claim if every gain in gains { gain > 0 } {
      result.high * base + result.low == gains.sum() and 0 <= result.low < base
    }

    claim never panics

    var high: i128 = 0, low: i128 = 0
    for at, gain in gains {
      invariant high * base + low == gains[..at].sum()  // Nothing is carried until the end.
      invariant -at * 2 * base <= high <= at * 2 * base and -at * base <= low <= at * base
      invariant if every each in gains { each > 0 } { low >= 0 }

      high += gain / base
      low += gain % base
    }

    WholeTotal { high: high + low / base, low: low % base }
  }

  fn is_clearly_more(total: WholeTotal, other: WholeTotal) -> Bool { total > other }
}

// The digits are those of `gain / cost`, rounded down.
spec fn is_quotient(digits: (i128, Int, Int), gain: i128, cost: Int) -> Bool {
  0 <= digits.1 and 0 <= digits.2 and is_floor(scaled(digits), gain * base * base, cost)
}

spec fn scaled(digits: (i128, Int, Int)) -> Int { (digits.0 * base + digits.1) * base + digits.2 }

spec fn is_floor(quotient: Int, dividend: Int, divisor: Int) -> Bool {
  quotient * divisor <= dividend < (quotient + 1) * divisor
}

// Dividing floats by this keeps their sum finite, since no list is this long. It's a power of two,
// so that dividing a large float loses nothing.
const float_scale = F64(i128(1) << 63)

// A float total is only clearly more than another if it's ahead by over one part in this many.
const rounding_parts = 1e9

// `scaled_sum` is the sum divided by `float_scale`, and tells apart the sums that overflow.
data FloatTotal is Ordered { sum: F64, scaled_sum: F64 }

pub F64 is Arithmetic {
  fn is_positive(self) -> Bool { self > 0.0 }
  fn per(self, cost: Divisor) -> F64 { self / F64(cost) }

  fn total(gains: [F64]) -> FloatTotal {
    sum = gains.sum()
    scaled_sum = if sum.is_finite() {
      sum / float_scale
    } else {
      gains.sum(gain => gain / float_scale)
    }

    FloatTotal { sum, scaled_sum }
  }

  fn is_clearly_more(total: FloatTotal, other: FloatTotal) -> Bool {
    if total.sum.is_finite() and other.sum.is_finite() {
      is_beyond_rounding(total.sum, other.sum)
    } else {
      is_beyond_rounding(total.scaled_sum, other.scaled_sum)
    }
  }
}

// Near the line, neither the difference nor the product is rounded, as `other * 1.000000001` would
// be. Two infinite sums give a NaN, so neither is more.
fn is_beyond_rounding(sum: F64, other: F64) -> Bool { (sum - other) * rounding_parts > other }
