// The arithmetic that a budget needs of its gains: dividing one by a cost, and adding them up.

part of lazygreedy

// A whole number or a float. It's widened before any arithmetic, so its own range limits nothing.
pub trait Amount: Ordered + Plain {
  type Wide: Arithmetic
  widened(self) -> Self.Wide uses nothing
}

pub u8 is Amount {
  fn widened(self) -> i128 { self }
}

pub u16 is Amount {
  fn widened(self) -> i128 { self }
}

pub u32 is Amount {
  fn widened(self) -> i128 { self }
}

pub u64 is Amount {
  fn widened(self) -> i128 { self }
}

pub i8 is Amount {
  fn widened(self) -> i128 { self }
}

pub i16 is Amount {
  fn widened(self) -> i128 { self }
}

pub i32 is Amount {
  fn widened(self) -> i128 { self }
}

pub Int is Amount {
  fn widened(self) -> i128 { self }
}

pub i128 is Amount {
  fn widened(self) -> i128 { self }
}

pub F32 is Amount {
  fn widened(self) -> F64 { self }
}

pub F64 is Amount {
  fn widened(self) -> F64 { self }
}

type Divisor = Int where it > 0

// Rates and totals are only ever compared, and are only taken of positive gains.
trait Arithmetic: Ordered + Plain {
  type Rate: Ordered + Plain
  type Total: Ordered + Plain
  is_positive(self) -> Bool uses nothing
  per(self, cost: Divisor) -> Self.Rate uses nothing
  total(gains: [Self]) -> Self.Total uses nothing

  // Whether `total` beats `other` by more than rounding could account for.
  is_clearly_more(total: Self.Total, other: Self.Total) -> Bool uses nothing
}

// Whole numbers are worked out by hand, in digits of this base. Every Int is less than it.
const base: i128 = 0x8000_0000_0000_0000

pub i128 is Arithmetic {
  fn is_positive(self) -> Bool { self > 0 }

  // The quotient, and two digits after the point. That's enough to compare exactly, since fractions
  // that differ do so by at least one over the product of their costs.
  fn per(self, cost: Divisor) -> (i128, Int, Int) {
    claim if self > 0 { is_quotient(result, self, cost) }
    claim never panics

    first = self % cost * base
    second = first % cost * base
    (self / cost, Int(first / cost), Int(second / cost))
  }

  // The number of times that the base goes into the sum, and what's left over.
  fn total(gains: [i128]) -> (i128, i128) {
    claim if every gain in gains { gain > 0 } {
      result.0 * base + result.1 == gains.sum() and 0 <= result.1 < base
    }

    claim never panics

    var high: i128 = 0, low: i128 = 0
    for at, gain in gains {
      invariant high * base + low == gains[..at].sum()  // Nothing is carried until the end.
      invariant -at * 2 * base <= high <= at * 2 * base and -at * base <= low <= at * base
      invariant if every each in gains { each > 0 } { low >= 0 }

      high += gain / base
      low += gain % base
    }

    (high + low / base, low % base)
  }

  fn is_clearly_more(total: (i128, i128), other: (i128, i128)) -> Bool { total > other }
}

// The digits are those of `gain / cost`, rounded down.
spec fn is_quotient(digits: (i128, Int, Int), gain: i128, cost: Int) -> Bool {
  0 <= digits.1 and 0 <= digits.2 and is_floor(scaled(digits), gain * base * base, cost)
}

spec fn scaled(digits: (i128, Int, Int)) -> Int { (digits.0 * base + digits.1) * base + digits.2 }

spec fn is_floor(quotient: Int, dividend: Int, divisor: Int) -> Bool {
  quotient * divisor <= dividend < (quotient + 1) * divisor
}

pub F64 is Arithmetic {
  fn is_positive(self) -> Bool { self > 0.0 }
  fn per(self, cost: Divisor) -> F64 { self / F64(cost) }

  // The sum, and then a scaled one that tells apart the sums that overflow.
  fn total(gains: [F64]) -> (F64, F64) {
    sum = gains.sum()
    (sum, if sum.is_finite() { sum / F64(base) } else { gains.sum(gain => gain / F64(base)) })
  }

  // It has to be more by over a billionth of `other`. Near that line, neither the difference nor
  // the product is rounded, as `other * 1.000000001` would be. Two infinite totals give a NaN, so
  // neither is more.
  fn is_clearly_more(total: (F64, F64), other: (F64, F64)) -> Bool {
    are_finite = total.0.is_finite() and other.0.is_finite()
    (sum, other_sum) = if are_finite { (total.0, other.0) } else { (total.1, other.1) }
    (sum - other_sum) * 1e9 > other_sum
  }
}

fn total_of<Wide: Arithmetic>(gains: [Wide]) -> Wide.Total { Wide.total(gains) }

fn is_clearly_more<Wide: Arithmetic>(total: Wide.Total, other: Wide.Total) -> Bool {
  Wide.is_clearly_more(total, other)
}
