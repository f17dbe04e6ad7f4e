import big { Integer }

type Positive = i128 where it > 0

fn order_of<T: Ordered>(a: T, b: T) -> Int { Int(a > b) - Int(a < b) }

fn expect_exact_order(gain: i128, cost: Divisor, other_gain: i128, other_cost: Divisor) {
  own = Integer.from_i128(gain).mul_int(other_cost)
  other = Integer.from_i128(other_gain).mul_int(cost)
  expect order_of(value_rank(gain, cost), value_rank(other_gain, other_cost)) == own.compare(other)
}

test "whole gains per cost compare as their cross products do" (
  gains: [Positive; 2],
  costs: [Divisor; 2],
) {
  expect_exact_order(gains[0], costs[0], gains[1], costs[1])
}

test "the closest fractions are told apart, and equal ones tie" {
  most = Int.max_value()
  cost = each(3, 1 << 32, most - 2, most - 1)
  whole = each(i128(0), i128(1), i128(most))
  expect_exact_order(whole * cost + cost - 1, cost, whole * (cost + 1) + cost, cost + 1)
  expect_exact_order(whole * cost + 1, cost, whole * (cost + 1) + 1, cost + 1)
  expect_exact_order(whole * 3 + 1, 3, whole * (cost / 3 * 3) + cost / 3, cost / 3 * 3)
}

test "free candidates rank above all others, by their gains" {
  expect value_rank(i128(1), 0) > value_rank(i128.max_value(), 1)
  expect value_rank(i128(2), 0) > value_rank(i128(1), 0)
  expect value_rank(0.25, 0) > value_rank(F64.infinity(), 1)
  expect value_rank(0.5, 0) > value_rank(0.25, 0)
}

test "floats tie if their rounded quotients do" {
  expect value_rank(1.0, 3) == value_rank(1.0 / 3.0, 1)
}

fn exact_total(gains: [i128]) -> Integer {
  var total = Integer.from_int(0)
  for gain in gains { total = total.add(Integer.from_i128(gain)) }
  total
}

test "totals of whole gains compare as their sums do" (drawn: [List<Positive>; 2]) {
  (a, b) = (drawn[0].map(gain => i128(gain)), drawn[1].map(gain => i128(gain)))
  expect order_of(i128.total(a), i128.total(b)) == exact_total(a).compare(exact_total(b))
}

test "totals carry, and may be too large for the gains' type" {
  most = i128.max_value()
  expect i128.total([base - 1, 1]) == i128.total([base])
  expect i128.total([most, most, 2]) > i128.total([most, most - 1, 1, 1])
  expect F64.total([1e308, 1.5e308]) > F64.total([1e308, 1e308])
  expect F64.total([1e308, 1e308]) > F64.total([F64.max_value()])
  expect F64.total([F64.infinity()]) > F64.total([1e308, 1e308])
}
