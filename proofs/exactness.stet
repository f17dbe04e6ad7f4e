// Why whole numbers are compared and added up exactly.

part of lazygreedy

// Whole gains per cost are in the order of their exact quotients.
internal proof fn whole_rates_are_exact(a: i128, a_cost: Int, b: i128, b_cost: Int) {
  require a > 0, b > 0, a_cost > 0, b_cost > 0

  claim (value_rank(a, a_cost) > value_rank(b, b_cost)) == (a * b_cost > b * a_cost)

  digits_keep_the_order(
    a,
    a_cost,
    scaled(value_rank(a, a_cost).1),
    b,
    b_cost,
    scaled(value_rank(b, b_cost).1),
  )
}

internal proof fn whole_totals_are_exact(a: [i128], b: [i128]) {
  require every gain in a { gain > 0 }
  require every gain in b { gain > 0 }

  claim (i128.total(a) > i128.total(b)) == (a.sum() > b.sum())
  claim i128.is_clearly_more(i128.total(a), i128.total(b)) == (a.sum() > b.sum())
}

proof fn digits_keep_the_order(a: Int, a_cost: Int, a_rate: Int, b: Int, b_cost: Int, b_rate: Int) {
  require 0 < a_cost < base, 0 < b_cost < base
  require is_floor(a_rate, a * base * base, a_cost), is_floor(b_rate, b * base * base, b_cost)

  claim (a_rate > b_rate) == (a * b_cost > b * a_cost)

  spec both = a_cost * b_cost
  prove 0 < both <= base * base
  prove a_rate * both <= a * b_cost * base * base < a_rate * both + both
  prove if a_rate > b_rate { a_rate * both >= b_rate * both + both }
}
