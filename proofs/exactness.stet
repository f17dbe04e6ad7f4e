// Why whole numbers are compared and added up exactly, and why a higher gain never ranks lower.

part of lazygreedy

// Whole gains per cost are in the order of their exact quotients.
internal proof fn whole_rates_are_exact(a: i128, a_cost: Int, b: i128, b_cost: Int) {
  require a > 0, b > 0, a_cost > 0, b_cost > 0

  claim (value_rank(a, a_cost) > value_rank(b, b_cost)) == (a * b_cost > b * a_cost)

  digits_keep_the_order(
    a,
    a_cost,
    scaled(value_rank(a, a_cost).1),
    b,
    b_cost,
    scaled(value_rank(b, b_cost).1),
  )
}

internal proof fn whole_totals_are_exact(a: [i128], b: [i128]) {
  require every gain in a { gain > 0 }
  require every gain in b { gain > 0 }

  claim (total_of(a) > total_of(b)) == (a.sum() > b.sum())
  claim is_clearly_more<i128>(total_of(a), total_of(b)) == (a.sum() > b.sum())
}

proof fn digits_keep_the_order(a: Int, a_cost: Int, a_rate: Int, b: Int, b_cost: Int, b_rate: Int) {
  require 0 < a_cost < base, 0 < b_cost < base
  require is_floor(a_rate, a * base * base, a_cost), is_floor(b_rate, b * base * base, b_cost)

  claim (a_rate > b_rate) == (a * b_cost > b * a_cost)

  spec both = a_cost * b_cost
  prove 0 < both <= base * base
  prove a_rate * both <= a * b_cost * base * base < a_rate * both + both
  prove if a_rate > b_rate { a_rate * both >= b_rate * both + both }
}

internal proof fn whole_ranks_are_sound() {
  claim has_sound_ranks<Int>()

  prove every cost: Int {
    every low: Int {
      every high: Int {
        if 0 < low <= high { rank_by_value(low, cost) <= rank_by_value(high, cost) }
      }
    }
  } by {
    if 0 < low <= high { whole_rates_are_exact(low, max(cost, 1), high, max(cost, 1)) }
  }
}

internal proof fn float_ranks_are_sound() {
  claim has_sound_ranks<F64>()

  prove every cost: Int {
    every low: F64 {
      every high: F64 {
        if 0.0 < low <= high { rank_by_value(low, cost) <= rank_by_value(high, cost) }
      }
    }
  } by {
    if 0.0 < low <= high { division_keeps_the_order(low, high, max(cost, 1)) }
  }
}

proof fn division_keeps_the_order(low: F64, high: F64, cost: Divisor) {
  require 0.0 < low <= high

  claim low.per(cost) <= high.per(cost)
}

// No cutoff is a threshold, and so is `gain => gain <= n`.
internal proof fn plain_cutoffs_are_thresholds(whole: Int, float: F64) {
  claim is_threshold<Int>(no_cutoff) and is_threshold<Int>(gain => gain <= whole)
  claim is_threshold<F64>(no_cutoff) and is_threshold<F64>(gain => gain <= float)
}

// The code and its claims both ask `is_positive`, so this says what that means.
internal proof fn worthwhile_gains_are_above_zero(whole: Int, float: F64) {
  claim is_worthwhile(whole, no_cutoff) == (whole > 0)
  claim is_worthwhile(float, no_cutoff) == (float > 0.0)
}
