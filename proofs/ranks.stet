// Why a higher gain never ranks lower, in either run.

part of lazygreedy

internal proof fn whole_ranks_are_sound() {
  claim has_sound_ranks<Int>()

  prove every cost: Int {
    every low: Int {
      every high: Int {
        if 0 < low <= high { rank_by_value(low, cost) <= rank_by_value(high, cost) }
      }
    }
  } by {
    if 0 < low <= high { whole_rates_are_exact(low, max(cost, 1), high, max(cost, 1)) }
  }
}

internal proof fn float_ranks_are_sound() {
  claim has_sound_ranks<F64>()

  prove every cost: Int {
    every low: F64 {
      every high: F64 {
        if 0.0 < low <= high { rank_by_value(low, cost) <= rank_by_value(high, cost) }
      }
    }
  } by {
    if 0.0 < low <= high { division_keeps_the_order(low, high, max(cost, 1)) }
  }
}

proof fn division_keeps_the_order(low: F64, high: F64, cost: Divisor) {
  require 0.0 < low <= high

  claim low.per(cost) <= high.per(cost)
}
