// The orders in which the two runs within a budget take their candidates.

part of lazygreedy

fn rank_by_value<Gain: Amount>(gain: Gain, cost: Int) -> (Bool, RateOf<Gain.Wide>) {
  value_rank(gain.widened(), cost)
}

fn rank_by_gain<Gain: Amount>(gain: Gain, _cost: Int) -> Gain { gain }

// Where a candidate stands in the run by value. Free ones come first, in order of their gains.
fn value_rank<Wide: Arithmetic>(gain: Wide, cost: Int) -> (Bool, Wide.Rate) {
  if cost > 0 { (false, gain.per(cost)) } else { (true, gain.per(1)) }
}
