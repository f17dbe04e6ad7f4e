// Why each round of `select_until` keeps the rules.

part of lazygreedy

// Each candidate that's left has one bound, and no other has any.
spec fn Selection.is_tracked_by<State, Gain: Ordered + Plain>(
  self,
  bounds: [Bound<Gain>],
  count: Int,
) -> Bool {
  bounds.size == count - @picks.size
    and (every bound in bounds { bound.index < count })
    and every index in 0..count {
      bounds_for(bounds, index) == Int(@is_left(index, @picks.size))
    }
}

// Each bound is its candidate's gain in the round that measured it.
spec fn Selection.has_measured<State, Gain: Ordered + Plain, Item, E>(
  self,
  bounds: [Bound<Gain>],
  candidates: [Item],
  gain: fn(State, Item) -> Gain fails E,
) -> Bool {
  every bound in bounds {
    bound.index < candidates.size
      and bound.round < @history.size
      and gain(@history[bound.round].state, candidates[bound.index]) returns measured
      and measured == bound.gain
  }
}

// No candidate gains more now than its bound says.
spec fn Selection.is_bounded_by<State, Gain: Ordered + Plain, Item, E>(
  self,
  bounds: [Bound<Gain>],
  candidates: [Item],
  gain: fn(State, Item) -> Gain fails E,
) -> Bool {
  every bound in bounds {
    bound.index < candidates.size
      and if outcome(gain, @state, candidates[bound.index]) is some(now) { now <= bound.gain }
  }
}

// After `pop_best_bound`, the bounds are those of the candidates that are left, apart from the
// best.
proof fn bounds_cover_the_rest<State, Gain: Ordered + Plain>(
  selection: Selection<State, Gain>,
  before: [Bound<Gain>],
  after: [Bound<Gain>],
  best: Pick<Gain>?,
  count: Size,
) {
  spec round = selection.picks.size

  require selection.is_tracked_by(before, count)
  require every index: Size {
    bounds_for(after, index) + Int(best?.index == index) == bounds_for(before, index)
  }

  claim if best is some(pick) { pick.index < count and selection.is_left(pick.index, round) }
  claim every bound in after {
    bound.index < count and selection.is_left(bound.index, round) and best?.index != bound.index
  }

  claim every index in 0..count {
    if selection.is_left(index, round) and best?.index != index {
      any bound in after { bound.index == index }
    }
  }
}

// Adding a pick that beats every bound keeps the selection greedy, and keeps the bounds sound.
proof fn pick_keeps_the_rules<State, Gain: Ordered + Plain, Item, E>(
  before: Selection<State, Gain>,
  after: Selection<State, Gain>,
  pick: Pick<Gain>,
  bounds: [Bound<Gain>],
  candidates: [Item],
  gain: fn(State, Item) -> Gain fails E,
) {
  spec round = before.picks.size

  require before.history.size == round + 1, identical(before.history[round].state, before.state)
  require identical(after.picks, before.picks + [pick])
  require identical(after.history, before.history + [Snapshot { state: after.state }])
  require before.is_left(pick.index, round)
  require every bound in bounds {
    before.is_left(bound.index, round)
      and beats(pick, bound.index, bound.gain)
      and bound.index != pick.index
  }

  require every index in 0..candidates.size {
    if before.is_left(index, round) and index != pick.index {
      any bound in bounds { bound.index == index }
    }
  }

  claim every index in 0..candidates.size {
    after.is_left(index, round + 1) == (before.is_left(index, round) and index != pick.index)
  }

  claim if before.has_no_repeats() { after.has_no_repeats() }
  claim if after.gains_never_rose(candidates, gain) { before.gains_never_rose(candidates, gain) }
  claim if before.is_greedy(candidates, gain) and before.is_bounded_by(bounds, candidates, gain) {
    after.is_greedy(candidates, gain)
  }

  claim if after.gains_never_rose(candidates, gain)
      and before.is_bounded_by(bounds, candidates, gain) {
    after.is_bounded_by(bounds, candidates, gain)
  }
}
