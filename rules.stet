// The terms of the claims on `select` and `select_until`. The claims about a budget share many of
// them, and have more in budget_rules.stet. Terms that only a private function's claims use are
// mostly beside it, or in proofs/. None of this is built.

part of lazygreedy

// A state in a selection's history. The record tells proofs that it's one that code could hold.
pub data Snapshot<State> { state: State }

// What `gain` returns, or none if it fails. To a proof, it's also none if `gain` panics.
fn outcome<State, Item, Gain: Plain, E>(
  gain: fn(State, Item) -> Gain fails E,
  state: State,
  item: Item,
) -> Gain? {
  gain(state, item) catch _ { return none }
}

// What `is_enough` returns, or none if it fails. To a proof, it's also none if that panics.
fn verdict<State, E>(is_enough: fn(State) -> Bool fails E, state: State) -> Bool? {
  is_enough(state) catch _ { return none }
}

// A claim can't call `add` itself, since that edits its argument.
fn with_added<State: Copy, Item, E>(
  add: fn(edit State, Item) fails E,
  state: State,
  item: Item,
) -> State fails E {
  var next = copy state
  add(edit next, item)
  next
}

// Claims ask the cutoff through this. If they called it directly, the prover couldn't read one
// that's a named function of a float, such as the default.
fn is_cut_off<Gain>(gain: Gain, cutoff: fn(Gain) -> Bool) -> Bool { cutoff(gain) }

// None of these functions ever fails, and no gain is NaN.
internal spec fn never_fail<State: Copy, Gain: Ordered + Plain, Item, E>(
  candidates: [Item],
  gain: fn(State, Item) -> Gain fails E,
  add: fn(edit State, Item) fails E,
  is_enough: fn(State) -> Bool fails E,
) -> Bool {
  every state: State {
    is_enough(state) succeeds and every item in candidates {
      gain(state, item) returns measured
        and measured == measured
        and with_added(add, state, item) succeeds
    }
  }
}

internal spec fn is_ever_nan<State, Gain: Ordered + Plain, Item, E>(
  index: Size,
  candidates: [Item],
  gain: fn(State, Item) -> Gain fails E,
) -> Bool {
  index < candidates.size and any state: State {
    gain(state, candidates[index]) returns measured and measured != measured
  }
}

// The history has a state for each pick, and ends with the final one.
spec fn Selection.has_full_history(self) -> Bool {
  @history.size == @picks.size + 1 and identical(@history[@picks.size].state, @state)
}

internal spec fn Selection.runs_from(self, start: State) -> Bool {
  @has_full_history() and identical(@history[0].state, start)
}

// Adding each pick to its state in the history gives the next one.
internal spec fn Selection.is_built_by<State: Copy, Gain, Item, E>(
  self,
  candidates: [Item],
  add: fn(edit State, Item) fails E,
) -> Bool {
  @picks.size < @history.size and every round, pick in @picks {
    pick.index < candidates.size
      and with_added(add, @history[round].state, candidates[pick.index]) returns next
      and identical(next, @history[round + 1].state)
  }
}

// The candidate wasn't picked before this round.
internal spec fn Selection.is_left(self, index: Int, round: Int) -> Bool {
  every earlier, pick in @picks { earlier >= round or pick.index != index }
}

spec fn Selection.has_no_repeats(self) -> Bool {
  every round, pick in @picks { @is_left(pick.index, round) }
}

// Each pick is a candidate, with the gain that it has in the state that it was added to.
spec fn Selection.has_true_gains<State, Gain: Ordered + Plain, Item, E>(
  self,
  candidates: [Item],
  gain: fn(State, Item) -> Gain fails E,
) -> Bool {
  @picks.size < @history.size and every round, pick in @picks {
    pick.index < candidates.size
      and gain(@history[round].state, candidates[pick.index]) returns measured
      and measured == pick.gain
  }
}

spec fn cuts_nothing_off<Gain: Ordered + Plain>(cutoff: fn(Gain) -> Bool) -> Bool {
  every gain: Gain { not is_cut_off(gain, cutoff) }
}

// The cutoff is true of this gain or a higher one. For `gain => gain <= n`, that's `gain <= n`.
spec fn is_at_or_below<Gain: Ordered + Plain>(gain: Gain, cutoff: fn(Gain) -> Bool) -> Bool {
  any too_little: Gain { gain <= too_little and is_cut_off(too_little, cutoff) }
}

spec fn Selection.picked_nothing_cut_off<State, Gain: Ordered + Plain>(
  self,
  cutoff: fn(Gain) -> Bool,
) -> Bool {
  every pick in @picks { not is_cut_off(pick.gain, cutoff) }
}

// No pick was added to a state that was already enough.
spec fn Selection.picked_only_until<State, Gain, E>(
  self,
  is_enough: fn(State) -> Bool fails E,
) -> Bool {
  @picked_only_until_from(0, is_enough)
}

// The same, of the picks after the required ones.
spec fn Selection.picked_only_until_from<State, Gain, E>(
  self,
  required_count: Size,
  is_enough: fn(State) -> Bool fails E,
) -> Bool {
  @picks.size < @history.size and every round in required_count..@picks.size {
    is_enough(@history[round].state) returns false
  }
}

// Diminishing returns, as far as this selection could tell: no pick raised the gain of a candidate
// that was left, whether or not that was measured.
internal spec fn Selection.gains_never_rose<State, Gain: Ordered + Plain, Item, E>(
  self,
  candidates: [Item],
  gain: fn(State, Item) -> Gain fails E,
) -> Bool {
  @gains_never_rose_from(0, candidates, gain)
}

// The same, of the picks after the required ones.
spec fn Selection.gains_never_rose_from<State, Gain: Ordered + Plain, Item, E>(
  self,
  required_count: Size,
  candidates: [Item],
  gain: fn(State, Item) -> Gain fails E,
) -> Bool {
  every round in required_count + 1..@history.size {
    every index, item in candidates {
      if @is_left(index, round) and outcome(gain, @history[round].state, item) is some(later) {
        outcome(gain, @history[round - 1].state, item) is some(earlier) and later <= earlier
      }
    }
  }
}

// Plain greedy selection: each pick beats every candidate that was left after it.
spec fn Selection.is_greedy<State, Gain: Ordered + Plain, Item, E>(
  self,
  candidates: [Item],
  gain: fn(State, Item) -> Gain fails E,
) -> Bool {
  @picks.size < @history.size and every round, pick in @picks {
    every index, item in candidates {
      if @is_left(index, round + 1) and outcome(gain, @history[round].state, item) is some(rival) {
        beats(pick, index, rival)
      }
    }
  }
}

// The pick gains more than the candidate at `index`, or as much and doesn't come after it.
spec fn beats<Gain: Ordered + Plain>(pick: Pick<Gain>, index: Int, gain: Gain) -> Bool {
  if pick.index <= index { pick.gain >= gain } else { pick.gain > gain }
}

// Any candidates that are left gain no more than the cutoff.
spec fn Selection.left_nothing_above<State, Gain: Ordered + Plain, Item, E>(
  self,
  cutoff: fn(Gain) -> Bool,
  candidates: [Item],
  gain: fn(State, Item) -> Gain fails E,
) -> Bool {
  every index, item in candidates {
    if @is_left(index, @picks.size) and outcome(gain, @state, item) is some(rival) {
      is_at_or_below(rival, cutoff)
    }
  }
}

// Each candidate that's left gained no more than the cutoff, in at least one state of the history.
spec fn Selection.left_only_what_fell_to<State, Gain: Ordered + Plain, Item, E>(
  self,
  cutoff: fn(Gain) -> Bool,
  candidates: [Item],
  gain: fn(State, Item) -> Gain fails E,
) -> Bool {
  every index, item in candidates {
    if @is_left(index, @picks.size) {
      any round in 0..@history.size {
        gain(@history[round].state, item) returns measured and is_at_or_below(measured, cutoff)
      }
    }
  }
}
