// Picks a few items from many, by repeatedly taking the one that adds most to a score.

pub module

part bounds, rules

// `index` is a position in the list of candidates, and `gain` is what that candidate added to the
// picks before it.
pub data Pick<Gain> { index: Size, gain: Gain }

// The picks in the order that they were made, and the state with all of them added.
pub data Selection<State, Gain> {
  picks: List<Pick<Gain>>,
  state: State,
  // The state before each pick, and then the final one. It's only for claims, and isn't stored.
  history: ProofOnly<List<State>>,
}

// The gain of the candidate at `index` was NaN, so there's no telling which candidate is best.
pub data NotANumber { index: Size }

NotANumber is Shown {
  fn text(self) -> Text { "the gain of candidate {@index} isn't a number" }
}

// Picks up to `limit` candidates, each time the one that gains most, or the earliest of those that
// tie. `gain` measures what a candidate would add to a state, and `add` adds it.
//
// A candidate's gain must never rise as others are added, since an earlier gain is trusted as an
// upper bound. A failure of `gain` or `add` ends the selection, and is passed on.
//
// With a `cutoff`, it stops once no candidate gains more than that. So `cutoff: 0` leaves out the
// picks that would add nothing.
pub fn select<Item, State: Owned, Gain: Ordered + Plain, E>(
  candidates: [Item],
  limit: Size,
  take start: State,
  gain: fn(State, Item) -> Gain fails E,
  add: fn(edit State, Item) fails E,
  cutoff: Gain? = none,
) -> Selection<State, Gain> fails NotANumber | E {
  require cutoff == cutoff  // It can't be NaN.

  claim if succeeds {
    result.runs_from(old start) and result.has_true_gains(candidates, gain)
  }

  claim if succeeds { result.picks.size <= limit and result.has_no_repeats() }
  claim if succeeds and cutoff is none { result.picks.size == min(limit, candidates.size) }

  select_until(candidates, limit, start, gain, add, _ => false, cutoff)
}

// Works like `select`, but also stops once the state is good enough, as when a target is reached.
// `is_enough` is asked before anything is measured for each pick, including the first.
pub fn select_until<Item, State: Owned, Gain: Ordered + Plain, E>(
  candidates: [Item],
  limit: Size,
  take start: State,
  gain: fn(State, Item) -> Gain fails E,
  add: fn(edit State, Item) fails E,
  is_enough: fn(State) -> Bool fails E,
  cutoff: Gain? = none,
) -> Selection<State, Gain> fails NotANumber | E {
  require cutoff == cutoff  // It can't be NaN.

  claim if succeeds {
    result.runs_from(old start) and result.has_true_gains(candidates, gain)
  }

  claim if succeeds { result.picks.size <= limit and result.has_no_repeats() }
  claim if succeeds and cutoff is none {
    result.picks.size == min(limit, candidates.size) or is_enough(result.state) returns true
  }

  var selection = Selection<State, Gain> { picks: [], history: proof_only([start]), state: start }
  var bounds = Heap<Bound<Gain>>()
  for round in 0..limit {
    invariant selection.picks.size == round and selection.runs_from(old start)
    invariant selection.has_no_repeats() and selection.has_true_gains(candidates, gain)
    invariant every bound in bounds.items() {
      bound.round < round and bound.index < candidates.size
    }

    invariant round == 0
      or (is_heap(bounds.items(), outranks) and bounds.size == candidates.size - round)
    invariant round == 0 or every index in 0..candidates.size {
      copies(bounds.items(), index) == Int(selection.is_left(index, round))
    }

    if is_enough(selection.state) { break }
    if round == 0 {
      bounds = measure_all(candidates, item => gain(selection.state, item))
    }

    best = pop_best(edit bounds, round, cutoff, candidates, item => gain(selection.state, item))
    pick = best else break
    add(edit selection.state, candidates[pick.index])
    selection.picks.push(pick)
    selection.history = proof_only(selection.history + [selection.state])
  }

  selection
}
