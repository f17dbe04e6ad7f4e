// Picks a few items from many, by repeatedly taking the one that adds most to a score.

pub module

part amounts
part better_run
part bounds
part budget
part budget_rules
part costs
part offers
part picks
part ranks
part required
part rules
part run
part proofs/costs
part proofs/cutoffs
part proofs/exactness
part proofs/ranks
part proofs/rounds
part proofs/runs

// `index` is a position in the list of candidates, and `gain` is what that candidate added to the
// picks before it.
pub data Pick<Gain> { index: Size, gain: Gain }

// The picks in the order that they were made, and the state with all of them added.
pub data Selection<State, Gain> {
  picks: List<Pick<Gain>>,
  state: State,
  // The state before each pick, and then the final one. It's only for claims, and isn't stored.
  history: ProofOnly<List<Snapshot<State>>>,
}

pub data NegativeLimit {}

NegativeLimit is Shown {
  fn text(self) -> Text { "the limit is negative" }
}

// The gain of the candidate at `index` was NaN, so there's no telling which candidate is best.
pub data NotANumber { index: Size }

NotANumber is Shown {
  fn text(self) -> Text { "the gain of candidate {@index} isn't a number" }
}

// The default cutoff, for which no gain is too little.
pub fn no_cutoff<Gain>(_gain: Gain) -> Bool { false }

// Picks up to `limit` candidates, each time the one that gains most, or the earliest of those that
// tie. `gain` measures what a candidate would add to a state, and `add` adds it. A negative limit
// is refused before either is called.
//
// A candidate's gain must never rise as others are added, since an earlier gain is trusted as an
// upper bound. A failure of `gain` or `add` ends the selection, and is passed on.
//
// `cutoff` tests whether a gain is too little, so `cutoff: gain => gain <= 0` leaves out the picks
// that would add nothing. It stops once that's true of the highest of the remaining candidates'
// latest gains. The cutoff is a test, and not a number, so that `Gain` isn't inferred from the type
// of a setting. It is inferred from a test that declares its parameter's type, so don't give that a
// narrower type than the gains.
//
// If the functions don't declare `State`, it's the type of `start`, with any range that this has.
// So pass `Int(start)` for a number of a narrow type that the state may outgrow.
pub fn select<Item, State: Owned, Gain: Ordered + Plain, E>(
  candidates: [Item],
  limit: Int,
  take start: State,
  gain: fn(State, Item) -> Gain fails E,
  add: fn(edit State, Item) fails E,
  cutoff: pure fn(Gain) -> Bool uses nothing = no_cutoff,
) -> Selection<State, Gain> fails NegativeLimit | NotANumber | E {
  claim if succeeds {
    result.runs_from(old start) and result.has_true_gains(candidates, gain)
  }

  claim if succeeds { result.picks.size <= limit and result.has_no_repeats() }
  claim if succeeds { result.picked_nothing_cut_off(cutoff) }
  claim if succeeds and cuts_nothing_off(cutoff) {
    result.picks.size == min(limit, candidates.size)
  }

  claim if succeeds {
    result.picks.size == limit or result.left_only_what_fell_to(cutoff, candidates, gain)
  }

  claim if succeeds and result.gains_never_rose(candidates, gain) {
    result.is_greedy(candidates, gain)
      and (result.picks.size == limit or result.left_nothing_above(cutoff, candidates, gain))
  }

  select_until(candidates, limit, start, gain, add, _ => false, cutoff)
}

// Works like `select`, but also stops once the state is good enough, as when a target is reached.
// `is_enough` is asked before anything is measured for each pick, including the first.
pub fn select_until<Item, State: Owned, Gain: Ordered + Plain, E>(
  candidates: [Item],
  limit: Int,
  take start: State,
  gain: fn(State, Item) -> Gain fails E,
  add: fn(edit State, Item) fails E,
  is_enough: fn(State) -> Bool fails E,
  cutoff: pure fn(Gain) -> Bool uses nothing = no_cutoff,
) -> Selection<State, Gain> fails NegativeLimit | NotANumber | E {
  claim if succeeds {
    result.runs_from(old start) and result.has_true_gains(candidates, gain)
  }

  claim if succeeds { result.picks.size <= limit and result.has_no_repeats() }
  claim if succeeds { result.picked_nothing_cut_off(cutoff) }
  claim if succeeds { result.picked_only_until(is_enough) }
  claim if succeeds and cuts_nothing_off(cutoff) {
    result.picks.size == min(limit, candidates.size) or is_enough(result.state) returns true
  }

  claim if succeeds {
    result.picks.size == limit
      or is_enough(result.state) returns true
      or result.left_only_what_fell_to(cutoff, candidates, gain)
  }

  claim if succeeds and result.gains_never_rose(candidates, gain) {
    result.is_greedy(candidates, gain)
  }

  claim if succeeds and result.gains_never_rose(candidates, gain) {
    result.picks.size == limit
      or is_enough(result.state) returns true
      or result.left_nothing_above(cutoff, candidates, gain)
  }

  if limit < 0 { fail NegativeLimit {} }

  var selection = empty_selection<State, Gain>(start)
  var bounds = Heap<Bound<Gain>>()
  for round in 0..limit {
    invariant selection.picks.size == round and selection.runs_from(old start)

    // None of the picks so far was made after it should have stopped.
    invariant selection.picked_nothing_cut_off(cutoff) and selection.picked_only_until(is_enough)

    // The rules hold for the picks so far, and the heap has a bound for each candidate that's left.
    invariant selection.has_no_repeats() and selection.has_true_gains(candidates, gain)
    invariant round == 0 or is_heap(bounds.items(), Bound.outranks)
    invariant round == 0 or selection.is_tracked_by(bounds.items(), candidates.size)
    invariant every bound in bounds.items() { bound.round < round }
    invariant selection.has_measured(bounds.items(), candidates, gain)
    invariant if selection.gains_never_rose(candidates, gain) {
      selection.is_greedy(candidates, gain)
        and selection.is_bounded_by(bounds.items(), candidates, gain)
    }

    if is_enough(selection.state) { break }
    if round == 0 {
      bounds = first_bounds(candidates, item => gain(selection.state, item))
    }

    spec before = selection
    spec bounds_before = bounds.items()
    best =
      pop_best_bound(edit bounds, round, cutoff, candidates, item => gain(selection.state, item))
    proof bounds_cover_the_rest(before, bounds_before, bounds.items(), best, candidates.size)
    prove if before.gains_never_rose(candidates, gain) {
      before.is_bounded_by(bounds.items(), candidates, gain)
    }

    pick = best else break
    selection.add_pick(pick, candidates, add)
    proof pick_keeps_the_rules(before, selection, pick, bounds.items(), candidates, gain)
  }

  selection
}
