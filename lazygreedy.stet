// Picks a few items from many, by repeatedly taking the one that adds most to a score.

pub module

part bounds

// `index` is a position in the list of candidates, and `gain` is what that candidate added to the
// picks before it.
pub data Pick<Gain> { index: Size, gain: Gain }

// The picks in the order that they were made, and the state with all of them added.
pub data Selection<State, Gain> { picks: List<Pick<Gain>>, state: State }

// The gain of the candidate at `index` was NaN, so there's no telling which candidate is best.
pub data NotANumber { index: Size }

NotANumber is Shown {
  fn text(self) -> Text { "the gain of candidate {@index} isn't a number" }
}

// Picks up to `limit` candidates, each time the one that gains most, or the earliest of those that
// tie. `gain` measures what a candidate would add to a state, and `add` adds it.
//
// A candidate's gain must never rise as others are added, since an earlier gain is trusted as an
// upper bound. A failure of `gain` or `add` ends the selection, and is passed on.
//
// With a `cutoff`, it stops once no candidate gains more than that. So `cutoff: 0` leaves out the
// picks that would add nothing.
pub fn select<Item, State: Owned, Gain: Ordered + Plain, E>(
  candidates: [Item],
  limit: Size,
  take start: State,
  gain: fn(State, Item) -> Gain fails E,
  add: fn(edit State, Item) fails E,
  cutoff: Gain? = none,
) -> Selection<State, Gain> fails NotANumber | E {
  require cutoff == cutoff  // It can't be NaN.

  select_until(candidates, limit, start, gain, add, _ => false, cutoff)
}

// Works like `select`, but also stops once the state is good enough, as when a target is reached.
// `is_enough` is asked before anything is measured for each pick, including the first.
pub fn select_until<Item, State: Owned, Gain: Ordered + Plain, E>(
  candidates: [Item],
  limit: Size,
  take start: State,
  gain: fn(State, Item) -> Gain fails E,
  add: fn(edit State, Item) fails E,
  is_enough: fn(State) -> Bool fails E,
  cutoff: Gain? = none,
) -> Selection<State, Gain> fails NotANumber | E {
  require cutoff == cutoff  // It can't be NaN.

  var state = start, picks = List<Pick<Gain>>(), bounds = Heap<Bound<Gain>>()
  for round in 0..limit {
    if is_enough(state) { break }
    if round == 0 {
      bounds = measure_all(candidates.size, index => gain(state, candidates[index]))
    }

    pick = pop_best(edit bounds, round, cutoff, index => gain(state, candidates[index])) else break
    add(edit state, candidates[pick.index])
    picks.push(pick)
  }

  Selection { picks, state }
}
