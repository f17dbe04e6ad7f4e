// Picks a few items from many, by repeatedly taking the one that adds most to a score.

pub module

// `index` is a position in the list of candidates, and `gain` is what that candidate added to the
// picks before it.
pub data Pick<Gain> { index: Size, gain: Gain }

// The picks in the order that they were made, and the state with all of them added.
pub data Selection<State, Gain> { picks: List<Pick<Gain>>, state: State }

// The gain of the candidate at `index` was NaN, so there's no telling which candidate is best.
pub data NotANumber { index: Size }

NotANumber is Shown {
  fn text(self) -> Text { "the gain of candidate {@index} isn't a number" }
}

// Picks up to `limit` candidates, each time the one that gains most, or the earliest of those that
// tie. `gain` measures what a candidate would add to a state, and `add` adds it.
//
// A candidate's gain must never rise as others are added, since an earlier gain is trusted as an
// upper bound. A failure of `gain` or `add` ends the selection, and is passed on.
//
// With a `cutoff`, it stops once no candidate gains more than that. So `cutoff: 0` leaves out the
// picks that would add nothing.
pub fn select<Item, State: Owned, Gain: Ordered + Plain, E>(
  candidates: [Item],
  limit: Size,
  take start: State,
  gain: fn(State, Item) -> Gain fails E,
  add: fn(edit State, Item) fails E,
  cutoff: Gain? = none,
) -> Selection<State, Gain> fails NotANumber | E {
  require cutoff == cutoff  // It can't be NaN.

  select_until(candidates, limit, start, gain, add, _ => false, cutoff)
}

// Works like `select`, but also stops once the state is good enough, as when a target is reached.
// `is_enough` is asked before anything is measured for each pick, including the first.
pub fn select_until<Item, State: Owned, Gain: Ordered + Plain, E>(
  candidates: [Item],
  limit: Size,
  take start: State,
  gain: fn(State, Item) -> Gain fails E,
  add: fn(edit State, Item) fails E,
  is_enough: fn(State) -> Bool fails E,
  cutoff: Gain? = none,
) -> Selection<State, Gain> fails NotANumber | E {
  require cutoff == cutoff  // It can't be NaN.

  var state = start, picks = List<Pick<Gain>>(), bounds = Heap<Bound<Gain>>()
  for round in 0..limit {
    if is_enough(state) { break }
    if round == 0 {
      bounds = measure_all(candidates.size, index => gain(state, candidates[index]))
    }

    pick = pop_best(edit bounds, round, cutoff, index => gain(state, candidates[index])) else break
    add(edit state, candidates[pick.index])
    picks.push(pick)
  }

  Selection { picks, state }
}

// A remaining candidate's latest gain. It's exact in the round that measured it, and an upper bound
// in later ones. A round makes one pick.
type Bound<Gain: Ordered + Plain> { index: Size, gain: Gain, round: Size }

fn Bound.new(index: Size, gain: Gain, round: Size) -> Bound<Gain> fails NotANumber {
  // Only NaN differs from itself. In the heap, it could hide the best candidate.
  if gain != gain { fail NotANumber { index } }
  Bound { index, gain, round }
}

// Breaking ties here, and not only among exact gains, means that an earlier candidate whose old
// gain ties with the leader is measured again before the leader is picked.
fn outranks<Gain: Ordered + Plain>(a: Bound<Gain>, b: Bound<Gain>) -> Bool {
  a.gain > b.gain or (a.gain == b.gain and a.index < b.index)
}

fn measure_all<Gain: Ordered + Plain, E>(
  count: Size,
  measure: fn(Size) -> Gain fails E,
) -> Heap<Bound<Gain>> fails NotANumber | E {
  var bounds = List<Bound<Gain>>()
  for index in 0..count { bounds.push(Bound.new(index, measure(index), 0)) }
  Heap.of(bounds, outranks)
}

// Measures the leader again until one leads with an exact gain, which no other can then beat.
// Returns none if no candidate is left that could gain more than the cutoff.
fn pop_best<Gain: Ordered + Plain, E>(
  edit bounds: Heap<Bound<Gain>>,
  round: Size,
  cutoff: Gain?,
  measure: fn(Size) -> Gain fails E,
) -> Pick<Gain>? fails NotANumber | E {
  loop {
    leader = try bounds.peek()
    if cutoff is some(too_little) and leader.gain <= too_little { return none }

    index = leader.index
    if leader.round == round {
      pick = Pick { index, gain: leader.gain }
      bounds.pop(outranks)
      return pick
    }

    bounds.replace_first(Bound.new(index, measure(index), round), outranks)
  }
}
