// The steps of making a pick, which all the calls share.

part of lazygreedy

fn empty_selection<State: Owned, Gain>(take start: State) -> Selection<State, Gain> {
  Selection { picks: [], history: proof_only([Snapshot { state: start }]), state: start }
}

// Every measurement goes through this, so a NaN gets no further. It has no place in any order, and
// in a heap it could hide the best candidate.
fn measure_or_refuse<Item, Gain: Ordered + Plain, E>(
  index: Size,
  candidates: [Item],
  measure: fn(Item) -> Gain fails E,
) -> Gain fails NotANumber | E {
  gain = measure(candidates[index])

  // Only NaN differs from itself. A gain needn't be a float, and this finds one inside a tuple too.
  if gain != gain { fail NotANumber { index } }
  gain
}

fn Selection.add_pick<State: Owned, Gain: Plain, Item, E>(
  edit self,
  pick: Pick<Gain>,
  candidates: [Item],
  add: fn(edit State, Item) fails E,
) fails E {
  add(edit @state, candidates[pick.index])
  @picks.push(pick)
  @history = proof_only(@history + [Snapshot { state: @state }])
}
