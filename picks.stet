// The steps of making a pick, which all the calls share. The two that run in loops are `inline`,
// since test/scale.stet takes more instructions otherwise.

part of lazygreedy

fn empty_selection<State: Owned, Gain>(take start: State) -> Selection<State, Gain> {
  Selection { picks: [], history: proof_only([Snapshot { state: start }]), state: start }
}

// Every measurement goes through this, so a NaN gets no further. It has no place in any order, and
// in a heap it could hide the best candidate.
inline fn measure_or_refuse<Item, Gain: Ordered + Plain, E>(
  index: Size,
  candidates: [Item],
  measure: fn(Item) -> Gain fails E,
) -> Gain fails NotANumber | E {
  gain = measure(candidates[index])

  // Only NaN differs from itself. A gain needn't be a float, and this finds one inside a tuple too.
  if gain != gain { fail NotANumber { index } }
  gain
}

inline fn Selection.add_pick<State: Owned, Gain: Plain, Item, E>(
  edit self,
  pick: Pick<Gain>,
  candidates: [Item],
  add: fn(edit State, Item) fails E,
) fails E {
  add(edit @state, candidates[pick.index])
  @picks.push(pick)
  @history = proof_only(@history + [Snapshot { state: @state }])
}

// The candidate has this gain now.
spec fn is_exact<Item, Gain: Ordered + Plain, E>(
  index: Size,
  gain: Gain,
  candidates: [Item],
  measure: fn(Item) -> Gain fails E,
) -> Bool {
  index < candidates.size and measure(candidates[index]) returns measured and measured == gain
}

// Every candidate can be measured, and no gain is NaN.
spec fn measures_numbers<Item, Gain: Ordered + Plain, E>(
  candidates: [Item],
  measure: fn(Item) -> Gain fails E,
) -> Bool {
  every item in candidates { measure(item) returns gain and gain == gain }
}

spec fn measures_nan<Item, Gain: Ordered + Plain, E>(
  index: Size,
  candidates: [Item],
  measure: fn(Item) -> Gain fails E,
) -> Bool {
  index < candidates.size and measure(candidates[index]) returns gain and gain != gain
}
