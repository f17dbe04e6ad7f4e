// The terms that the package's claims use. None of this is built.

part of lazygreedy

// The history begins with the starting state, gains one for each pick, and ends with the final one.
spec fn Selection.runs_from(self, start: State) -> Bool {
  @history.size == @picks.size + 1
    and identical(@history[0], start)
    and identical(@history[@picks.size], @state)
}

// The candidate wasn't picked before this round.
spec fn Selection.is_left(self, index: Int, round: Int) -> Bool {
  every earlier, pick in @picks { earlier >= round or pick.index != index }
}

spec fn Selection.has_no_repeats(self) -> Bool {
  every round, pick in @picks { @is_left(pick.index, round) }
}

// Each pick is a candidate, with the gain that it has in the state that it was added to.
spec fn Selection.has_true_gains<State, Gain: Ordered + Plain, Item, E>(
  self,
  candidates: [Item],
  gain: fn(State, Item) -> Gain fails E,
) -> Bool {
  @picks.size < @history.size and every round, pick in @picks {
    pick.index < candidates.size
      and gain(@history[round], candidates[pick.index]) returns measured
      and measured == pick.gain
  }
}
