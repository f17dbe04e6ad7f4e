// The terms that the claims about a budget use. None of this is built.

part of lazygreedy

// The same picks and states, so that the terms in rules.stet apply to them.
spec fn BudgetSelection.plain(self) -> Selection<State, Gain> {
  Selection { picks: @picks, state: @state, history: @history }
}

// The list has each candidate's cost, and none is negative.
spec fn are_costs<Item, E>(
  costs: [i128],
  candidates: [Item],
  cost: fn(Item) -> i128 fails E,
) -> Bool {
  costs.size == candidates.size and every index, item in candidates {
    cost(item) returns asked and asked == costs[index] and asked >= 0
  }
}

spec fn cost_at(costs: [i128], index: Int) -> Int { costs.get(index) else 0 }

spec fn total_cost<Gain>(picks: [Pick<Gain>], costs: [i128]) -> Int {
  picks.sum(pick => cost_at(costs, pick.index))
}

// The amount spent is the sum of what `cost` says of the picks.
spec fn BudgetSelection.spent_their_costs<State, Gain, Item, E>(
  self,
  candidates: [Item],
  cost: fn(Item) -> i128 fails E,
) -> Bool {
  @spent == @picks.sum(pick => asked_cost(candidates, cost, pick.index))
}

spec fn asked_cost<Item, E>(candidates: [Item], cost: fn(Item) -> i128 fails E, index: Int) -> Int {
  if 0 <= index < candidates.size and cost(candidates[index]) returns asked { asked } else { 0 }
}

// The gain is above zero, and the cutoff isn't true of it.
spec fn is_worthwhile<Gain: Amount>(gain: Gain, cutoff: fn(Gain) -> Bool) -> Bool {
  gain.widened().is_positive() and not is_cut_off(gain, cutoff)
}

spec fn are_worthwhile<Gain: Amount>(picks: [Pick<Gain>], cutoff: fn(Gain) -> Bool) -> Bool {
  every pick in picks { is_worthwhile(pick.gain, cutoff) }
}

spec fn are_distinct<Gain>(picks: [Pick<Gain>]) -> Bool {
  every index: Size { picks.count(pick => pick.index == index) <= 1 }
}

// What `is_enough` returns, or none if it fails. To a proof, it's also none if that panics.
fn verdict<State, E>(is_enough: fn(State) -> Bool fails E, state: State) -> Bool? {
  is_enough(state) catch _ { return none }
}

// Adding each pick to its state in the history gives the next one.
spec fn BudgetSelection.is_built_by<State: Copy, Gain, Item, E>(
  self,
  candidates: [Item],
  add: fn(edit State, Item) fails E,
) -> Bool {
  @picks.size < @history.size and every round, pick in @picks {
    pick.index < candidates.size
      and with_added(add, @history[round].state, candidates[pick.index]) returns next
      and identical(next, @history[round + 1].state)
  }
}

// A claim can't call `add` itself, since that edits its argument.
fn with_added<State: Copy, Item, E>(
  add: fn(edit State, Item) fails E,
  state: State,
  item: Item,
) -> State fails E {
  var next = copy state
  add(edit next, item)
  next
}
