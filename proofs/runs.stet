// What holds of a run within a budget, and why each round keeps it greedy.

part of lazygreedy

// It has just the required picks, which are within the budget and aren't enough.
spec fn Run.is_ready_for<State, Gain, Item>(self, problem: Problem<Item>) -> Bool {
  @selection.picks.size == problem.required_count
    and @selection.has_full_history()
    and 0 <= @spent <= problem.budget
    and not @is_enough
}

// It has the picks and the history of `earlier`, and perhaps more after them.
spec fn Selection.goes_on_from(self, earlier: Selection<State, Gain>) -> Bool {
  earlier.picks.size <= @picks.size
    and earlier.history.size <= @history.size
    and (every round, pick in earlier.picks { identical(@picks[round], pick) })
    and every round, snapshot in earlier.history { identical(@history[round], snapshot) }
}

// The same of a run, which is also still within the budget.
spec fn Run.goes_on_from<State, Gain, Item>(
  self,
  earlier: Run<State, Gain>,
  problem: Problem<Item>,
) -> Bool {
  @selection.goes_on_from(earlier.selection)
    and @selection.has_full_history()
    and 0 <= @spent <= problem.budget
}

// The rules that can be stated without calling `gain`, `add` or `is_enough`.
spec fn Run.is_valid<State, Gain: Amount, Item>(
  self,
  problem: Problem<Item>,
  cutoff: fn(Gain) -> Bool,
) -> Bool {
  @spent == total_cost(@selection.picks, problem.costs)
    and @selection.has_no_repeats()
    and @selection.is_worthwhile_from(problem.required_count, cutoff)
}

// It's valid, and the openings are distinct candidates that are left and worthwhile.
spec fn Run.is_valid_with<State, Gain: Amount, Item>(
  self,
  openings: [Pick<Gain>],
  problem: Problem<Item>,
  cutoff: fn(Gain) -> Bool,
) -> Bool {
  @is_valid(problem, cutoff)
    and are_distinct(openings)
    and are_worthwhile(openings, cutoff)
    and every opening in openings { @selection.is_left(opening.index, problem.required_count) }
}

// Its picks have their true gains, and the openings have their gains in its state.
spec fn Run.has_true_gains_with<State, Gain: Amount, Item, E>(
  self,
  openings: [Pick<Gain>],
  problem: Problem<Item>,
  gain: fn(State, Item) -> Gain fails E,
) -> Bool {
  @selection.has_true_gains(problem.candidates, gain) and every opening in openings {
    opening.index < problem.candidates.size
      and outcome(gain, @selection.state, problem.candidates[opening.index]) == opening.gain
  }
}

// The openings include every candidate that's left, fits and is worthwhile.
spec fn Run.overlooks_nothing<State, Gain: Amount, Item, E>(
  self,
  openings: [Pick<Gain>],
  problem: Problem<Item>,
  gain: fn(State, Item) -> Gain fails E,
  cutoff: fn(Gain) -> Bool,
) -> Bool {
  every index, item in problem.candidates {
    (any opening in openings { opening.index == index })
      or not @selection.is_left(index, problem.required_count)
      or is_out(index, item, problem.budget - @spent, @selection.state, problem.costs, gain, cutoff)
  }
}

// It made no pick of its own in a state that was enough, and knows whether its last state is.
spec fn Run.heeds<State, Gain, Item, E>(
  self,
  is_enough: fn(State) -> Bool fails E,
  problem: Problem<Item>,
) -> Bool {
  @selection.picked_only_until_from(problem.required_count, is_enough)
    and verdict(is_enough, @selection.state) == @is_enough
}

spec fn Selection.has_diminishing_returns<State, Gain: Amount, Item, E>(
  self,
  problem: Problem<Item>,
  gain: fn(State, Item) -> Gain fails E,
) -> Bool {
  @gains_never_rose_from(problem.required_count, problem.candidates, gain)
}

// The offers are what's left of the openings after this many rounds.
spec fn are_left_of<Gain: Amount, Rank: Ordered + Plain>(
  openings: [Pick<Gain>],
  offers: [Offer<Gain, Rank>],
  round: Int,
) -> Bool {
  offers.size <= openings.size - round
    and (every offer in offers { offer.round == 0 or offer.round < round })
    and every offer in offers {
      any opening in openings { opening.index == offer.index }
    }
}

// The offers are worthwhile, and are for distinct candidates that are left.
spec fn Selection.could_pick_each<State, Gain: Amount, Rank: Ordered + Plain>(
  self,
  offers: [Offer<Gain, Rank>],
  cutoff: fn(Gain) -> Bool,
) -> Bool {
  are_worthwhile_offers(offers, cutoff) and every index: Size {
    offers_for(offers, index) <= Int(@is_left(index, @picks.size))
  }
}

// Each offer has its candidate's gain in the current state.
spec fn Selection.has_exact_offers<State, Gain: Amount, Rank: Ordered + Plain, Item, E>(
  self,
  offers: [Offer<Gain, Rank>],
  problem: Problem<Item>,
  gain: fn(State, Item) -> Gain fails E,
) -> Bool {
  every offer in offers {
    offer.index < problem.candidates.size
      and outcome(gain, @state, problem.candidates[offer.index]) == offer.gain
  }
}

// Apart from `taken`, each candidate that could be picked now has an offer of at least its gain.
spec fn Selection.is_covered_by<State, Gain: Amount, Rank: Ordered + Plain, Item, E>(
  self,
  offers: [Offer<Gain, Rank>],
  taken: Pick<Gain>?,
  problem: Problem<Item>,
  gain: fn(State, Item) -> Gain fails E,
  cutoff: fn(Gain) -> Bool,
) -> Bool {
  every index, item in problem.candidates {
    if @is_left(index, @picks.size)
        and taken?.index != index
        and total_cost(@picks, problem.costs) + cost_at(problem.costs, index) <= problem.budget
        and outcome(gain, @state, item) is some(now)
        and is_worthwhile(now, cutoff) {
      any offer in offers { offer.index == index and now <= offer.gain }
    }
  }
}

// Adding a pick that outranks every offer keeps the run greedy, and keeps the offers sound.
proof fn pick_keeps_it_greedy<State, Gain: Amount, Rank: Ordered + Plain, Item, E>(
  before: Selection<State, Gain>,
  after: Selection<State, Gain>,
  pick: Pick<Gain>,
  offers: [Offer<Gain, Rank>],
  rank: fn(Gain, Int) -> Rank,
  problem: Problem<Item>,
  gain: fn(State, Item) -> Gain fails E,
  cutoff: fn(Gain) -> Bool,
) {
  spec round = before.picks.size

  require problem.required_count <= round
  require before.history.size == round + 1, identical(before.history[round].state, before.state)
  require identical(after.picks, before.picks + [pick])
  require identical(after.history, before.history + [Snapshot { state: after.state }])

  claim if after.has_diminishing_returns(problem, gain) {
    before.has_diminishing_returns(problem, gain)
  }

  claim if keeps_order(rank)
      and (every offer in offers {
        ranks_first(pick, offer.index, offer.gain, problem.costs, rank)
      })
      and before.is_covered_by(offers, pick, problem, gain, cutoff)
      and before.is_greedy_by(rank, problem, gain, cutoff) {
    after.is_greedy_by(rank, problem, gain, cutoff)
  }

  claim if is_threshold(cutoff)
      and after.has_diminishing_returns(problem, gain)
      and before.is_covered_by(offers, pick, problem, gain, cutoff) {
    after.is_covered_by(offers, none, problem, gain, cutoff)
  }

  prove every index in 0..problem.candidates.size {
    after.is_left(index, round + 1) == (before.is_left(index, round) and index != pick.index)
  }

  prove every earlier in 0..=round { identical(after.picks[..earlier], before.picks[..earlier]) }
}
