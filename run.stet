// One greedy run within a budget. Most of this file is proof, whose terms are in proofs/runs.stet.
// `stet doc run.stet --code` prints just the code.

part of lazygreedy

// What both runs pick from. The user's functions, such as `gain` and `cutoff`, can't be kept here
// too, since a closure can only be an argument. So those are still passed one by one.
type Problem<Item> { candidates: [Item], costs: [Cost], budget: Int, required_count: Size }

// The picks so far, including the required ones, what they cost, and whether their state is enough.
data Run<State, Gain> { selection: Selection<State, Gain>, spent: Int, is_enough: Bool = false }

// Keeps taking the candidate of the highest rank, of those that fit in what's left of the budget.
// `openings` are the candidates that are worth picking after the required ones, with their gains.
fn run<Item, State: Owned + Copy, Gain: Amount, Rank: Ordered + Plain, E>(
  problem: Problem<Item>,
  take after_required: Run<State, Gain>,
  openings: [Pick<Gain>],
  rank: pure fn(Gain, Int) -> Rank uses nothing,
  gain: fn(State, Item) -> Gain fails E,
  add: fn(edit State, Item) fails E,
  is_enough: fn(State) -> Bool fails E,
  cutoff: pure fn(Gain) -> Bool uses nothing,
) -> Run<State, Gain> fails NotANumber | E {
  proved require after_required.is_ready_for(problem)

  // These are kept apart, so that the claims that don't call the user's functions hold even if the
  // functions have side effects.
  spec began_valid = (old after_required).is_valid_with(openings, problem, cutoff)
  spec began_with_true_gains = (old after_required).has_true_gains_with(openings, problem, gain)
  spec began_not_enough = verdict(is_enough, (old after_required).selection.state) == false
  spec began_built_by_add = (old after_required).selection.is_built_by(problem.candidates, add)
  spec can_be_lazy = began_valid
    and began_with_true_gains
    and keeps_order(rank)
    and is_threshold(cutoff)
    and (old after_required).overlooks_nothing(openings, problem, gain, cutoff)

  claim if succeeds { result.goes_on_from(old after_required, problem) }
  claim if succeeds and began_valid { result.is_valid(problem, cutoff) }
  claim if succeeds and began_with_true_gains {
    result.selection.has_true_gains(problem.candidates, gain)
  }

  claim if succeeds and began_not_enough { result.heeds(is_enough, problem) }
  claim if succeeds and began_built_by_add { result.selection.is_built_by(problem.candidates, add) }
  claim if succeeds and can_be_lazy and result.selection.has_diminishing_returns(problem, gain) {
    result.selection.is_greedy_by(rank, problem, gain, cutoff)
      and (result.is_enough or result.selection.left_nothing_to_pick(problem, gain, cutoff))
  }

  claim if fails { not never_fail(problem.candidates, gain, add, is_enough) }
  claim if fails NotANumber { index } { is_ever_nan(index, problem.candidates, gain) }

  var so_far = after_required
  var offers = first_offers(openings, problem.costs, rank)
  for round in 0..openings.size {
    spec selection = so_far.selection

    // What's claimed of the result holds so far.
    invariant selection.picks.size == problem.required_count + round and not so_far.is_enough
    invariant so_far.goes_on_from(old after_required, problem)
    invariant if began_valid { so_far.is_valid(problem, cutoff) }
    invariant if began_with_true_gains { selection.has_true_gains(problem.candidates, gain) }
    invariant if began_not_enough { so_far.heeds(is_enough, problem) }
    invariant if began_built_by_add { selection.is_built_by(problem.candidates, add) }

    // The offers stand for the candidates that could still be picked.
    invariant are_left_of(openings, offers.items(), round)
    invariant if began_valid { selection.could_pick_each(offers.items(), cutoff) }
    invariant if began_with_true_gains and round == 0 {
      selection.has_exact_offers(offers.items(), problem, gain)
    }

    invariant if can_be_lazy { are_in_order(offers.items(), problem.costs, rank) }
    invariant if can_be_lazy and selection.has_diminishing_returns(problem, gain) {
      selection.is_greedy_by(rank, problem, gain, cutoff)
        and selection.is_covered_by(offers.items(), none, problem, gain, cutoff)
    }

    spec before = selection
    room = problem.budget - so_far.spent
    best = pop_best_offer(
      edit offers,
      problem,
      round,
      room,
      rank,
      cutoff,
      item => gain(so_far.selection.state, item),
    )
    prove if can_be_lazy and before.has_diminishing_returns(problem, gain) {
      before.is_covered_by(offers.items(), best, problem, gain, cutoff)
    }

    pick = best else break
    so_far.selection.add_pick(pick, problem.candidates, add)
    cost = Int(problem.costs[pick.index])
    prove 0 <= so_far.spent + cost <= problem.budget  // So the sum can't overflow.
    so_far.spent += cost

    spec after = so_far.selection
    proof pick_keeps_it_greedy(before, after, pick, offers.items(), rank, problem, gain, cutoff)

    so_far.is_enough = is_enough(so_far.selection.state)
    if so_far.is_enough { break }
  }

  so_far
}
