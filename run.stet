// One greedy run within a budget.

part of lazygreedy

// What both runs pick from. The user's functions, such as `gain` and `cutoff`, can't be kept here
// too, since a closure can only be an argument. So those are still passed one by one.
type Problem<Item> { candidates: [Item], costs: [Cost], budget: Int, required_count: Size }

data Run<State, Gain> { selection: Selection<State, Gain>, spent: Int, is_enough: Bool }

// Keeps taking the candidate of the highest rank, of those that fit in what's left of the budget.
// It goes on from the picks in `required_picks`, whose state is known not to be enough.
fn run<Item, State: Owned + Copy, Gain: Amount, Rank: Ordered + Plain, E>(
  problem: Problem<Item>,
  take required_picks: Selection<State, Gain>,
  required_cost: Int,
  openings: [Pick<Gain>],
  rank: pure fn(Gain, Int) -> Rank uses nothing,
  gain: fn(State, Item) -> Gain fails E,
  add: fn(edit State, Item) fails E,
  is_enough: fn(State) -> Bool fails E,
  cutoff: pure fn(Gain) -> Bool uses nothing,
) -> Run<State, Gain> fails NotANumber | E {
  require 0 <= required_cost <= problem.budget
  proved require required_picks.has_full_history()
  proved require required_picks.picks.size == problem.required_count

  spec candidates = problem.candidates
  spec costs = problem.costs
  spec budget = problem.budget
  spec start = old required_picks
  spec first = problem.required_count

  // Each claim assumes just what it needs, so that those that don't call the user's functions hold
  // even if the functions have side effects.
  spec starts_short = verdict(is_enough, start.state) == false
  spec are_true = every opening in openings {
    opening.index < candidates.size
      and outcome(gain, start.state, candidates[opening.index]) == opening.gain
  }

  spec starts_true = are_true and start.has_true_gains(candidates, gain)
  spec starts_distinct = are_distinct(openings)
    and start.has_no_repeats()
    and every opening in openings { start.is_left(opening.index, first) }

  spec starts_paid = required_cost == total_cost(start.picks, costs)
  spec is_regular = keeps_order(rank)
    and starts_paid
    and is_threshold(cutoff)
    and are_worthwhile(openings, cutoff)
    and are_true
    and every index, item in candidates {
      (any opening in openings { opening.index == index })
        or not start.is_left(index, first)
        or is_out(index, item, budget - required_cost, start.state, costs, gain, cutoff)
    }

  claim if succeeds {
    result.selection.goes_on_from(start) and result.selection.has_full_history()
  }

  claim if succeeds { 0 <= result.spent <= budget }
  claim if succeeds and starts_paid { result.spent == total_cost(result.selection.picks, costs) }

  claim if succeeds and starts_distinct { result.selection.has_no_repeats() }
  claim if succeeds and are_worthwhile(openings, cutoff) {
    result.selection.is_worthwhile_from(first, cutoff)
  }

  claim if succeeds and starts_true { result.selection.has_true_gains(candidates, gain) }
  claim if succeeds and starts_short {
    result.selection.picked_only_until_from(first, is_enough)
      and verdict(is_enough, result.selection.state) == result.is_enough
  }

  claim if succeeds and start.is_built_by(candidates, add) {
    result.selection.is_built_by(candidates, add)
  }

  claim if succeeds
      and is_regular
      and result.selection.gains_never_rose_from(first, candidates, gain) {
    result.selection.is_greedy_by(rank, problem, gain, cutoff)
      and (result.is_enough or result.selection.left_nothing_to_pick(problem, gain, cutoff))
  }

  claim if fails { not never_fail(candidates, gain, add, is_enough) }
  claim if fails NotANumber { index } { is_ever_nan(index, candidates, gain) }

  var selection = required_picks, spent = required_cost
  var offers = first_offers(openings, problem.costs, rank)
  for round in 0..openings.size {
    invariant selection.picks.size == first + round
    invariant selection.goes_on_from(start) and selection.has_full_history()
    invariant 0 <= spent <= budget
    invariant if starts_paid { spent == total_cost(selection.picks, costs) }
    invariant if starts_short {
      selection.picked_only_until_from(first, is_enough)
        and verdict(is_enough, selection.state) == false
    }

    invariant if starts_distinct {
      selection.has_no_repeats() and every index: Size {
        offers_for(offers.items(), index) <= Int(selection.is_left(index, first + round))
      }
    }

    invariant if are_worthwhile(openings, cutoff) {
      selection.is_worthwhile_from(first, cutoff) and are_worthwhile_offers(offers.items(), cutoff)
    }

    invariant every offer in offers.items() { offer.round == 0 or offer.round < round }
    invariant if starts_true { selection.has_true_gains(candidates, gain) }
    invariant if are_true and round == 0 {
      every offer in offers.items() {
        offer.index < candidates.size
          and outcome(gain, selection.state, candidates[offer.index]) == offer.gain
      }
    }

    invariant if start.is_built_by(candidates, add) { selection.is_built_by(candidates, add) }
    invariant every offer in offers.items() {
      any opening in openings { opening.index == offer.index }
    }

    // With diminishing returns, the run is greedy so far, and the offers are still upper bounds.
    invariant offers.size <= openings.size - round
    invariant if is_regular {
      are_ranked(offers.items(), costs, rank) and is_heap(offers.items(), Offer.outranks)
    }

    invariant if is_regular and selection.gains_never_rose_from(first, candidates, gain) {
      selection.is_greedy_by(rank, problem, gain, cutoff)
        and selection.is_covered_by(offers.items(), none, problem, gain, cutoff)
    }

    spec before = selection
    room = problem.budget - spent
    best = pop_best_offer(
      edit offers,
      problem,
      round,
      room,
      rank,
      cutoff,
      item => gain(selection.state, item),
    )
    prove if is_regular and before.gains_never_rose_from(first, candidates, gain) {
      before.is_covered_by(offers.items(), best, problem, gain, cutoff)
    }

    pick = best else break
    selection.add_pick(pick, problem.candidates, add)
    cost = Int(problem.costs[pick.index])
    prove 0 <= spent + cost <= budget  // So the sum can't overflow.
    spent += cost
    proof pick_keeps_the_run_greedy(
      before,
      selection,
      pick,
      offers.items(),
      rank,
      problem,
      gain,
      cutoff,
    )
    if is_enough(selection.state) { return Run { selection, spent, is_enough: true } }
  }

  Run { selection, spent, is_enough: false }
}
