// Picks within a budget, by making two greedy runs and keeping the better.

part of lazygreedy

// The picks in the order that they were made, the state with all of them added, and their cost.
pub data BudgetSelection<State, Gain> {
  picks: List<Pick<Gain>>,
  state: State,
  spent: Int,
  // The state before each pick, and then the final one. It's only for claims, and isn't stored.
  history: ProofOnly<List<Snapshot<State>>>,
}

pub data NegativeBudget {}
pub data NegativeCost { index: Size }

NegativeBudget is Shown {
  fn text(self) -> Text { "the budget is negative" }
}

NegativeCost is Shown {
  fn text(self) -> Text { "the cost of candidate {@index} is negative" }
}

// Picks candidates whose costs add up to no more than `budget`. It makes one run that takes the
// most gain per unit of cost, and one that takes the highest gain. It returns the one that gained
// more, then the one that spent less, and then the first. With float gains, the one that spent more
// is only returned if it gained over a billionth more.
//
// `cost` is asked once of each candidate, and may return any type of integer. `gain` and `add` are
// as for `select`. A candidate is dropped from a run once it's measured at zero or less, or at a
// gain that `cutoff` is true of, and picking goes on with the others.
//
// Everything that `add` changes and a gain depends on has to be in the state. Only that is copied
// for each run, so a score that's kept elsewhere gets both runs' picks, and may give a worse
// answer.
//
// The candidates whose indexes are in `required` are picked first, in that order, whatever they
// gain. Both runs go on from there, and are compared by their own picks. Before anything is
// measured, it fails if an index is no candidate's or is repeated, or if they don't all fit.
pub fn select_within<Item, State: Owned + Copy, Gain: Amount, E>(
  candidates: [Item],
  budget: Int,
  cost: fn(Item) -> i128 fails E,
  take start: State,
  gain: fn(State, Item) -> Gain fails E,
  add: fn(edit State, Item) fails E,
  cutoff: pure fn(Gain) -> Bool uses nothing = no_cutoff,
  required: [Int] = [],
) -> BudgetSelection<State, Gain>
    fails NegativeBudget | NegativeCost | BadRequirement | NotANumber | E {
  claim if succeeds { result.begins_with(required) }
  claim if succeeds {
    0 <= result.spent <= budget and result.spent_their_costs(candidates, cost)
  }

  claim if succeeds {
    result.plain().runs_from(old start) and result.plain().has_true_gains(candidates, gain)
  }

  claim if succeeds {
    result.plain().has_no_repeats() and result.is_worthwhile_from(required.size, cutoff)
  }

  claim if succeeds { result.is_built_by(candidates, add) }
  claim if succeeds
      and has_sound_ranks<Gain>()
      and is_threshold(cutoff)
      and result.plain().gains_never_rose_from(required.size, candidates, gain) {
    any costs: List<Cost> {
      are_costs(costs, candidates, cost)
        and (result.is_greedy_from(
          required.size,
          rank_by_value<Gain>,
          candidates,
          costs,
          budget,
          gain,
          cutoff,
        )
          or result.is_greedy_from(
            required.size,
            rank_by_gain<Gain>,
            candidates,
            costs,
            budget,
            gain,
            cutoff,
          ))
        and result.left_nothing_to_pick(candidates, costs, budget, gain, cutoff)
    }
  }

  claim if succeeds { is_priced(candidates, budget, cost) }
  claim if fails {
    not (is_priced(candidates, budget, cost)
      and can_be_required(required, candidates, budget, cost)
      and never_fail(candidates, gain, add, _ => false))
  }

  claim if fails NotANumber { index } { is_ever_nan(index, candidates, gain) }
  claim if fails BadRequirement(:no_such_candidate(index)) {
    required.has(index) and not (0 <= index < candidates.size)
  }

  select_within_until(candidates, budget, cost, start, gain, add, _ => false, cutoff, required)
}

// Works like `select_within`, but each run also stops once its state is good enough. A run that
// gets there beats one that doesn't. If both do, it returns the one that spent less, then the one
// that gained more, and then the first. The required candidates are picked even if the state is
// already enough, and if it's enough after them, nothing else is measured.
//
// It may reach a target at more than the least cost, or miss one that the budget could reach. It
// helps if `gain` only counts what's still needed.
pub fn select_within_until<Item, State: Owned + Copy, Gain: Amount, E>(
  candidates: [Item],
  budget: Int,
  cost: fn(Item) -> i128 fails E,
  take start: State,
  gain: fn(State, Item) -> Gain fails E,
  add: fn(edit State, Item) fails E,
  is_enough: fn(State) -> Bool fails E,
  cutoff: pure fn(Gain) -> Bool uses nothing = no_cutoff,
  required: [Int] = [],
) -> BudgetSelection<State, Gain>
    fails NegativeBudget | NegativeCost | BadRequirement | NotANumber | E {
  claim if succeeds { result.begins_with(required) }
  claim if succeeds {
    0 <= result.spent <= budget and result.spent_their_costs(candidates, cost)
  }

  claim if succeeds {
    result.plain().runs_from(old start) and result.plain().has_true_gains(candidates, gain)
  }

  claim if succeeds {
    result.plain().has_no_repeats() and result.is_worthwhile_from(required.size, cutoff)
  }

  claim if succeeds {
    result.plain().picked_only_until_from(required.size, is_enough)
  }

  claim if succeeds { result.is_built_by(candidates, add) }
  claim if succeeds
      and has_sound_ranks<Gain>()
      and is_threshold(cutoff)
      and result.plain().gains_never_rose_from(required.size, candidates, gain) {
    any costs: List<Cost> {
      are_costs(costs, candidates, cost)
        and (result.is_greedy_from(
          required.size,
          rank_by_value<Gain>,
          candidates,
          costs,
          budget,
          gain,
          cutoff,
        )
          or result.is_greedy_from(
            required.size,
            rank_by_gain<Gain>,
            candidates,
            costs,
            budget,
            gain,
            cutoff,
          ))
        and (is_enough(result.state) returns true
          or result.left_nothing_to_pick(candidates, costs, budget, gain, cutoff))
    }
  }

  claim if succeeds { is_priced(candidates, budget, cost) }
  claim if fails {
    not (is_priced(candidates, budget, cost)
      and can_be_required(required, candidates, budget, cost)
      and never_fail(candidates, gain, add, is_enough))
  }

  claim if fails NotANumber { index } { is_ever_nan(index, candidates, gain) }
  claim if fails BadRequirement(:no_such_candidate(index)) {
    required.has(index) and not (0 <= index < candidates.size)
  }

  if budget < 0 { fail NegativeBudget {} }
  costs = ask_costs(candidates, cost)
  is_required = mark_required(required, candidates.size)
  spent = charge_required(required, costs, budget)
  head = pick_required(candidates, required, spent, start, gain, add)
  if is_enough(head.state) { return head }

  openings = measure_affordable(
    candidates,
    costs,
    is_required,
    budget - spent,
    cutoff,
    item => gain(head.state, item),
  )
  by_value = run(
    candidates,
    costs,
    budget,
    head,
    openings,
    rank_by_value<Gain>,
    gain,
    add,
    is_enough,
    cutoff,
  )
  by_gain =
    run(candidates, costs, budget, head, openings, rank_by_gain<Gain>, gain, add, is_enough, cutoff)
  if is_better(by_gain, by_value, required.size) { by_gain.selection } else { by_value.selection }
}

type Cost = i128 where it >= 0

fn ask_costs<Item, E>(candidates: [Item], cost: fn(Item) -> i128 fails E) -> List<Cost>
    fails NegativeCost | E {
  claim if succeeds { are_costs(result, candidates, cost) }
  claim if fails { not is_priced(candidates, 0, cost) }

  var costs = List<Cost>()
  for index, item in candidates {
    asked = cost(item)
    if asked < 0 { fail NegativeCost { index } }
    costs.push(asked)
  }

  costs
}

type RateOf<Wide: Arithmetic> = Wide.Rate

fn rank_by_value<Gain: Amount>(gain: Gain, cost: Int) -> (Bool, RateOf<Gain.Wide>) {
  value_rank(gain.widened(), cost)
}

fn rank_by_gain<Gain: Amount>(gain: Gain, _cost: Int) -> Gain { gain }

data Run<State, Gain> { selection: BudgetSelection<State, Gain>, is_enough: Bool }

// Keeps taking the candidate of the highest rank, of those that fit in what's left of the budget.
// It goes on from the picks in `head`, whose state is known not to be enough.
fn run<Item, State: Owned + Copy, Gain: Amount, Rank: Ordered + Plain, E>(
  candidates: [Item],
  costs: [Cost],
  budget: Int,
  take head: BudgetSelection<State, Gain>,
  openings: [Pick<Gain>],
  rank: pure fn(Gain, Int) -> Rank uses nothing,
  gain: fn(State, Item) -> Gain fails E,
  add: fn(edit State, Item) fails E,
  is_enough: fn(State) -> Bool fails E,
  cutoff: pure fn(Gain) -> Bool uses nothing,
) -> Run<State, Gain> fails NotANumber | E {
  require 0 <= head.spent <= budget
  proved require head.has_full_history()

  spec start = old head
  spec first = start.picks.size

  // Each claim assumes just what it needs, so that those that don't call the user's functions hold
  // even if the functions have side effects.
  spec starts_short = verdict(is_enough, start.state) == false
  spec are_true = every opening in openings {
    opening.index < candidates.size
      and outcome(gain, start.state, candidates[opening.index]) == opening.gain
  }

  spec starts_true = are_true and start.plain().has_true_gains(candidates, gain)
  spec starts_distinct = are_distinct(openings)
    and start.plain().has_no_repeats()
    and every opening in openings { start.plain().is_left(opening.index, first) }

  spec starts_paid = start.spent == total_cost(start.picks, costs)
  spec is_regular = keeps_order(rank)
    and starts_paid
    and is_threshold(cutoff)
    and are_worthwhile(openings, cutoff)
    and are_true
    and every index, item in candidates {
      (any opening in openings { opening.index == index })
        or not start.plain().is_left(index, first)
        or is_out(index, item, budget - start.spent, start.state, costs, gain, cutoff)
    }

  claim if succeeds {
    result.selection.goes_on_from(start) and result.selection.has_full_history()
  }

  claim if succeeds { 0 <= result.selection.spent <= budget }
  claim if succeeds and starts_paid {
    result.selection.spent == total_cost(result.selection.picks, costs)
  }

  claim if succeeds and starts_distinct { result.selection.plain().has_no_repeats() }
  claim if succeeds and are_worthwhile(openings, cutoff) {
    result.selection.is_worthwhile_from(first, cutoff)
  }

  claim if succeeds and starts_true { result.selection.plain().has_true_gains(candidates, gain) }
  claim if succeeds and starts_short {
    result.selection.plain().picked_only_until_from(first, is_enough)
      and verdict(is_enough, result.selection.state) == result.is_enough
  }

  claim if succeeds and start.is_built_by(candidates, add) {
    result.selection.is_built_by(candidates, add)
  }

  claim if succeeds
      and is_regular
      and result.selection.plain().gains_never_rose_from(first, candidates, gain) {
    result.selection.is_greedy_from(first, rank, candidates, costs, budget, gain, cutoff)
      and (result.is_enough
        or result.selection.left_nothing_to_pick(candidates, costs, budget, gain, cutoff))
  }

  claim if fails { not never_fail(candidates, gain, add, is_enough) }
  claim if fails NotANumber { index } { is_ever_nan(index, candidates, gain) }

  var selection = head
  var offers = first_offers(openings, costs, rank)
  for round in 0..openings.size {
    invariant selection.picks.size == first + round
    invariant selection.goes_on_from(start) and selection.has_full_history()
    invariant 0 <= selection.spent <= budget
    invariant if starts_paid { selection.spent == total_cost(selection.picks, costs) }
    invariant if starts_short {
      selection.plain().picked_only_until_from(first, is_enough)
        and verdict(is_enough, selection.state) == false
    }

    invariant if starts_distinct {
      selection.plain().has_no_repeats() and every index: Size {
        offers_for(offers.items(), index) <= Int(selection.plain().is_left(index, first + round))
      }
    }

    invariant if are_worthwhile(openings, cutoff) {
      selection.is_worthwhile_from(first, cutoff) and are_worthwhile_offers(offers.items(), cutoff)
    }

    invariant every offer in offers.items() { offer.round == 0 or offer.round < round }
    invariant if starts_true { selection.plain().has_true_gains(candidates, gain) }
    invariant if are_true and round == 0 {
      every offer in offers.items() {
        offer.index < candidates.size
          and outcome(gain, selection.state, candidates[offer.index]) == offer.gain
      }
    }

    invariant if start.is_built_by(candidates, add) { selection.is_built_by(candidates, add) }
    invariant every offer in offers.items() {
      any opening in openings { opening.index == offer.index }
    }

    // With diminishing returns, the run is greedy so far, and the offers are still upper bounds.
    invariant offers.size <= openings.size - round
    invariant if is_regular {
      are_ranked(offers.items(), costs, rank) and is_heap(offers.items(), is_ahead)
    }

    invariant if is_regular and selection.plain().gains_never_rose_from(first, candidates, gain) {
      selection.is_greedy_from(first, rank, candidates, costs, budget, gain, cutoff)
        and selection.is_covered_by(offers.items(), none, candidates, costs, budget, gain, cutoff)
    }

    spec before = selection
    room = budget - selection.spent
    best = pop_best_offer(
      edit offers,
      round,
      room,
      rank,
      cutoff,
      candidates,
      costs,
      item => gain(selection.state, item),
    )
    prove if is_regular and before.plain().gains_never_rose_from(first, candidates, gain) {
      before.is_covered_by(offers.items(), best, candidates, costs, budget, gain, cutoff)
    }

    pick = best else break
    add(edit selection.state, candidates[pick.index])
    selection.picks.push(pick)
    cost = Int(costs[pick.index])
    prove 0 <= selection.spent + cost <= budget  // So the sum can't overflow.
    selection.spent += cost
    selection.history = proof_only(selection.history + [Snapshot { state: selection.state }])
    proof pick_keeps_the_run_greedy(
      before,
      selection,
      pick,
      offers.items(),
      rank,
      candidates,
      costs,
      budget,
      gain,
      cutoff,
      first,
    )
    if is_enough(selection.state) { return Run { selection, is_enough: true } }
  }

  Run { selection, is_enough: false }
}

// Only the picks from round `first` on are the runs' own. The gains before that are left out, since
// they may be negative, or be floats so large that the others would be rounded away.
fn is_better<State, Gain: Amount>(a: Run<State, Gain>, b: Run<State, Gain>, first: Size) -> Bool {
  if a.is_enough != b.is_enough { return a.is_enough }

  (a_spent, b_spent) = (a.selection.spent, b.selection.spent)
  a_total = total_of(a.selection.picks[first..].map(pick => pick.gain.widened()))
  b_total = total_of(b.selection.picks[first..].map(pick => pick.gain.widened()))
  if a_spent == b_spent { return a_total > b_total }
  if a.is_enough { return a_spent < b_spent }

  // The dearer run has to have gained something for the extra that it spent.
  if a_spent > b_spent {
    is_clearly_more<Gain.Wide>(a_total, b_total)
  } else {
    not is_clearly_more<Gain.Wide>(b_total, a_total)
  }
}
