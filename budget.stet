// The public calls that pick within a budget, by making two greedy runs and keeping the better.

part of lazygreedy

// The picks in the order that they were made, the state with all of them added, and their cost.
pub data BudgetSelection<State, Gain> {
  picks: List<Pick<Gain>>,
  state: State,
  spent: Int,
  // The state before each pick, and then the final one. It's only for claims, and isn't stored.
  history: ProofOnly<List<Snapshot<State>>>,
}

pub data NegativeBudget {}
pub data NegativeCost { index: Size }

NegativeBudget is Shown {
  fn text(self) -> Text { "the budget is negative" }
}

NegativeCost is Shown {
  fn text(self) -> Text { "the cost of candidate {@index} is negative" }
}

// Picks candidates whose costs add up to no more than `budget`. It makes one run that takes the
// most gain per unit of cost, and one that takes the highest gain. It returns the one that gained
// more, then the one that spent less, and then the first. With float gains, the one that spent more
// is only returned if it gained over a billionth more.
//
// `cost` is asked once of each candidate, and may return any type of integer. `gain` and `add` are
// as for `select`. A candidate is dropped from a run once it's measured at zero or less, or at a
// gain that `cutoff` is true of, and picking goes on with the others.
//
// Everything that `add` changes and a gain depends on has to be in the state. Only that is copied
// for each run, so a score that's kept elsewhere gets both runs' picks, and may give a worse
// answer.
//
// The candidates whose indexes are in `required` are picked first, in that order, whatever they
// gain. Both runs go on from there, and are compared by their own picks. Before anything is
// measured, it fails if an index is no candidate's or is repeated, or if they don't all fit.
pub fn select_within<Item, State: Owned + Copy, Gain: Amount, E>(
  candidates: [Item],
  budget: Int,
  cost: fn(Item) -> i128 fails E,
  take start: State,
  gain: fn(State, Item) -> Gain fails E,
  add: fn(edit State, Item) fails E,
  cutoff: pure fn(Gain) -> Bool uses nothing = no_cutoff,
  required: [Int] = [],
) -> BudgetSelection<State, Gain>
    fails NegativeBudget | NegativeCost | BadRequirement | NotANumber | E {
  spec selection = result.as_selection()

  claim if succeeds { selection.begins_with(required) }
  claim if succeeds {
    0 <= result.spent <= budget and result.spent_their_costs(candidates, cost)
  }

  claim if succeeds {
    selection.runs_from(old start) and selection.has_true_gains(candidates, gain)
  }

  claim if succeeds {
    selection.has_no_repeats() and selection.is_worthwhile_from(required.size, cutoff)
  }

  claim if succeeds { selection.is_built_by(candidates, add) }
  claim if succeeds
      and has_sound_ranks<Gain>()
      and is_threshold(cutoff)
      and selection.gains_never_rose_from(required.size, candidates, gain) {
    selection.is_a_greedy_run(candidates, budget, cost, gain, _ => false, cutoff, required.size)
  }

  claim if succeeds { is_priced(candidates, budget, cost) }
  claim if fails {
    not (is_priced(candidates, budget, cost)
      and can_be_required(required, candidates, budget, cost)
      and never_fail(candidates, gain, add, _ => false))
  }

  claim if fails NotANumber { index } { is_ever_nan(index, candidates, gain) }
  claim if fails BadRequirement(:no_such_candidate(index)) {
    required.has(index) and not (0 <= index < candidates.size)
  }

  select_within_until(candidates, budget, cost, start, gain, add, _ => false, cutoff, required)
}

// Works like `select_within`, but each run also stops once its state is good enough. A run that
// gets there beats one that doesn't. If both do, it returns the one that spent less, then the one
// that gained more, and then the first. The required candidates are picked even if the state is
// already enough, and if it's enough after them, nothing else is measured.
//
// It may reach a target at more than the least cost, or miss one that the budget could reach. It
// helps if `gain` only counts what's still needed.
pub fn select_within_until<Item, State: Owned + Copy, Gain: Amount, E>(
  candidates: [Item],
  budget: Int,
  cost: fn(Item) -> i128 fails E,
  take start: State,
  gain: fn(State, Item) -> Gain fails E,
  add: fn(edit State, Item) fails E,
  is_enough: fn(State) -> Bool fails E,
  cutoff: pure fn(Gain) -> Bool uses nothing = no_cutoff,
  required: [Int] = [],
) -> BudgetSelection<State, Gain>
    fails NegativeBudget | NegativeCost | BadRequirement | NotANumber | E {
  spec selection = result.as_selection()

  claim if succeeds { selection.begins_with(required) }
  claim if succeeds {
    0 <= result.spent <= budget and result.spent_their_costs(candidates, cost)
  }

  claim if succeeds {
    selection.runs_from(old start) and selection.has_true_gains(candidates, gain)
  }

  claim if succeeds {
    selection.has_no_repeats() and selection.is_worthwhile_from(required.size, cutoff)
  }

  claim if succeeds { selection.picked_only_until_from(required.size, is_enough) }
  claim if succeeds { selection.is_built_by(candidates, add) }
  claim if succeeds
      and has_sound_ranks<Gain>()
      and is_threshold(cutoff)
      and selection.gains_never_rose_from(required.size, candidates, gain) {
    selection.is_a_greedy_run(candidates, budget, cost, gain, is_enough, cutoff, required.size)
  }

  claim if succeeds { is_priced(candidates, budget, cost) }
  claim if fails {
    not (is_priced(candidates, budget, cost)
      and can_be_required(required, candidates, budget, cost)
      and never_fail(candidates, gain, add, is_enough))
  }

  claim if fails NotANumber { index } { is_ever_nan(index, candidates, gain) }
  claim if fails BadRequirement(:no_such_candidate(index)) {
    required.has(index) and not (0 <= index < candidates.size)
  }

  if budget < 0 { fail NegativeBudget {} }
  costs = ask_costs(candidates, cost)
  is_required = mark_required(required, candidates.size)
  spent = charge_required(required, costs, budget)
  var after_required = Run {
    selection: pick_required(candidates, required, start, gain, add),
    spent,
  }

  after_required.is_enough = is_enough(after_required.selection.state)
  if after_required.is_enough { return after_required.into_result() }

  problem = Problem { candidates, costs, budget, required_count: required.size }
  state = after_required.selection.state
  openings =
    measure_affordable(problem, is_required, budget - spent, cutoff, item => gain(state, item))
  prove after_required.is_valid_with(openings, problem, cutoff)

  by_value =
    run(problem, after_required, openings, rank_by_value<Gain>, gain, add, is_enough, cutoff)
  by_gain = run(problem, after_required, openings, rank_by_gain<Gain>, gain, add, is_enough, cutoff)
  better = better_run(by_value, by_gain, required.size)
  prove better.is_valid(problem, cutoff)
  proof total_cost_is_as_asked(better.selection.picks, costs, candidates, cost)
  better.into_result()
}

fn Run.into_result(take self) -> BudgetSelection<State, Gain> {
  Selection { picks, state, history } = take @selection
  BudgetSelection { picks, state, spent: @spent, history }
}
