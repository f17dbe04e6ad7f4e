// The terms that the claims in budget.stet use, besides those in rules.stet. None of this is built.

part of lazygreedy

// The terms are all about a Selection, as the code is until it returns. A BudgetSelection can't
// just hold one, since callers read its `picks` and `state` directly.
spec fn BudgetSelection.as_selection(self) -> Selection<State, Gain> {
  Selection { picks: @picks, state: @state, history: @history }
}

// The first picks are the required candidates, in order.
spec fn Selection.begins_with(self, required: [Int]) -> Bool {
  required.size <= @picks.size and every round, index in required { @picks[round].index == index }
}

spec fn are_candidates(required: [Int], count: Int) -> Bool {
  every index in required { 0 <= index < count }
}

spec fn are_unrepeated(required: [Int]) -> Bool {
  every later in 0..required.size {
    every earlier in 0..later { required[earlier] != required[later] }
  }
}

// The required indexes are those of distinct candidates, which fit in the budget together.
spec fn can_be_required<Item, E>(
  required: [Int],
  candidates: [Item],
  budget: Int,
  cost: fn(Item) -> i128 fails E,
) -> Bool {
  are_candidates(required, candidates.size)
    and are_unrepeated(required)
    and required.sum(index => asked_cost(candidates, cost, index)) <= budget
}

// The list has each candidate's cost.
spec fn are_costs<Item, E>(
  costs: [Cost],
  candidates: [Item],
  cost: fn(Item) -> i128 fails E,
) -> Bool {
  costs.size == candidates.size
    and every index, item in candidates { cost(item) returns asked and asked == costs[index] }
}

spec fn cost_at(costs: [Cost], index: Int) -> Int { costs.get(index) else 0 }

spec fn total_cost<Gain>(picks: [Pick<Gain>], costs: [Cost]) -> Int {
  picks.sum(pick => cost_at(costs, pick.index))
}

// The amount spent is the sum of what `cost` says of the picks.
spec fn BudgetSelection.spent_their_costs<State, Gain, Item, E>(
  self,
  candidates: [Item],
  cost: fn(Item) -> i128 fails E,
) -> Bool {
  @spent == @picks.sum(pick => asked_cost(candidates, cost, pick.index))
}

spec fn asked_cost<Item, E>(candidates: [Item], cost: fn(Item) -> i128 fails E, index: Int) -> Int {
  if 0 <= index < candidates.size and cost(candidates[index]) returns asked { asked } else { 0 }
}

// The gain is above zero, and the cutoff isn't true of it.
spec fn is_worthwhile<Gain: Amount>(gain: Gain, cutoff: fn(Gain) -> Bool) -> Bool {
  gain == gain and gain.widened().is_positive() and not is_cut_off(gain, cutoff)
}

spec fn are_worthwhile<Gain: Amount>(picks: [Pick<Gain>], cutoff: fn(Gain) -> Bool) -> Bool {
  every pick in picks { is_worthwhile(pick.gain, cutoff) }
}

spec fn Selection.is_worthwhile_from<State, Gain: Amount>(
  self,
  required_count: Size,
  cutoff: fn(Gain) -> Bool,
) -> Bool {
  every round in required_count..@picks.size { is_worthwhile(@picks[round].gain, cutoff) }
}

spec fn are_distinct<Gain>(picks: [Pick<Gain>]) -> Bool {
  every index: Size { picks.count(pick => pick.index == index) <= 1 }
}

// Every candidate has a cost, and neither that nor the budget is negative.
spec fn is_priced<Item, E>(
  candidates: [Item],
  budget: Int,
  cost: fn(Item) -> i128 fails E,
) -> Bool {
  budget >= 0 and every item in candidates { cost(item) returns asked and asked >= 0 }
}

// Any gain above one that's worthwhile is worthwhile too.
spec fn is_threshold<Gain: Amount>(cutoff: fn(Gain) -> Bool) -> Bool {
  every low: Gain {
    every high: Gain {
      if low <= high and is_worthwhile(low, cutoff) { is_worthwhile(high, cutoff) }
    }
  }
}

// Claims ask for a rank through this, as they ask the cutoff through `is_cut_off`.
fn rank_of<Gain, Rank>(gain: Gain, cost: Int, rank: fn(Gain, Int) -> Rank) -> Rank {
  rank(gain, cost)
}

// Only a candidate that fits is ranked, so its cost is an Int.
spec fn rank_at<Gain, Rank>(
  index: Int,
  gain: Gain,
  costs: [Cost],
  rank: fn(Gain, Int) -> Rank,
) -> Rank {
  rank_of(gain, Int.of(costs.get(index) else 0) else 0, rank)
}

// At any one cost, a higher gain never has a lower rank.
spec fn keeps_order<Gain: Amount, Rank: Ordered + Plain>(rank: fn(Gain, Int) -> Rank) -> Bool {
  every cost: Int {
    every low: Gain {
      every high: Gain {
        if low <= high and low.widened().is_positive() {
          rank_of(low, cost, rank) <= rank_of(high, cost, rank)
        }
      }
    }
  }
}

// proofs/ranks.stet proves this of Int and F64.
spec fn has_sound_ranks<Gain: Amount>() -> Bool {
  keeps_order(rank_by_value<Gain>) and keeps_order(rank_by_gain<Gain>)
}

// The pick ranks above the candidate at `index`, or as high and doesn't come after it.
spec fn ranks_first<Gain: Amount, Rank: Ordered + Plain>(
  pick: Pick<Gain>,
  index: Int,
  gain: Gain,
  costs: [Cost],
  rank: fn(Gain, Int) -> Rank,
) -> Bool {
  own = rank_at(pick.index, pick.gain, costs, rank)
  other = rank_at(index, gain, costs, rank)
  if pick.index <= index { own >= other } else { own > other }
}

// After the required picks, each pick ranks first, of all the worthwhile candidates that were left
// and fitted at the time.
spec fn Selection.is_greedy_by<State, Gain: Amount, Rank: Ordered + Plain, Item, E>(
  self,
  rank: fn(Gain, Int) -> Rank,
  problem: Problem<Item>,
  gain: fn(State, Item) -> Gain fails E,
  cutoff: fn(Gain) -> Bool,
) -> Bool {
  costs = problem.costs
  @picks.size < @history.size and every round, pick in @picks {
    every index, item in problem.candidates {
      if round >= problem.required_count
          and @is_left(index, round + 1)
          and total_cost(@picks[..round], costs) + cost_at(costs, index) <= problem.budget
          and outcome(gain, @history[round].state, item) is some(rival)
          and is_worthwhile(rival, cutoff) {
        ranks_first(pick, index, rival, costs, rank)
      }
    }
  }
}

// No candidate that's left both fits and is worthwhile.
spec fn Selection.left_nothing_to_pick<State, Gain: Amount, Item, E>(
  self,
  problem: Problem<Item>,
  gain: fn(State, Item) -> Gain fails E,
  cutoff: fn(Gain) -> Bool,
) -> Bool {
  room = problem.budget - total_cost(@picks, problem.costs)
  every index, item in problem.candidates {
    if @is_left(index, @picks.size) {
      is_out(index, item, room, @state, problem.costs, gain, cutoff)
    }
  }
}

// The picks after the required ones are those of one of the two runs, had it measured everything
// for each pick. It only stopped once its state was enough, or there was nothing left to pick.
spec fn Selection.is_a_greedy_run<State, Gain: Amount, Item, E>(
  self,
  candidates: [Item],
  budget: Int,
  cost: fn(Item) -> i128 fails E,
  gain: fn(State, Item) -> Gain fails E,
  is_enough: fn(State) -> Bool fails E,
  cutoff: fn(Gain) -> Bool,
  required_count: Size,
) -> Bool {
  any costs: List<Cost> {
    problem = Problem { candidates, costs, budget, required_count }
    are_costs(costs, candidates, cost)
      and (@is_greedy_by(rank_by_value<Gain>, problem, gain, cutoff)
        or @is_greedy_by(rank_by_gain<Gain>, problem, gain, cutoff))
      and (is_enough(@state) returns true or @left_nothing_to_pick(problem, gain, cutoff))
  }
}

// The candidate doesn't fit in `room`, or isn't worthwhile in this state.
spec fn is_out<State, Gain: Amount, Item, E>(
  index: Int,
  item: Item,
  room: Int,
  state: State,
  costs: [Cost],
  gain: fn(State, Item) -> Gain fails E,
  cutoff: fn(Gain) -> Bool,
) -> Bool {
  cost_at(costs, index) > room
    or if outcome(gain, state, item) is some(now) { not is_worthwhile(now, cutoff) }
}
