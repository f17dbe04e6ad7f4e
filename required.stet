// The candidates that a selection within a budget has to begin with.

part of lazygreedy

// Why the required candidates can't be picked as they're listed. Each case has the index at fault.
pub type BadRequirement = no_such_candidate(Int) | repeated(Size) | over_budget(Size)

BadRequirement is Shown {
  fn text(self) -> Text {
    match self {
      :no_such_candidate(index) => "candidate {index} is required, but there's no such candidate"
      :repeated(index) => "candidate {index} is required twice"
      :over_budget(index) => "candidate {index} is required, but doesn't fit in the budget"
    }
  }
}

// Says of each of `count` candidates whether it's required.
fn mark_required(required: [Int], count: Size) -> List<Bool> fails BadRequirement {
  claim succeeds == (are_candidates(required, count) and are_unrepeated(required))
  claim if succeeds {
    result.size == count and every index in 0..count { result[index] == required.has(index) }
  }

  claim if fails BadRequirement(:no_such_candidate(index)) {
    required.has(index) and not (0 <= index < count)
  }

  for index in required {
    if index < 0 or index >= count { fail :no_such_candidate(index) }
  }

  var is_required = List.filled(count, false)
  for index in required {
    if is_required[index] { fail :repeated(index) }
    is_required[index] = true
  }

  is_required
}

// Adds up the required candidates' costs.
fn charge_required(required: [Int], costs: [Cost], budget: Int) -> Int fails BadRequirement {
  require budget >= 0

  spec total = required.sum(index => cost_at(costs, index))

  claim if succeeds { result == total and 0 <= result <= budget }
  claim if fails { total > budget }
  claim if fails BadRequirement(problem) { problem is :over_budget(_) }

  var spent = 0
  for index in required {
    if costs[index] > budget - spent { fail :over_budget(index) }
    spent += Int(costs[index])
  }

  spent
}

// Picks the required candidates in order, whatever they gain.
fn pick_required<Item, State: Owned + Copy, Gain: Amount, E>(
  candidates: [Item],
  required: [Int],
  take start: State,
  gain: fn(State, Item) -> Gain fails E,
  add: fn(edit State, Item) fails E,
) -> Selection<State, Gain> fails NotANumber | E {
  claim if succeeds {
    result.picks.size == required.size and result.begins_with(required)
  }

  claim if succeeds { result.runs_from(old start) }
  claim if succeeds { result.has_true_gains(candidates, gain) }
  claim if succeeds { result.is_built_by(candidates, add) }
  claim if fails { not never_fail(candidates, gain, add, _ => false) }
  claim if fails NotANumber { index } { is_ever_nan(index, candidates, gain) }

  var selection = empty_selection<State, Gain>(start)
  for round, index in required {
    invariant selection.picks.size == round and selection.begins_with(required[..round])
    invariant selection.runs_from(old start)
    invariant selection.has_true_gains(candidates, gain)
    invariant selection.is_built_by(candidates, add)

    measured = measure_or_refuse(index, candidates, item => gain(selection.state, item))
    selection.add_pick(Pick { index, gain: measured }, candidates, add)
  }

  selection
}
