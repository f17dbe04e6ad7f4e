// This file is only here for its proofs, and the package's users can't import it.
import ./lazygreedy {
  Amount, BadRequirement, BudgetSelection, NegativeBudget, NegativeCost, NegativeLimit, NotANumber,
  Selection, select, select_until, select_within_until,
}

part proofs/limits

// These claims can't go on `select` itself. A user's function may panic or never end, and to say
// what `add` made of a state, a claim has to copy it, which a user's type needn't allow.
pub fn proved_select<Gain: Ordered + Plain, E>(
  candidates: [Int],
  limit: Int,
  start: Int,
  gain: fn(Int, Int) -> Gain fails E,
  add: fn(edit Int, Int) fails E,
  cutoff: pure fn(Gain) -> Bool uses nothing,
) -> Selection<Int, Gain> fails NegativeLimit | NotANumber | E {
  claim terminates
  claim never panics
  claim if succeeds { is_built_by(result, start, candidates, add) }
  claim (fails NegativeLimit {}) == (limit < 0)
  claim if limit >= 0 and always_answer(candidates, gain, add) { succeeds }
  claim if fails NotANumber { index } { can_gain_nan(index, candidates, gain) }

  select(candidates, limit, start, gain, add, cutoff)
}

pub fn proved_select_until<Gain: Ordered + Plain, E>(
  candidates: [Int],
  limit: Int,
  start: Int,
  gain: fn(Int, Int) -> Gain fails E,
  add: fn(edit Int, Int) fails E,
  is_enough: fn(Int) -> Bool fails E,
  cutoff: pure fn(Gain) -> Bool uses nothing,
) -> Selection<Int, Gain> fails NegativeLimit | NotANumber | E {
  claim terminates
  claim never panics
  claim if succeeds { is_built_by(result, start, candidates, add) }
  claim (fails NegativeLimit {}) == (limit < 0)
  claim if limit >= 0
      and always_answer(candidates, gain, add)
      and every state: Int { is_enough(state) succeeds } {
    succeeds
  }

  claim if fails NotANumber { index } { can_gain_nan(index, candidates, gain) }

  select_until(candidates, limit, start, gain, add, is_enough, cutoff)
}

// The calls' own claims are about any test. These say what they come to for a plain threshold, and
// for a call that gives no cutoff.
pub fn select_above<Gain: Ordered + Plain, E>(
  candidates: [Int],
  limit: Int,
  start: Int,
  gain: fn(Int, Int) -> Gain fails E,
  add: fn(edit Int, Int) fails E,
  threshold: Gain?,
) -> Selection<Int, Gain> fails NegativeLimit | NotANumber | E {
  require threshold == threshold

  claim if succeeds { gains_more_than(result, threshold) }
  claim if succeeds and threshold is none { result.picks.size == min(limit, candidates.size) }
  claim if succeeds {
    result.picks.size == limit or left_only_too_little(result, threshold, candidates, gain)
  }

  too_little = threshold else return select(candidates, limit, start, gain, add)
  select(candidates, limit, start, gain, add, measured => measured <= too_little)
}

pub fn select_until_above<Gain: Ordered + Plain, E>(
  candidates: [Int],
  limit: Int,
  start: Int,
  gain: fn(Int, Int) -> Gain fails E,
  add: fn(edit Int, Int) fails E,
  is_enough: fn(Int) -> Bool fails E,
  threshold: Gain?,
) -> Selection<Int, Gain> fails NegativeLimit | NotANumber | E {
  require threshold == threshold

  claim if succeeds { gains_more_than(result, threshold) }
  claim if succeeds and threshold is none {
    result.picks.size == min(limit, candidates.size) or is_enough(result.state) returns true
  }

  claim if succeeds {
    result.picks.size == limit
      or is_enough(result.state) returns true
      or left_only_too_little(result, threshold, candidates, gain)
  }

  too_little = threshold else return select_until(candidates, limit, start, gain, add, is_enough)
  select_until(candidates, limit, start, gain, add, is_enough, measured => measured <= too_little)
}

// This holds for any score, with or without diminishing returns.
pub proof fn higher_limit_extends_the_list<Gain: Ordered + Plain, E>(
  candidates: [Int],
  limit: Int,
  higher: Int,
  start: Int,
  gain: fn(Int, Int) -> Gain fails E,
  add: fn(edit Int, Int) fails E,
  is_enough: fn(Int) -> Bool fails E,
  cutoff: pure fn(Gain) -> Bool uses nothing,
) {
  require limit <= higher

  claim if select_until(candidates, limit, start, gain, add, is_enough, cutoff) returns shorter
      and select_until(candidates, higher, start, gain, add, is_enough, cutoff) returns longer {
    shorter.picks.is_prefix_of(longer.picks)
  } by {
    rounds = select_until<Int, Int, Gain, E>.given(
      candidates, limit, start, gain, add, is_enough, cutoff,
    ).passes()
    rounds_ignore_the_limit(candidates, limit, higher, start, gain, add, is_enough, cutoff, rounds)
    picks_are_kept(candidates, higher, start, gain, add, is_enough, cutoff, rounds)
  }
}

// Adding the picks in order leads from `start`, through the history, to the selection's state.
spec fn is_built_by<Gain, E>(
  selection: Selection<Int, Gain>,
  start: Int,
  candidates: [Int],
  add: fn(edit Int, Int) fails E,
) -> Bool {
  history = selection.history
  history.size == selection.picks.size + 1
    and history[0].state == start
    and history[selection.picks.size].state == selection.state
    and every round, pick in selection.picks {
      pick.index < candidates.size
        and after_adding(add, history[round].state, candidates[pick.index]) returns next
        and next == history[round + 1].state
    }
}

spec fn gains_more_than<Gain: Ordered + Plain>(
  selection: Selection<Int, Gain>,
  threshold: Gain?,
) -> Bool {
  every pick in selection.picks {
    if threshold is some(too_little) { pick.gain > too_little }
  }
}

// Each candidate that's left has gained no more than the threshold at some point. If no gain rose,
// that's true of it in the final state.
spec fn left_only_too_little<Gain: Ordered + Plain, E>(
  selection: Selection<Int, Gain>,
  threshold: Gain?,
  candidates: [Int],
  gain: fn(Int, Int) -> Gain fails E,
) -> Bool {
  every index, item in candidates {
    if selection.is_left(index, selection.picks.size) {
      threshold is some(too_little)
        and (any round in 0..selection.history.size {
          gain(selection.history[round].state, item) returns measured and measured <= too_little
        })
        and if selection.gains_never_rose(candidates, gain)
            and gain(selection.state, item) returns now {
              now <= too_little
            }
    }
  }
}

// Neither function ever fails on a candidate, and no gain is NaN.
spec fn always_answer<Gain: Ordered + Plain, E>(
  candidates: [Int],
  gain: fn(Int, Int) -> Gain fails E,
  add: fn(edit Int, Int) fails E,
) -> Bool {
  every state: Int {
    every item in candidates {
      gain(state, item) returns measured
        and measured == measured
        and after_adding(add, state, item) succeeds
    }
  }
}

spec fn can_gain_nan<Gain: Ordered + Plain, E>(
  index: Size,
  candidates: [Int],
  gain: fn(Int, Int) -> Gain fails E,
) -> Bool {
  index < candidates.size and any state: Int {
    gain(state, candidates[index]) returns measured and measured != measured
  }
}

// A claim can't call `add` itself, since that edits its argument.
fn after_adding<E>(add: fn(edit Int, Int) fails E, state: Int, item: Int) -> Int fails E {
  var next = state
  add(edit next, item)
  next
}

// A generic function is proved for Int, and for the types that it's called with. These calls have
// the claims proved for float gains too, whatever functions are passed.
pub fn select_by_floats<E>(
  candidates: [Int],
  limit: Int,
  start: Int,
  gain: fn(Int, Int) -> F64 fails E,
  add: fn(edit Int, Int) fails E,
  is_enough: fn(Int) -> Bool fails E,
  cutoff: pure fn(F64) -> Bool uses nothing,
  threshold: F64?,
) fails NegativeLimit | NotANumber | E {
  _ = proved_select(candidates, limit, start, gain, add, cutoff)
  _ = proved_select_until(candidates, limit, start, gain, add, is_enough, cutoff)
  _ = select_above(candidates, limit, start, gain, add, threshold)
  _ = select_until_above(candidates, limit, start, gain, add, is_enough, threshold)
}

// A call in `select_by_floats` wouldn't have the lemma proved for floats, so they get a claim.
pub proof fn higher_limit_extends_the_list_by_floats<E>(
  candidates: [Int],
  limit: Int,
  higher: Int,
  start: Int,
  gain: fn(Int, Int) -> F64 fails E,
  add: fn(edit Int, Int) fails E,
  is_enough: fn(Int) -> Bool fails E,
  cutoff: pure fn(F64) -> Bool uses nothing,
) {
  require limit <= higher

  claim if select_until(candidates, limit, start, gain, add, is_enough, cutoff) returns shorter
      and select_until(candidates, higher, start, gain, add, is_enough, cutoff) returns longer {
    shorter.picks.is_prefix_of(longer.picks)
  }

  higher_limit_extends_the_list(candidates, limit, higher, start, gain, add, is_enough, cutoff)
}

// The same goes for a budget. `select_within` only calls this, with an `is_enough` that's never
// true.
pub fn proved_select_within_until<Gain: Amount, E>(
  candidates: [Int],
  budget: Int,
  cost: fn(Int) -> i128 fails E,
  start: Int,
  gain: fn(Int, Int) -> Gain fails E,
  add: fn(edit Int, Int) fails E,
  is_enough: fn(Int) -> Bool fails E,
  cutoff: pure fn(Gain) -> Bool uses nothing,
  required: [Int],
) -> BudgetSelection<Int, Gain>
    fails NegativeBudget | NegativeCost | BadRequirement | NotANumber | E {
  claim terminates
  claim never panics

  select_within_until(candidates, budget, cost, start, gain, add, is_enough, cutoff, required)
}

pub fn select_within_by_floats<E>(
  candidates: [Int],
  budget: Int,
  cost: fn(Int) -> i128 fails E,
  start: Int,
  gain: fn(Int, Int) -> F64 fails E,
  add: fn(edit Int, Int) fails E,
  is_enough: fn(Int) -> Bool fails E,
  cutoff: pure fn(F64) -> Bool uses nothing,
  required: [Int],
) fails NegativeBudget | NegativeCost | BadRequirement | NotANumber | E {
  _ = proved_select_within_until(
    candidates, budget, cost, start, gain, add, is_enough, cutoff, required,
  )
}
