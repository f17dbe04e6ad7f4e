// This file is only here for its proofs, and the package's users can't import it.
import ./lazygreedy {
  Amount, BadRequirement, BudgetSelection, NegativeBudget, NegativeCost, NegativeLimit, NotANumber,
  Selection, is_ever_nan, never_fail, select, select_until, select_within_until,
}

part proofs/limits

// The claims of the three `proved_` functions can't go on the calls themselves. A user's function
// may panic or never end. And to say what `add` made of a state, a claim has to copy it, which with
// a limit, a user's type needn't allow.
pub fn proved_select<Gain: Ordered + Plain, E>(
  candidates: [Int],
  limit: Int,
  start: Int,
  gain: fn(Int, Int) -> Gain fails E,
  add: fn(edit Int, Int) fails E,
  cutoff: pure fn(Gain) -> Bool uses nothing,
) -> Selection<Int, Gain> fails NegativeLimit | NotANumber | E {
  claim terminates
  claim never panics
  claim if succeeds {
    result.runs_from(start) and result.is_built_by(candidates, add)
  }

  claim (fails NegativeLimit {}) == (limit < 0)
  claim if limit >= 0 and never_fail(candidates, gain, add, _ => false) { succeeds }
  claim if fails NotANumber { index } { is_ever_nan(index, candidates, gain) }

  select(candidates, limit, start, gain, add, cutoff)
}

pub fn proved_select_until<Gain: Ordered + Plain, E>(
  candidates: [Int],
  limit: Int,
  start: Int,
  gain: fn(Int, Int) -> Gain fails E,
  add: fn(edit Int, Int) fails E,
  is_enough: fn(Int) -> Bool fails E,
  cutoff: pure fn(Gain) -> Bool uses nothing,
) -> Selection<Int, Gain> fails NegativeLimit | NotANumber | E {
  claim terminates
  claim never panics
  claim if succeeds {
    result.runs_from(start) and result.is_built_by(candidates, add)
  }

  claim (fails NegativeLimit {}) == (limit < 0)
  claim if limit >= 0 and never_fail(candidates, gain, add, is_enough) { succeeds }
  claim if fails NotANumber { index } { is_ever_nan(index, candidates, gain) }

  select_until(candidates, limit, start, gain, add, is_enough, cutoff)
}

// `select_within` only calls `select_within_until`, with an `is_enough` that's never true.
pub fn proved_select_within_until<Gain: Amount, E>(
  candidates: [Int],
  budget: Int,
  cost: fn(Int) -> i128 fails E,
  start: Int,
  gain: fn(Int, Int) -> Gain fails E,
  add: fn(edit Int, Int) fails E,
  is_enough: fn(Int) -> Bool fails E,
  cutoff: pure fn(Gain) -> Bool uses nothing,
  required: [Int],
) -> BudgetSelection<Int, Gain>
    fails NegativeBudget | NegativeCost | BadRequirement | NotANumber | E {
  claim terminates
  claim never panics

  select_within_until(candidates, budget, cost, start, gain, add, is_enough, cutoff, required)
}

// The calls' own claims are about any test. These say what they come to for a plain threshold, and
// for a call that gives no cutoff.
pub fn select_above<Gain: Ordered + Plain, E>(
  candidates: [Int],
  limit: Int,
  start: Int,
  gain: fn(Int, Int) -> Gain fails E,
  add: fn(edit Int, Int) fails E,
  threshold: Gain?,
) -> Selection<Int, Gain> fails NegativeLimit | NotANumber | E {
  require threshold == threshold

  claim if succeeds { gains_more_than(result, threshold) }
  claim if succeeds and threshold is none { result.picks.size == min(limit, candidates.size) }
  claim if succeeds {
    result.picks.size == limit or left_only_too_little(result, threshold, candidates, gain)
  }

  too_little = threshold else return select(candidates, limit, start, gain, add)
  select(candidates, limit, start, gain, add, measured => measured <= too_little)
}

pub fn select_until_above<Gain: Ordered + Plain, E>(
  candidates: [Int],
  limit: Int,
  start: Int,
  gain: fn(Int, Int) -> Gain fails E,
  add: fn(edit Int, Int) fails E,
  is_enough: fn(Int) -> Bool fails E,
  threshold: Gain?,
) -> Selection<Int, Gain> fails NegativeLimit | NotANumber | E {
  require threshold == threshold

  claim if succeeds { gains_more_than(result, threshold) }
  claim if succeeds and threshold is none {
    result.picks.size == min(limit, candidates.size) or is_enough(result.state) returns true
  }

  claim if succeeds {
    result.picks.size == limit
      or is_enough(result.state) returns true
      or left_only_too_little(result, threshold, candidates, gain)
  }

  too_little = threshold else return select_until(candidates, limit, start, gain, add, is_enough)
  select_until(candidates, limit, start, gain, add, is_enough, measured => measured <= too_little)
}

// This holds for any score, with or without diminishing returns.
pub proof fn higher_limit_extends_the_list<Gain: Ordered + Plain, E>(
  candidates: [Int],
  limit: Int,
  higher: Int,
  start: Int,
  gain: fn(Int, Int) -> Gain fails E,
  add: fn(edit Int, Int) fails E,
  is_enough: fn(Int) -> Bool fails E,
  cutoff: pure fn(Gain) -> Bool uses nothing,
) {
  require limit <= higher

  claim if select_until(candidates, limit, start, gain, add, is_enough, cutoff) returns shorter
      and select_until(candidates, higher, start, gain, add, is_enough, cutoff) returns longer {
    shorter.picks.is_prefix_of(longer.picks)
  } by {
    rounds = select_until<Int, Int, Gain, E>.given(
      candidates, limit, start, gain, add, is_enough, cutoff,
    ).passes()
    rounds_ignore_the_limit(candidates, limit, higher, start, gain, add, is_enough, cutoff, rounds)
    picks_are_kept(candidates, higher, start, gain, add, is_enough, cutoff, rounds)
  }
}

spec fn gains_more_than<Gain: Ordered + Plain>(
  selection: Selection<Int, Gain>,
  threshold: Gain?,
) -> Bool {
  every pick in selection.picks {
    if threshold is some(too_little) { pick.gain > too_little }
  }
}

// Each candidate that's left has gained no more than the threshold at some point. If no gain rose,
// that's true of it in the final state.
spec fn left_only_too_little<Gain: Ordered + Plain, E>(
  selection: Selection<Int, Gain>,
  threshold: Gain?,
  candidates: [Int],
  gain: fn(Int, Int) -> Gain fails E,
) -> Bool {
  every index, item in candidates {
    if selection.is_left(index, selection.picks.size) {
      threshold is some(too_little)
        and (any round in 0..selection.history.size {
          gain(selection.history[round].state, item) returns measured and measured <= too_little
        })
        and if selection.gains_never_rose(candidates, gain)
            and gain(selection.state, item) returns now {
              now <= too_little
            }
    }
  }
}

// A generic function is proved for Int, and for the types that it's called with. These calls have
// the claims proved for float gains too, whatever functions are passed.
pub fn select_by_floats<E>(
  candidates: [Int],
  limit: Int,
  start: Int,
  gain: fn(Int, Int) -> F64 fails E,
  add: fn(edit Int, Int) fails E,
  is_enough: fn(Int) -> Bool fails E,
  cutoff: pure fn(F64) -> Bool uses nothing,
  threshold: F64?,
) fails NegativeLimit | NotANumber | E {
  _ = proved_select(candidates, limit, start, gain, add, cutoff)
  _ = proved_select_until(candidates, limit, start, gain, add, is_enough, cutoff)
  _ = select_above(candidates, limit, start, gain, add, threshold)
  _ = select_until_above(candidates, limit, start, gain, add, is_enough, threshold)
}

pub fn select_within_by_floats<E>(
  candidates: [Int],
  budget: Int,
  cost: fn(Int) -> i128 fails E,
  start: Int,
  gain: fn(Int, Int) -> F64 fails E,
  add: fn(edit Int, Int) fails E,
  is_enough: fn(Int) -> Bool fails E,
  cutoff: pure fn(F64) -> Bool uses nothing,
  required: [Int],
) fails NegativeBudget | NegativeCost | BadRequirement | NotANumber | E {
  _ = proved_select_within_until(
    candidates, budget, cost, start, gain, add, is_enough, cutoff, required,
  )
}

// A call in `select_by_floats` wouldn't have the lemma proved for floats, so they get a claim.
pub proof fn higher_limit_extends_the_list_by_floats<E>(
  candidates: [Int],
  limit: Int,
  higher: Int,
  start: Int,
  gain: fn(Int, Int) -> F64 fails E,
  add: fn(edit Int, Int) fails E,
  is_enough: fn(Int) -> Bool fails E,
  cutoff: pure fn(F64) -> Bool uses nothing,
) {
  require limit <= higher

  claim if select_until(candidates, limit, start, gain, add, is_enough, cutoff) returns shorter
      and select_until(candidates, higher, start, gain, add, is_enough, cutoff) returns longer {
    shorter.picks.is_prefix_of(longer.picks)
  }

  higher_limit_extends_the_list(candidates, limit, higher, start, gain, add, is_enough, cutoff)
}
