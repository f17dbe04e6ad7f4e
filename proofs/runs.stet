// Why each round of a run within a budget keeps it greedy.

part of lazygreedy

// Apart from `taken`, each candidate that could be picked now has an offer of at least its gain.
spec fn Selection.is_covered_by<State, Gain: Amount, Rank: Ordered + Plain, Item, E>(
  self,
  offers: [Offer<Gain, Rank>],
  taken: Pick<Gain>?,
  problem: Problem<Item>,
  gain: fn(State, Item) -> Gain fails E,
  cutoff: fn(Gain) -> Bool,
) -> Bool {
  every index, item in problem.candidates {
    if @is_left(index, @picks.size)
        and taken?.index != index
        and total_cost(@picks, problem.costs) + cost_at(problem.costs, index) <= problem.budget
        and outcome(gain, @state, item) is some(now)
        and is_worthwhile(now, cutoff) {
      any offer in offers { offer.index == index and now <= offer.gain }
    }
  }
}

// Adding a pick that outranks every offer keeps the run greedy, and keeps the offers sound.
proof fn pick_keeps_the_run_greedy<State, Gain: Amount, Rank: Ordered + Plain, Item, E>(
  before: Selection<State, Gain>,
  after: Selection<State, Gain>,
  pick: Pick<Gain>,
  offers: [Offer<Gain, Rank>],
  rank: fn(Gain, Int) -> Rank,
  problem: Problem<Item>,
  gain: fn(State, Item) -> Gain fails E,
  cutoff: fn(Gain) -> Bool,
) {
  spec round = before.picks.size

  require problem.required_count <= round
  require before.history.size == round + 1, identical(before.history[round].state, before.state)
  require identical(after.picks, before.picks + [pick])
  require identical(after.history, before.history + [Snapshot { state: after.state }])

  claim if after.gains_never_rose_from(problem.required_count, problem.candidates, gain) {
    before.gains_never_rose_from(problem.required_count, problem.candidates, gain)
  }

  claim if keeps_order(rank)
      and (every offer in offers {
        ranks_first(pick, offer.index, offer.gain, problem.costs, rank)
      })
      and before.is_covered_by(offers, pick, problem, gain, cutoff)
      and before.is_greedy_by(rank, problem, gain, cutoff) {
    after.is_greedy_by(rank, problem, gain, cutoff)
  }

  claim if is_threshold(cutoff)
      and after.gains_never_rose_from(problem.required_count, problem.candidates, gain)
      and before.is_covered_by(offers, pick, problem, gain, cutoff) {
    after.is_covered_by(offers, none, problem, gain, cutoff)
  }

  prove every index in 0..problem.candidates.size {
    after.is_left(index, round + 1) == (before.is_left(index, round) and index != pick.index)
  }

  prove every earlier in 0..=round { identical(after.picks[..earlier], before.picks[..earlier]) }
}
