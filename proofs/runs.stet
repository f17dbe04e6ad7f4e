// Why each round of a run within a budget keeps it greedy.

part of lazygreedy

// Apart from `taken`, each candidate that could be picked now has an offer of at least its gain.
spec fn Selection.is_covered_by<State, Gain: Amount, Rank: Ordered + Plain, Item, E>(
  self,
  offers: [Offer<Gain, Rank>],
  taken: Pick<Gain>?,
  candidates: [Item],
  costs: [Cost],
  budget: Int,
  gain: fn(State, Item) -> Gain fails E,
  cutoff: fn(Gain) -> Bool,
) -> Bool {
  every index, item in candidates {
    if @is_left(index, @picks.size)
        and taken?.index != index
        and total_cost(@picks, costs) + cost_at(costs, index) <= budget
        and outcome(gain, @state, item) is some(now)
        and is_worthwhile(now, cutoff) {
      any offer in offers { offer.index == index and now <= offer.gain }
    }
  }
}

// Adding a pick that outranks every offer keeps the run greedy, and keeps the offers sound.
proof fn pick_keeps_the_run_greedy<State, Gain: Amount, Rank: Ordered + Plain, Item, E>(
  before: Selection<State, Gain>,
  after: Selection<State, Gain>,
  pick: Pick<Gain>,
  offers: [Offer<Gain, Rank>],
  rank: fn(Gain, Int) -> Rank,
  candidates: [Item],
  costs: [Cost],
  budget: Int,
  gain: fn(State, Item) -> Gain fails E,
  cutoff: fn(Gain) -> Bool,
  first: Size,
) {
  spec round = before.picks.size

  require first <= round
  require before.history.size == round + 1, identical(before.history[round].state, before.state)
  require identical(after.picks, before.picks + [pick])
  require identical(after.history, before.history + [Snapshot { state: after.state }])

  claim if after.gains_never_rose_from(first, candidates, gain) {
    before.gains_never_rose_from(first, candidates, gain)
  }

  claim if keeps_order(rank)
      and (every offer in offers { ranks_first(pick, offer.index, offer.gain, costs, rank) })
      and before.is_covered_by(offers, pick, candidates, costs, budget, gain, cutoff)
      and before.is_greedy_from(first, rank, candidates, costs, budget, gain, cutoff) {
    after.is_greedy_from(first, rank, candidates, costs, budget, gain, cutoff)
  }

  claim if is_threshold(cutoff)
      and after.gains_never_rose_from(first, candidates, gain)
      and before.is_covered_by(offers, pick, candidates, costs, budget, gain, cutoff) {
    after.is_covered_by(offers, none, candidates, costs, budget, gain, cutoff)
  }

  prove every index in 0..candidates.size {
    after.is_left(index, round + 1) == (before.is_left(index, round) and index != pick.index)
  }

  prove every earlier in 0..=round { identical(after.picks[..earlier], before.picks[..earlier]) }
}
