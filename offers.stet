// The candidates that one run within a budget could still pick, in a heap that's ordered by rank.
//
// An offer is to a budget what a bound is to a limit, and bounds.stet says why each has its own
// heap.

part of lazygreedy

// A candidate's latest gain, and the rank that this gives it in the run. A rank never falls as the
// gain rises, so it's exact in the round that measured it, and an upper bound in later ones.
type Offer<Gain: Amount, Rank: Ordered + Plain> { index: Size, gain: Gain, rank: Rank, round: Size }

fn Offer.outranks(self, other: Offer<Gain, Rank>) -> Bool {
  @rank > other.rank or (@rank == other.rank and @index < other.index)
}

// A run drops a candidate for good once this is false of its gain.
fn is_worth_picking<Gain: Amount>(gain: Gain, cutoff: pure fn(Gain) -> Bool uses nothing) -> Bool {
  gain.widened().is_positive() and not cutoff(gain)
}

// Measures the candidates that aren't required and fit in `room`, which is what the required ones
// left of the budget. It lists those that are worth picking next, which both runs open with.
fn measure_affordable<Item, Gain: Amount, E>(
  problem: Problem<Item>,
  is_required: [Bool],
  room: Int,
  cutoff: pure fn(Gain) -> Bool uses nothing,
  measure: fn(Item) -> Gain fails E,
) -> List<Pick<Gain>> fails NotANumber | E {
  require problem.costs.size == problem.candidates.size, is_required.size == problem.candidates.size

  spec candidates = problem.candidates
  spec costs = problem.costs

  claim if succeeds { are_distinct(result) and are_worthwhile(result, cutoff) }
  claim if succeeds {
    every opening in result { is_exact(opening.index, opening.gain, candidates, measure) }
  }

  claim if succeeds {
    every opening in result {
      opening.index < costs.size and costs[opening.index] <= room and not is_required[opening.index]
    }
  }

  claim if succeeds {
    every index, cost in costs {
      cost > room
        or is_required[index]
        or (any opening in result { opening.index == index })
        or is_dropped(index, cutoff, candidates, measure)
    }
  }

  claim if fails { not measures_numbers(candidates, measure) }
  claim if fails NotANumber { index } { measures_nan(index, candidates, measure) }

  var openings = List<Pick<Gain>>()
  for index, cost in problem.costs {
    invariant are_distinct(openings) and are_worthwhile(openings, cutoff)
    invariant every opening in openings {
      is_exact(opening.index, opening.gain, candidates, measure)
    }

    invariant every opening in openings {
      opening.index < index and costs[opening.index] <= room and not is_required[opening.index]
    }

    invariant every done in 0..index {
      costs[done] > room
        or is_required[done]
        or (any opening in openings { opening.index == done })
        or is_dropped(done, cutoff, candidates, measure)
    }

    if cost > room or is_required[index] { continue }
    gain = measure_or_refuse(index, problem.candidates, measure)
    if is_worth_picking(gain, cutoff) { openings.push(Pick { index, gain }) }
  }

  openings
}

fn first_offers<Gain: Amount, Rank: Ordered + Plain>(
  openings: [Pick<Gain>],
  costs: [Cost],
  rank: pure fn(Gain, Int) -> Rank uses nothing,
) -> Heap<Offer<Gain, Rank>> {
  claim result.size == openings.size
  claim every index: Size {
    offers_for(result.items(), index) == openings.count(opening => opening.index == index)
  }

  claim every offer in result.items() {
    offer.round == 0 and any opening in openings {
      opening.index == offer.index and identical(opening.gain, offer.gain)
    }
  }

  claim every opening in openings {
    any offer in result.items() {
      opening.index == offer.index and identical(opening.gain, offer.gain)
    }
  }

  claim if keeps_order(rank) and every opening in openings {
    opening.gain == opening.gain and opening.gain.widened().is_positive()
  } {
    are_in_order(result.items(), costs, rank)
  }

  var offers = List<Offer<Gain, Rank>>()
  for at, opening in openings {
    invariant offers.size == at
    invariant every index: Size {
      offers_for(offers, index) == openings[..at].count(opening => opening.index == index)
    }

    invariant every i, offer in offers {
      offer.round == 0
        and offer.index == openings[i].index
        and identical(offer.gain, openings[i].gain)
    }

    invariant if keeps_order(rank) and every opening in openings {
      opening.gain == opening.gain and opening.gain.widened().is_positive()
    } {
      are_ranked(offers, costs, rank)
    }

    Pick { index, gain } = opening
    offers.push(Offer { index, gain, rank: rank(gain, Int(costs[index])), round: 0 })
  }

  Heap.of(offers, Offer.outranks)
}

// Measures the leader again until one leads with an exact rank, which no other can then beat. A
// leader that doesn't fit in `room` never will, so it's dropped without being measured.
fn pop_best_offer<Item, Gain: Amount, Rank: Ordered + Plain, E>(
  edit offers: Heap<Offer<Gain, Rank>>,
  problem: Problem<Item>,
  round: Size,
  room: Int,
  rank: pure fn(Gain, Int) -> Rank uses nothing,
  cutoff: pure fn(Gain) -> Bool uses nothing,
  measure: fn(Item) -> Gain fails E,
) -> Pick<Gain>? fails NotANumber | E {
  spec candidates = problem.candidates
  spec costs = problem.costs
  spec before = old offers.items()
  spec is_in_order = keeps_order(rank) and are_in_order(before, costs, rank)

  // The pick and the offers that are left come from those before, and the pick fits and is exact.
  claim if succeeds { offers.size <= before.size - Int(result is not none) }
  claim if succeeds {
    every index: Size {
      offers_for(offers.items(), index) + Int(result?.index == index) <= offers_for(before, index)
    }
  }

  claim if succeeds {
    every offer in offers.items() { is_offer_from(before, offer, round, candidates, measure) }
  }

  claim if succeeds and result is some(pick) {
    (any offer in before {
      offer.index == pick.index and offer.round == round and identical(offer.gain, pick.gain)
    }) or is_exact(pick.index, pick.gain, candidates, measure)
  }

  claim if succeeds and result is some(pick) { cost_at(costs, pick.index) <= room }
  claim if succeeds and every offer in before { offer.round <= round } {
    every offer in offers.items() { offer.round <= round }
  }

  claim if succeeds and are_worthwhile_offers(before, cutoff) {
    are_worthwhile_offers(offers.items(), cutoff)
      and if result is some(pick) { is_worthwhile(pick.gain, cutoff) }
  }

  claim if succeeds {
    every offer in offers.items() {
      any other in before { other.index == offer.index }
    }
  }

  claim if succeeds and result is some(pick) {
    any offer in before { offer.index == pick.index }
  }

  claim if fails { not measures_numbers(candidates, measure) }
  claim if fails NotANumber { index } { measures_nan(index, candidates, measure) }

  // No offer is lost that could still be picked, and the pick ranks first.
  claim if succeeds and result is none { offers.size == 0 }
  claim if succeeds {
    every offer in before {
      result?.index == offer.index
        or is_accounted_for(offer, offers.items(), problem, room, cutoff, measure)
    }
  }

  claim if succeeds and is_in_order { are_in_order(offers.items(), costs, rank) }

  claim if succeeds and is_in_order and result is some(pick) {
    every offer in offers.items() { ranks_first(pick, offer.index, offer.gain, costs, rank) }
  }

  // Each pass drops an offer or makes it exact, so if the passes run out, the leader is exact too.
  for passes in 0..offers.size {
    invariant offers.size <= before.size
    invariant every offer in offers.items() {
      any other in before { other.index == offer.index }
    }

    invariant if every offer in before { offer.round <= round } {
      every offer in offers.items() { offer.round <= round }
    }

    invariant if are_worthwhile_offers(before, cutoff) {
      are_worthwhile_offers(offers.items(), cutoff)
    }

    invariant every index: Size {
      offers_for(offers.items(), index) <= offers_for(before, index)
    }

    invariant every offer in offers.items() {
      is_offer_from(before, offer, round, candidates, measure)
    }

    invariant offers.items()
        .count(offer => offer.round != round or cost_at(costs, offer.index) > room)
      <= before.size - passes

    invariant if is_in_order { are_in_order(offers.items(), costs, rank) }

    invariant every offer in before {
      is_accounted_for(offer, offers.items(), problem, room, cutoff, measure)
    }

    leader = try offers.peek()
    index = leader.index
    if problem.costs[index] > room {
      offers.pop(Offer.outranks)
      continue
    }

    if leader.round == round { break }

    gain = measure_or_refuse(index, problem.candidates, measure)
    if is_worth_picking(gain, cutoff) {
      offer = Offer { index, gain, rank: rank(gain, Int(problem.costs[index])), round }
      prove if is_in_order { offer.rank == rank_at(index, gain, costs, rank) }
      prove if is_in_order {
        are_ranked(offers.items().with_item_at(0, offer), costs, rank)
      }

      offers.replace_first(offer, Offer.outranks)
    } else {
      offers.pop(Offer.outranks)
    }
  }

  best = try offers.pop(Offer.outranks)
  Pick { index: best.index, gain: best.gain }
}

spec fn offers_for<Gain: Amount, Rank: Ordered + Plain>(
  offers: [Offer<Gain, Rank>],
  index: Int,
) -> Int {
  offers.count(offer => offer.index == index)
}

spec fn are_worthwhile_offers<Gain: Amount, Rank: Ordered + Plain>(
  offers: [Offer<Gain, Rank>],
  cutoff: fn(Gain) -> Bool,
) -> Bool {
  every offer in offers { is_worthwhile(offer.gain, cutoff) }
}

// The offer is one of those `before`, or replaced one of them by a measurement in this round.
spec fn is_offer_from<Item, Gain: Amount, Rank: Ordered + Plain, E>(
  before: [Offer<Gain, Rank>],
  offer: Offer<Gain, Rank>,
  round: Size,
  candidates: [Item],
  measure: fn(Item) -> Gain fails E,
) -> Bool {
  (any other in before { identical(other, offer) })
    or (offer.round == round
      and (any other in before { other.index == offer.index })
      and is_exact(offer.index, offer.gain, candidates, measure))
}

spec fn are_ranked<Gain: Amount, Rank: Ordered + Plain>(
  offers: [Offer<Gain, Rank>],
  costs: [Cost],
  rank: fn(Gain, Int) -> Rank,
) -> Bool {
  every offer in offers { offer.rank == rank_at(offer.index, offer.gain, costs, rank) }
}

// Each offer has the rank that its gain gives it, and they're a heap.
spec fn are_in_order<Gain: Amount, Rank: Ordered + Plain>(
  offers: [Offer<Gain, Rank>],
  costs: [Cost],
  rank: fn(Gain, Int) -> Rank,
) -> Bool {
  are_ranked(offers, costs, rank) and is_heap(offers, Offer.outranks)
}

spec fn is_dropped<Item, Gain: Amount, E>(
  index: Int,
  cutoff: fn(Gain) -> Bool,
  candidates: [Item],
  measure: fn(Item) -> Gain fails E,
) -> Bool {
  0 <= index < candidates.size
    and measure(candidates[index]) returns now
    and not is_worthwhile(now, cutoff)
}

// The offer doesn't fit, is still there `after`, or was measured again and replaced or dropped.
spec fn is_accounted_for<Item, Gain: Amount, Rank: Ordered + Plain, E>(
  offer: Offer<Gain, Rank>,
  after: [Offer<Gain, Rank>],
  problem: Problem<Item>,
  room: Int,
  cutoff: fn(Gain) -> Bool,
  measure: fn(Item) -> Gain fails E,
) -> Bool {
  cost_at(problem.costs, offer.index) > room
    or (any other in after { identical(other, offer) })
    or (any other in after {
      other.index == offer.index and is_exact(other.index, other.gain, problem.candidates, measure)
    })
    or is_dropped(offer.index, cutoff, problem.candidates, measure)
}
