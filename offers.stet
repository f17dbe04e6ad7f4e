// The candidates that one run within a budget could still pick, in a heap that's ordered by rank.

part of lazygreedy

// A candidate's latest gain, and the rank that this gives it in the run. A rank never falls as the
// gain rises, so it's exact in the round that measured it, and an upper bound in later ones.
type Offer<Gain: Amount, Rank: Ordered + Plain> { index: Size, gain: Gain, rank: Rank, round: Size }

fn is_ahead<Gain: Amount, Rank: Ordered + Plain>(
  a: Offer<Gain, Rank>,
  b: Offer<Gain, Rank>,
) -> Bool {
  a.rank > b.rank or (a.rank == b.rank and a.index < b.index)
}

// Refuses NaN, and is false of a gain whose candidate is to be dropped.
fn is_worth_picking<Gain: Amount>(
  index: Size,
  gain: Gain,
  cutoff: pure fn(Gain) -> Bool uses nothing,
) -> Bool fails NotANumber {
  if gain != gain { fail NotANumber { index } }
  gain.widened().is_positive() and not cutoff(gain)
}

// Measures the candidates that fit in the budget, and lists those that are worth picking first.
fn measure_affordable<Item, Gain: Amount, E>(
  candidates: [Item],
  costs: [i128],
  budget: Int,
  cutoff: pure fn(Gain) -> Bool uses nothing,
  measure: fn(Item) -> Gain fails E,
) -> List<Pick<Gain>> fails NotANumber | E {
  require costs.size == candidates.size

  claim if succeeds { are_distinct(result) and are_worthwhile(result, cutoff) }
  claim if succeeds {
    every opening in result { is_fresh(opening.index, opening.gain, candidates, measure) }
  }

  claim if succeeds {
    every opening in result {
      opening.index < costs.size and costs[opening.index] <= budget
    }
  }

  claim if fails { not measures_numbers(candidates, measure) }
  claim if fails NotANumber { index } { measures_nan(index, candidates, measure) }

  var openings = List<Pick<Gain>>()
  for index, cost in costs {
    invariant are_distinct(openings) and are_worthwhile(openings, cutoff)
    invariant every opening in openings {
      is_fresh(opening.index, opening.gain, candidates, measure)
    }

    invariant every opening in openings { opening.index < index and costs[opening.index] <= budget }

    if cost > budget { continue }
    gain = measure(candidates[index])
    if is_worth_picking(index, gain, cutoff) { openings.push(Pick { index, gain }) }
  }

  openings
}

fn first_offers<Gain: Amount, Rank: Ordered + Plain>(
  openings: [Pick<Gain>],
  costs: [i128],
  rank: pure fn(Gain, Int) -> Rank uses nothing,
) -> Heap<Offer<Gain, Rank>> {
  claim result.size == openings.size
  claim every index: Size {
    offers_for(result.items(), index) == openings.count(opening => opening.index == index)
  }

  claim every offer in result.items() {
    offer.round == 0 and any opening in openings {
      opening.index == offer.index and identical(opening.gain, offer.gain)
    }
  }

  var offers = List<Offer<Gain, Rank>>()
  for at, opening in openings {
    invariant offers.size == at
    invariant every index: Size {
      offers_for(offers, index) == openings[..at].count(opening => opening.index == index)
    }

    invariant every i, offer in offers {
      offer.round == 0
        and offer.index == openings[i].index
        and identical(offer.gain, openings[i].gain)
    }

    Pick { index, gain } = opening
    offers.push(Offer { index, gain, rank: rank(gain, Int(costs[index])), round: 0 })
  }

  Heap.of(offers, is_ahead)
}

// Measures the leader again until one leads with an exact rank, which no other can then beat. A
// leader that doesn't fit in `room` never will, so it's dropped without being measured.
fn pop_best_offer<Item, Gain: Amount, Rank: Ordered + Plain, E>(
  edit offers: Heap<Offer<Gain, Rank>>,
  round: Size,
  room: Int,
  rank: pure fn(Gain, Int) -> Rank uses nothing,
  cutoff: pure fn(Gain) -> Bool uses nothing,
  candidates: [Item],
  costs: [i128],
  measure: fn(Item) -> Gain fails E,
) -> Pick<Gain>? fails NotANumber | E {
  spec before = old offers.items()

  claim if succeeds { offers.size <= before.size - Int(result is not none) }
  claim if succeeds {
    every index: Size {
      offers_for(offers.items(), index) + Int(result?.index == index) <= offers_for(before, index)
    }
  }

  claim if succeeds {
    every offer in offers.items() { is_offer_from(before, offer, round, candidates, measure) }
  }

  claim if succeeds and result is some(pick) {
    ((any offer in before {
      offer.index == pick.index and offer.round == round and identical(offer.gain, pick.gain)
    }) or is_fresh(pick.index, pick.gain, candidates, measure))
  }

  claim if succeeds and result is some(pick) { cost_at(costs, pick.index) <= room }
  claim if succeeds and every offer in before { offer.round <= round } {
    every offer in offers.items() { offer.round <= round }
  }

  claim if succeeds and are_worthwhile_offers(before, cutoff) {
    are_worthwhile_offers(offers.items(), cutoff)
      and if result is some(pick) { is_worthwhile(pick.gain, cutoff) }
  }

  claim if succeeds {
    every offer in offers.items() {
      any other in before { other.index == offer.index }
    }
  }

  claim if succeeds and result is some(pick) {
    any offer in before { offer.index == pick.index }
  }

  claim if fails { not measures_numbers(candidates, measure) }
  claim if fails NotANumber { index } { measures_nan(index, candidates, measure) }

  // Each pass drops an offer or makes it exact, so if the passes run out, the leader is exact too.
  for passes in 0..offers.size {
    invariant offers.size <= before.size
    invariant every offer in offers.items() {
      any other in before { other.index == offer.index }
    }

    invariant if every offer in before { offer.round <= round } {
      every offer in offers.items() { offer.round <= round }
    }

    invariant if are_worthwhile_offers(before, cutoff) {
      are_worthwhile_offers(offers.items(), cutoff)
    }

    invariant every index: Size {
      offers_for(offers.items(), index) <= offers_for(before, index)
    }

    invariant every offer in offers.items() {
      is_offer_from(before, offer, round, candidates, measure)
    }

    invariant offers.items()
        .count(offer => offer.round != round or cost_at(costs, offer.index) > room)
      <= before.size - passes

    leader = try offers.peek()
    index = leader.index
    if costs[index] > room {
      offers.pop(is_ahead)
      continue
    }

    if leader.round == round { break }

    gain = measure(candidates[index])
    if is_worth_picking(index, gain, cutoff) {
      offer = Offer { index, gain, rank: rank(gain, Int(costs[index])), round }
      offers.replace_first(offer, is_ahead)
    } else {
      offers.pop(is_ahead)
    }
  }

  best = try offers.pop(is_ahead)
  Pick { index: best.index, gain: best.gain }
}

spec fn offers_for<Gain: Amount, Rank: Ordered + Plain>(
  offers: [Offer<Gain, Rank>],
  index: Int,
) -> Int {
  offers.count(offer => offer.index == index)
}

spec fn are_worthwhile_offers<Gain: Amount, Rank: Ordered + Plain>(
  offers: [Offer<Gain, Rank>],
  cutoff: fn(Gain) -> Bool,
) -> Bool {
  every offer in offers { is_worthwhile(offer.gain, cutoff) }
}

// The candidate has this gain now.
spec fn is_fresh<Item, Gain: Amount, E>(
  index: Size,
  gain: Gain,
  candidates: [Item],
  measure: fn(Item) -> Gain fails E,
) -> Bool {
  index < candidates.size and measure(candidates[index]) returns measured and measured == gain
}

// The offer is one of those `before`, or replaced one of them by a measurement in this round.
spec fn is_offer_from<Item, Gain: Amount, Rank: Ordered + Plain, E>(
  before: [Offer<Gain, Rank>],
  offer: Offer<Gain, Rank>,
  round: Size,
  candidates: [Item],
  measure: fn(Item) -> Gain fails E,
) -> Bool {
  (any other in before { identical(other, offer) })
    or (offer.round == round
      and (any other in before { other.index == offer.index })
      and is_fresh(offer.index, offer.gain, candidates, measure))
}
