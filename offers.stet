// The candidates that one run within a budget could still pick, in a heap that's ordered by rank.

part of lazygreedy

// A candidate's latest gain, and the rank that this gives it in the run. A rank never falls as the
// gain rises, so it's exact in the round that measured it, and an upper bound in later ones.
type Offer<Gain: Amount, Rank: Ordered + Plain> { gain: Gain, bound: Bound<Rank> }

fn is_ahead<Gain: Amount, Rank: Ordered + Plain>(
  a: Offer<Gain, Rank>,
  b: Offer<Gain, Rank>,
) -> Bool {
  outranks(a.bound, b.bound)
}

// Refuses NaN, and is false of a gain whose candidate is to be dropped.
fn is_worth_picking<Gain: Amount>(
  index: Size,
  gain: Gain,
  cutoff: pure fn(Gain) -> Bool uses nothing,
) -> Bool fails NotANumber {
  if gain != gain { fail NotANumber { index } }
  gain.widened().is_positive() and not cutoff(gain)
}

// Measures the candidates that fit in the budget, and lists those that are worth picking first.
fn measure_affordable<Item, Gain: Amount, E>(
  candidates: [Item],
  costs: [i128],
  budget: Int,
  cutoff: pure fn(Gain) -> Bool uses nothing,
  measure: fn(Item) -> Gain fails E,
) -> List<Pick<Gain>> fails NotANumber | E {
  require costs.size == candidates.size

  var openings = List<Pick<Gain>>()
  for index, cost in costs {
    if cost > budget { continue }
    gain = measure(candidates[index])
    if is_worth_picking(index, gain, cutoff) { openings.push(Pick { index, gain }) }
  }

  openings
}

fn first_offers<Gain: Amount, Rank: Ordered + Plain>(
  openings: [Pick<Gain>],
  costs: [i128],
  rank: pure fn(Gain, Int) -> Rank uses nothing,
) -> Heap<Offer<Gain, Rank>> fails NotANumber {
  var offers = List<Offer<Gain, Rank>>()
  for opening in openings {
    Pick { index, gain } = opening
    offers.push(Offer { gain, bound: Bound.new(index, rank(gain, Int(costs[index])), 0) })
  }

  Heap.of(offers, is_ahead)
}

// Measures the leader again until one leads with an exact rank, which no other can then beat. A
// leader that doesn't fit in `room` never will, so it's dropped without being measured.
fn pop_best_offer<Item, Gain: Amount, Rank: Ordered + Plain, E>(
  edit offers: Heap<Offer<Gain, Rank>>,
  round: Size,
  room: Int,
  rank: pure fn(Gain, Int) -> Rank uses nothing,
  cutoff: pure fn(Gain) -> Bool uses nothing,
  candidates: [Item],
  costs: [i128],
  measure: fn(Item) -> Gain fails E,
) -> Pick<Gain>? fails NotANumber | E {
  // Each pass drops an offer or makes it exact, so if the passes run out, the leader is exact too.
  for _ in 0..offers.size {
    leader = try offers.peek()
    index = leader.bound.index
    if costs[index] > room {
      offers.pop(is_ahead)
      continue
    }

    if leader.bound.round == round { break }

    gain = measure(candidates[index])
    if is_worth_picking(index, gain, cutoff) {
      bound = Bound.new(index, rank(gain, Int(costs[index])), round)
      offers.replace_first(Offer { gain, bound }, is_ahead)
    } else {
      offers.pop(is_ahead)
    }
  }

  best = try offers.pop(is_ahead)
  Pick { index: best.bound.index, gain: best.gain }
}
