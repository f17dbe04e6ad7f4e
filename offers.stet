// The candidates that one run within a budget could still pick, in a heap that's ordered by rank.

part of lazygreedy

// A candidate's latest gain, and the rank that this gives it in the run. A rank never falls as the
// gain rises, so like a `Bound`, it's exact in the round that measured it and a bound in later
// ones.
type Offer<Gain: Amount, Rank: Ordered + Plain> { gain: Gain, cost: Int, bound: Bound<Rank> }

fn is_ahead<Gain: Amount, Rank: Ordered + Plain>(
  a: Offer<Gain, Rank>,
  b: Offer<Gain, Rank>,
) -> Bool {
  outranks(a.bound, b.bound)
}

// A candidate as it was measured in the starting state.
data Opening<Gain> { index: Size, gain: Gain, cost: Int }

// Refuses NaN, and is false of a gain whose candidate is to be dropped.
fn is_worth_picking<Gain: Amount>(
  index: Size,
  gain: Gain,
  cutoff: pure fn(Gain) -> Bool uses nothing,
) -> Bool fails NotANumber {
  if gain != gain { fail NotANumber { index } }
  gain.widened().is_positive() and not cutoff(gain)
}

// Measures the candidates that fit in the budget, and lists those that are worth picking.
fn measure_affordable<Item, Gain: Amount, E>(
  candidates: [Item],
  costs: [i128],
  budget: Int,
  cutoff: pure fn(Gain) -> Bool uses nothing,
  measure: fn(Item) -> Gain fails E,
) -> List<Opening<Gain>> fails NotANumber | E {
  var openings = List<Opening<Gain>>()
  for index, cost in costs {
    if cost > budget { continue }
    gain = measure(candidates[index])
    if is_worth_picking(index, gain, cutoff) {
      openings.push(Opening { index, gain, cost: Int(cost) })
    }
  }

  openings
}

fn first_offers<Gain: Amount, Rank: Ordered + Plain>(
  openings: [Opening<Gain>],
  rank: pure fn(Gain, Int) -> Rank uses nothing,
) -> Heap<Offer<Gain, Rank>> fails NotANumber {
  var offers = List<Offer<Gain, Rank>>()
  for opening in openings {
    Opening { index, gain, cost } = opening
    offers.push(Offer { gain, cost, bound: Bound.new(index, rank(gain, cost), 0) })
  }

  Heap.of(offers, is_ahead)
}

// Measures the leader again until one leads with an exact rank, which no other can then beat. A
// leader that doesn't fit in `room` never will, so it's dropped without being measured.
fn pop_best_offer<Item, Gain: Amount, Rank: Ordered + Plain, E>(
  edit offers: Heap<Offer<Gain, Rank>>,
  round: Size,
  room: Int,
  rank: pure fn(Gain, Int) -> Rank uses nothing,
  cutoff: pure fn(Gain) -> Bool uses nothing,
  candidates: [Item],
  measure: fn(Item) -> Gain fails E,
) -> Offer<Gain, Rank>? fails NotANumber | E {
  // Each pass drops an offer or makes it exact, so if the passes run out, the leader is exact too.
  for _ in 0..offers.size {
    leader = try offers.peek()
    (index, cost) = (leader.bound.index, leader.cost)
    if cost > room {
      offers.pop(is_ahead)
      continue
    }

    if leader.bound.round == round { break }

    gain = measure(candidates[index])
    if is_worth_picking(index, gain, cutoff) {
      bound = Bound.new(index, rank(gain, cost), round)
      offers.replace_first(Offer { gain, cost, bound }, is_ahead)
    } else {
      offers.pop(is_ahead)
    }
  }

  offers.pop(is_ahead)
}
