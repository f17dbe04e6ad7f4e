// The remaining candidates, in a heap that's ordered by their latest gains.

part of lazygreedy

// A remaining candidate's latest gain. It's exact in the round that measured it, and an upper bound
// in later ones. A round makes one pick.
type Bound<Gain: Ordered + Plain> { index: Size, gain: Gain, round: Size }
  claim @gain == @gain  // It's never NaN.

// Breaking ties here, and not only among exact gains, means that an earlier candidate whose old
// gain ties with the leader is measured again before the leader is picked.
fn outranks<Gain: Ordered + Plain>(a: Bound<Gain>, b: Bound<Gain>) -> Bool {
  a.gain > b.gain or (a.gain == b.gain and a.index < b.index)
}

fn measure_all<Item, Gain: Ordered + Plain, E>(
  candidates: [Item],
  measure: fn(Item) -> Gain fails E,
) -> Heap<Bound<Gain>> fails NotANumber | E {
  claim if succeeds {
    result.size == candidates.size and is_heap(result.items(), outranks)
  }

  claim if succeeds {
    every bound in result.items() { bound.index < candidates.size and bound.round == 0 }
  }

  claim if succeeds {
    every index in 0..candidates.size { copies(result.items(), index) == 1 }
  }

  claim if succeeds {
    every bound in result.items() { is_exact(bound, candidates, measure) }
  }

  claim if fails { not measures_numbers(candidates, measure) }
  claim if fails NotANumber { index } { measures_nan(index, candidates, measure) }

  var bounds = List<Bound<Gain>>()
  for index in 0..candidates.size {
    bounds.push(Bound { index, gain: measure_or_refuse(index, candidates, measure), round: 0 })
  }

  Heap.of(bounds, outranks)
}

spec fn copies<Gain: Ordered + Plain>(bounds: [Bound<Gain>], index: Int) -> Int {
  bounds.count(bound => bound.index == index)
}

// Measures the leader again until one leads with an exact gain, which no other can then beat.
// Returns none if no candidate is left, or once the cutoff is true of a leader's gain.
fn pop_best<Item, Gain: Ordered + Plain, E>(
  edit bounds: Heap<Bound<Gain>>,
  round: Size,
  cutoff: pure fn(Gain) -> Bool uses nothing,
  candidates: [Item],
  measure: fn(Item) -> Gain fails E,
) -> Pick<Gain>? fails NotANumber | E {
  spec before = old bounds.items()

  claim if succeeds and is_heap(before, outranks) { is_heap(bounds.items(), outranks) }
  claim if succeeds { bounds.size == before.size - Int(result is not none) }
  claim if succeeds and result is none and cuts_nothing_off(cutoff) { before.size == 0 }
  claim if succeeds and result is some(pick) { not is_cut_off(pick.gain, cutoff) }

  claim if succeeds {
    every index: Size {
      copies(bounds.items(), index) + Int(result?.index == index) == copies(before, index)
    }
  }

  claim if succeeds {
    every bound in bounds.items() { is_from(before, bound, round, candidates, measure) }
  }

  claim if succeeds and result is some(pick) {
    is_from(before, Bound { index: pick.index, gain: pick.gain, round }, round, candidates, measure)
  }

  claim if succeeds and is_heap(before, outranks) {
    every bound in bounds.items() {
      match result {
        some(pick) => beats(pick, bound.index, bound.gain)
        none => is_at_or_below(bound.gain, cutoff)
      }
    }
  }

  claim if fails { not measures_numbers(candidates, measure) }
  claim if fails NotANumber { index } { measures_nan(index, candidates, measure) }

  // Each pass makes one more bound exact, so if the passes run out, the leader is exact too.
  for measured in 0..bounds.size {
    invariant if is_heap(before, outranks) { is_heap(bounds.items(), outranks) }
    invariant bounds.size == before.size
    invariant every index: Size { copies(bounds.items(), index) == copies(before, index) }
    invariant every bound in bounds.items() { is_from(before, bound, round, candidates, measure) }
    invariant bounds.items().count(bound => bound.round != round) <= before.size - measured

    leader = try bounds.peek()
    if leader.round == round or cutoff(leader.gain) { break }

    index = leader.index
    gain = measure_or_refuse(index, candidates, measure)
    bounds.replace_first(Bound { index, gain, round }, outranks)
  }

  best = try bounds.peek()
  if cutoff(best.gain) { return none }

  pick = Pick { index: best.index, gain: best.gain }
  bounds.pop(outranks)
  pick
}

spec fn is_exact<Item, Gain: Ordered + Plain, E>(
  bound: Bound<Gain>,
  candidates: [Item],
  measure: fn(Item) -> Gain fails E,
) -> Bool {
  bound.index < candidates.size
    and measure(candidates[bound.index]) returns gain
    and gain == bound.gain
}

// Every candidate can be measured, and no gain is NaN.
spec fn measures_numbers<Item, Gain: Ordered + Plain, E>(
  candidates: [Item],
  measure: fn(Item) -> Gain fails E,
) -> Bool {
  every item in candidates { measure(item) returns gain and gain == gain }
}

spec fn measures_nan<Item, Gain: Ordered + Plain, E>(
  index: Size,
  candidates: [Item],
  measure: fn(Item) -> Gain fails E,
) -> Bool {
  index < candidates.size and measure(candidates[index]) returns gain and gain != gain
}

// The bound is one of those `before`, or replaced one of them by a measurement in this round.
spec fn is_from<Item, Gain: Ordered + Plain, E>(
  before: [Bound<Gain>],
  bound: Bound<Gain>,
  round: Size,
  candidates: [Item],
  measure: fn(Item) -> Gain fails E,
) -> Bool {
  (any other in before { other == bound })
    or (bound.round == round
      and (any other in before { other.index == bound.index })
      and is_exact(bound, candidates, measure))
}
