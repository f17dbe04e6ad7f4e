// The remaining candidates of a call with a limit, in a heap that's ordered by their latest gains.
//
// offers.stet has the heap for a budget, in the same words. There are two because their rules
// differ. This one keeps every candidate until it's picked, and stops at the cutoff, where that one
// drops candidates and goes on. This one also takes gains that aren't numbers, such as tuples, and
// is smaller for storing no rank.

part of lazygreedy

// A remaining candidate's latest gain. It's exact in the round that measured it, and an upper bound
// in later ones. A round makes one pick.
type Bound<Gain: Ordered + Plain> { index: Size, gain: Gain, round: Size }
  claim @gain == @gain  // It's never NaN.

// Breaking ties here, and not only among exact gains, means that an earlier candidate whose old
// gain ties with the leader is measured again before the leader is picked.
fn Bound.outranks(self, other: Bound<Gain>) -> Bool {
  @gain > other.gain or (@gain == other.gain and @index < other.index)
}

fn first_bounds<Item, Gain: Ordered + Plain, E>(
  candidates: [Item],
  measure: fn(Item) -> Gain fails E,
) -> Heap<Bound<Gain>> fails NotANumber | E {
  claim if succeeds {
    result.size == candidates.size and is_heap(result.items(), Bound.outranks)
  }

  claim if succeeds {
    every bound in result.items() { bound.index < candidates.size and bound.round == 0 }
  }

  claim if succeeds {
    every index in 0..candidates.size { bounds_for(result.items(), index) == 1 }
  }

  claim if succeeds {
    every bound in result.items() { is_exact(bound.index, bound.gain, candidates, measure) }
  }

  claim if fails { not measures_numbers(candidates, measure) }
  claim if fails NotANumber { index } { measures_nan(index, candidates, measure) }

  var bounds = List<Bound<Gain>>()
  for index in 0..candidates.size {
    bounds.push(Bound { index, gain: measure_or_refuse(index, candidates, measure), round: 0 })
  }

  Heap.of(bounds, Bound.outranks)
}

spec fn bounds_for<Gain: Ordered + Plain>(bounds: [Bound<Gain>], index: Int) -> Int {
  bounds.count(bound => bound.index == index)
}

// Measures the leader again until one leads with an exact gain, which no other can then beat.
// Returns none if no candidate is left, or once the cutoff is true of a leader's gain.
fn pop_best_bound<Item, Gain: Ordered + Plain, E>(
  edit bounds: Heap<Bound<Gain>>,
  round: Size,
  cutoff: pure fn(Gain) -> Bool uses nothing,
  candidates: [Item],
  measure: fn(Item) -> Gain fails E,
) -> Pick<Gain>? fails NotANumber | E {
  spec before = old bounds.items()

  claim if succeeds and is_heap(before, Bound.outranks) { is_heap(bounds.items(), Bound.outranks) }
  claim if succeeds { bounds.size == before.size - Int(result is not none) }
  claim if succeeds and result is none and cuts_nothing_off(cutoff) { before.size == 0 }
  claim if succeeds and result is some(pick) { not is_cut_off(pick.gain, cutoff) }

  claim if succeeds {
    every index: Size {
      bounds_for(bounds.items(), index) + Int(result?.index == index) == bounds_for(before, index)
    }
  }

  claim if succeeds {
    every bound in bounds.items() { is_bound_from(before, bound, round, candidates, measure) }
  }

  // This doesn't call `measure`, so unlike the claims around it, it holds if that has side effects.
  claim if succeeds and every bound in before { bound.round <= round } {
    every bound in bounds.items() { bound.round <= round }
  }

  claim if succeeds and result is some(pick) {
    is_bound_from(
      before,
      Bound { index: pick.index, gain: pick.gain, round },
      round,
      candidates,
      measure,
    )
  }

  claim if succeeds and is_heap(before, Bound.outranks) {
    every bound in bounds.items() {
      match result {
        some(pick) => beats(pick, bound.index, bound.gain)
        none => is_at_or_below(bound.gain, cutoff)
      }
    }
  }

  claim if fails { not measures_numbers(candidates, measure) }
  claim if fails NotANumber { index } { measures_nan(index, candidates, measure) }

  // Each pass makes one more bound exact, so if the passes run out, the leader is exact too.
  for measured in 0..bounds.size {
    invariant if is_heap(before, Bound.outranks) { is_heap(bounds.items(), Bound.outranks) }
    invariant bounds.size == before.size
    invariant every index: Size {
      bounds_for(bounds.items(), index) == bounds_for(before, index)
    }

    invariant every bound in bounds.items() {
      is_bound_from(before, bound, round, candidates, measure)
    }

    invariant if every bound in before { bound.round <= round } {
      every bound in bounds.items() { bound.round <= round }
    }

    invariant bounds.items().count(bound => bound.round != round) <= before.size - measured

    leader = try bounds.peek()
    if leader.round == round or cutoff(leader.gain) { break }

    index = leader.index
    gain = measure_or_refuse(index, candidates, measure)
    bounds.replace_first(Bound { index, gain, round }, Bound.outranks)
  }

  best = try bounds.peek()
  if cutoff(best.gain) { return none }

  pick = Pick { index: best.index, gain: best.gain }
  bounds.pop(Bound.outranks)
  pick
}

// The bound is one of those `before`, or replaced one of them by a measurement in this round.
spec fn is_bound_from<Item, Gain: Ordered + Plain, E>(
  before: [Bound<Gain>],
  bound: Bound<Gain>,
  round: Size,
  candidates: [Item],
  measure: fn(Item) -> Gain fails E,
) -> Bool {
  (any other in before { other == bound })
    or (bound.round == round
      and (any other in before { other.index == bound.index })
      and is_exact(bound.index, bound.gain, candidates, measure))
}
