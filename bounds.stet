// The remaining candidates, in a heap that's ordered by their latest gains.

part of lazygreedy

// A remaining candidate's latest gain. It's exact in the round that measured it, and an upper bound
// in later ones. A round makes one pick.
type Bound<Gain: Ordered + Plain> { index: Size, gain: Gain, round: Size }

fn Bound.new(index: Size, gain: Gain, round: Size) -> Bound<Gain> fails NotANumber {
  // Only NaN differs from itself. In the heap, it could hide the best candidate.
  if gain != gain { fail NotANumber { index } }
  Bound { index, gain, round }
}

// Breaking ties here, and not only among exact gains, means that an earlier candidate whose old
// gain ties with the leader is measured again before the leader is picked.
fn outranks<Gain: Ordered + Plain>(a: Bound<Gain>, b: Bound<Gain>) -> Bool {
  a.gain > b.gain or (a.gain == b.gain and a.index < b.index)
}

fn measure_all<Gain: Ordered + Plain, E>(
  count: Size,
  measure: fn(Size) -> Gain fails E,
) -> Heap<Bound<Gain>> fails NotANumber | E {
  var bounds = List<Bound<Gain>>()
  for index in 0..count { bounds.push(Bound.new(index, measure(index), 0)) }
  Heap.of(bounds, outranks)
}

// Measures the leader again until one leads with an exact gain, which no other can then beat.
// Returns none if no candidate is left that could gain more than the cutoff.
fn pop_best<Gain: Ordered + Plain, E>(
  edit bounds: Heap<Bound<Gain>>,
  round: Size,
  cutoff: Gain?,
  measure: fn(Size) -> Gain fails E,
) -> Pick<Gain>? fails NotANumber | E {
  loop {
    leader = try bounds.peek()
    if cutoff is some(too_little) and leader.gain <= too_little { return none }

    index = leader.index
    if leader.round == round {
      pick = Pick { index, gain: leader.gain }
      bounds.pop(outranks)
      return pick
    }

    bounds.replace_first(Bound.new(index, measure(index), round), outranks)
  }
}
