// Which of the two runs within a budget is returned.

part of lazygreedy

fn better_run<State: Owned, Gain: Amount>(
  take by_value: Run<State, Gain>,
  take by_gain: Run<State, Gain>,
  required_count: Size,
) -> Run<State, Gain> {
  claim identical(result, old by_value) or identical(result, old by_gain)

  if by_value.is_enough != by_gain.is_enough {
    return if by_gain.is_enough { by_gain } else { by_value }
  }

  if by_value.spent == by_gain.spent {
    gains_more = by_gain.own_total(required_count) > by_value.own_total(required_count)
    return if gains_more { by_gain } else { by_value }
  }

  (cheaper, dearer) = if by_value.spent < by_gain.spent {
    (by_value, by_gain)
  } else {
    (by_gain, by_value)
  }

  if cheaper.is_enough { return cheaper }

  // The dearer run has to have gained something for the extra that it spent.
  is_worth_it =
    Gain.Wide.is_clearly_more(dearer.own_total(required_count), cheaper.own_total(required_count))
  if is_worth_it { dearer } else { cheaper }
}

// The required picks' gains are left out, since they may be negative, or be floats so large that
// the others would be rounded away.
fn Run.own_total<State, Gain: Amount>(self, required_count: Size) -> TotalOf<Gain.Wide> {
  Gain.Wide.total(@selection.picks[required_count..].map(pick => pick.gain.widened()))
}
