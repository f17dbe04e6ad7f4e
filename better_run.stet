// Which of the two runs within a budget is returned.

part of lazygreedy

// Only the picks from round `first` on are the runs' own. The gains before that are left out, since
// they may be negative, or be floats so large that the others would be rounded away.
fn is_better<State, Gain: Amount>(a: Run<State, Gain>, b: Run<State, Gain>, first: Size) -> Bool {
  if a.is_enough != b.is_enough { return a.is_enough }

  a_total = Gain.Wide.total(a.selection.picks[first..].map(pick => pick.gain.widened()))
  b_total = Gain.Wide.total(b.selection.picks[first..].map(pick => pick.gain.widened()))
  if a.spent == b.spent { return a_total > b_total }
  if a.is_enough { return a.spent < b.spent }

  // The dearer run has to have gained something for the extra that it spent.
  if a.spent > b.spent {
    Gain.Wide.is_clearly_more(a_total, b_total)
  } else {
    not Gain.Wide.is_clearly_more(b_total, a_total)
  }
}
