// Checks which floats both calls accept as a cutoff.
import lazygreedy { select, select_until }
import sim
import tasks

type EntryPoint = select | select_until

// Selects from candidates that are their own gains, in a task that contains any panic.
fn count_picks(entry: EntryPoint, gains: [F64], limit: Size, cutoff: F64) -> Int {
  tasks.isolated(() => match entry {
    :select => select(gains, limit, (), (_, gain) => gain, (edit _, _) => {}, cutoff).picks.size
    :select_until => select_until(
      gains,
      limit,
      (),
      (_, gain) => gain,
      (edit _, _) => {},
      _ => false,
      cutoff,
    ).picks.size
  })
}

test "a cutoff that isn't a number panics, even if there's nothing to pick" {
  (entry, limit) = (each(EntryPoint.all), each(0, 2))
  sim.allow_panics(1)
  expect count_picks(entry, [1.0, 2.0], limit, 0.0 / 0.0) fails tasks.StopReport {
    reason: :panic,
    ..,
  }
}

test "any other float is a cutoff" {
  (entry, huge) = (each(EntryPoint.all), F64.infinity())
  (cutoff, expected) = each((-huge, 3), (-0.0, 2), (0.0, 2), (1.5, 1), (huge, 0))
  expect count_picks(entry, [-huge, 0.0, 1.5, huge], 4, cutoff) == expected
}
