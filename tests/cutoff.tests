// Checks the floats that a cutoff can compare a gain with.
import lazygreedy { select, select_until }

type EntryPoint = select | select_until

// Selects from candidates that are their own gains.
fn count_picks(entry: EntryPoint, gains: [F64], limit: Size, too_little: F64) -> Int {
  match entry {
    :select => select(
      gains,
      limit,
      (),
      (_, gain) => gain,
      (edit _, _) => {},
      gain => gain <= too_little,
    ).picks.size
    :select_until => select_until(
      gains,
      limit,
      (),
      (_, gain) => gain,
      (edit _, _) => {},
      _ => false,
      gain => gain <= too_little,
    ).picks.size
  }
}

test "a setting that isn't a number cuts nothing off" {
  (entry, limit) = (each(EntryPoint.all), each(0, 2))
  expect count_picks(entry, [-F64.infinity(), 2.0], limit, 0.0 / 0.0) == limit
}

test "any other float is a cutoff" {
  (entry, huge) = (each(EntryPoint.all), F64.infinity())
  (cutoff, expected) = each((-huge, 3), (-0.0, 2), (0.0, 2), (1.5, 1), (huge, 0))
  expect count_picks(entry, [-huge, 0.0, 1.5, huge], 4, cutoff) == expected
}
