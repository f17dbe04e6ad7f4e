// Checks what the calls accept as a cutoff.
import lazygreedy { select, select_until }
import sim
import tasks

type EntryPoint = select | select_until

// Selects from candidates that are their own gains, in a task that contains any panic.
fn count_picks(entry: EntryPoint, gains: [F64], limit: Size, cutoff: F64) -> Int {
  tasks.isolated(() => match entry {
    :select => select(gains, limit, (), (_, gain) => gain, (edit _, _) => {}, cutoff).picks.size
    :select_until => select_until(
      gains,
      limit,
      (),
      (_, gain) => gain,
      (edit _, _) => {},
      _ => false,
      cutoff,
    ).picks.size
  })
}

test "a cutoff that isn't a number panics, even if there's nothing to pick" {
  (entry, limit) = (each(EntryPoint.all), each(0, 2))
  sim.allow_panics(1)
  expect count_picks(entry, [1.0, 2.0], limit, 0.0 / 0.0) fails tasks.StopReport {
    reason: :panic,
    ..,
  }
}

test "any other float is a cutoff" {
  (entry, huge) = (each(EntryPoint.all), F64.infinity())
  (cutoff, expected) = each((-huge, 3), (-0.0, 2), (0.0, 2), (1.5, 1), (huge, 0))
  expect count_picks(entry, [-huge, 0.0, 1.5, huge], 4, cutoff) == expected
}

type Percent = Int where 0 <= it <= 100

fn own_gain(_state: (), gain: Int) -> Int { gain }

// Passed as it is, such a cutoff would make every gain a Percent. README.md gives this way around.
test "a cutoff of a ranged type, once widened, doesn't limit the gains" {
  percent: Percent? = each(some(10), none)
  cutoff: Int? = percent
  picks = select([40, -5, 250, 10], 4, (), own_gain, (edit _, _) => {}, cutoff).picks
  expect picks.map(pick => pick.gain) == if percent is none { [250, 40, 10, -5] } else { [250, 40] }
}
