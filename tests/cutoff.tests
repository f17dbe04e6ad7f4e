// Checks unusual cutoffs: odd floats, and tests that aren't a plain threshold.
import lazygreedy { Pick, select, select_until }

type EntryPoint = select | select_until

// Selects from candidates that are their own gains.
fn count_picks(entry: EntryPoint, gains: [F64], limit: Size, too_little: F64) -> Int {
  match entry {
    :select => select(
      gains,
      limit,
      (),
      (_, gain) => gain,
      (edit _, _) => {},
      gain => gain <= too_little,
    ).picks.size
    :select_until => select_until(
      gains,
      limit,
      (),
      (_, gain) => gain,
      (edit _, _) => {},
      _ => false,
      gain => gain <= too_little,
    ).picks.size
  }
}

test "a setting that isn't a number cuts nothing off" {
  (entry, limit) = (each(EntryPoint.all), each(0, 2))
  expect count_picks(entry, [-F64.infinity(), 2.0], limit, 0.0 / 0.0) == limit
}

test "any other float is a cutoff" {
  (entry, huge) = (each(EntryPoint.all), F64.infinity())
  (cutoff, expected) = each((-huge, 3), (-0.0, 2), (0.0, 2), (1.5, 1), (huge, 0))
  expect count_picks(entry, [-huge, 0.0, 1.5, huge], 4, cutoff) == expected
}

test "a test that isn't a threshold stops it, and doesn't skip a candidate" {
  picks = select([3, 2, 1], 3, (), (_, gain) => gain, (edit _, _) => {}, gain => gain == 2).picks
  expect picks.map(pick => pick.gain) == [3]
}

test "the gain that stops it may have been measured before the last pick" {
  gains = [[3, 3], [2, 1]]
  picks = select(
    gains,
    2,
    0,
    (round, row) => row[round],
    (edit round, _) => round += 1,
    gain => gain == 2,
  ).picks
  expect picks.map(pick => pick.gain) == [3]
}

// There are few gains, so that a test can be drawn as its answer for each.
type Gain = Int where 0 <= it <= 5
type Answers = [Bool; 6]

// A candidate lists its gain in each round.
fn gain_in(round: Int, gains: [Gain; 4]) -> Gain { gains[round % 4] }

data Latest { index: Size, gain: Gain, round: Size }

// Follows the rule in README.md, by searching a list for the highest latest gain.
fn picks_by_the_rule(candidates: [[Gain; 4]], is_too_little: Answers) -> List<Pick<Gain>> {
  var picks = List<Pick<Gain>>()
  var left =
    List.filled_by(candidates.size, index => Latest { index, gain: candidates[index][0], round: 0 })
  while left.find_max_by(latest => (latest.gain, -latest.index)) is some(at) {
    Latest { index, gain, round } = left[at]
    if is_too_little[gain] { break }
    if round == picks.size {
      picks.push(Pick { index, gain })
      _ = left.remove(at)
    } else {
      left[at] = Latest { index, gain: gain_in(picks.size, candidates[index]), round: picks.size }
    }
  }

  picks
}

test "any test stops it as soon as it's true of the highest latest gain" (
  candidates: List<[Gain; 4]>,
  is_too_little: Answers,
) {
  selection = select(
    candidates,
    candidates.size,
    0,
    gain_in,
    (edit round, _) => round += 1,
    gain => is_too_little[gain],
  )
  expect selection.picks == picks_by_the_rule(candidates, is_too_little)
}
