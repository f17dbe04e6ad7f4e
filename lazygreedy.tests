// In these tests a candidate is a word, and the score is the number of different letters covered.
fn new_letters(covered: Set<u8>, word: Str) -> Int {
  Set.of(word.bytes).count(letter => not covered.has(letter))
}

fn cover(edit covered: Set<u8>, word: Str) { covered.extend(word.bytes) }

fn as_pairs<Gain: Plain>(picks: [Pick<Gain>]) -> List<(Int, Gain)> {
  picks.map(pick => (Int(pick.index), pick.gain))
}

fn pick_words(words: [Str], limit: Size, cutoff: Int? = none) -> List<(Int, Int)> {
  as_pairs(
    select(
      words,
      limit,
      Set<u8>(),
      new_letters,
      cover,
      gain => cutoff is some(too_little) and gain <= too_little,
    ).picks
  )
}

test "picks come in order, each with what it added to those before it" {
  expect pick_words(["abc", "abcd", "de", "efg"], 3) == [(1, 4), (3, 3), (0, 0)]
}

test "a tie goes to the earlier candidate" {
  expect pick_words(["ab", "cd", "ef"], 3) == [(0, 2), (1, 2), (2, 2)]
}

test "a tie goes to the earlier candidate even if a later one used to gain more" {
  expect pick_words(["xy", "abzw", "abcde"], 2) == [(2, 5), (0, 2)]
}

test "a limit beyond the candidates picks each of them once" {
  expect pick_words(["a", "a"], 1 << 56) == [(0, 1), (1, 0)]
  expect pick_words([], 5) == []
}

test "gains count from the starting state, and the final state has every pick" {
  words: List<Str> = ["abc", "de", "cf"]
  selection = select(words, 2, Set.of("ab".bytes), new_letters, cover)
  expect as_pairs(selection.picks) == [(1, 2), (2, 2)]
  expect selection.state == Set.of("abcdef".bytes)
}

// Lists the words that a selection measures, in order.
fn measured_words(words: [Str], limit: Size, cutoff: Int? = none) -> List<Text> {
  var measured = List<Text>()
  _ = select(
    words,
    limit,
    Set<u8>(),
    (covered, word) => {
      measured.push(word)
      new_letters(covered, word)
    },
    cover,
    gain => cutoff is some(too_little) and gain <= too_little,
  )

  measured
}

test "only candidates that could still win are measured again" {
  words: List<Str> = ["abcde", "abcf", "xyz", "q"]
  expect measured_words(words, 0) == []
  expect measured_words(words, 1) == ["abcde", "abcf", "xyz", "q"]
  expect measured_words(words, 2) == ["abcde", "abcf", "xyz", "q", "abcf", "xyz"]
}

test "a cutoff leaves out the picks that gain no more than it" {
  words: List<Str> = ["abc", "abcd", "de", "efg"]
  expect pick_words(words, 4, cutoff: 0) == [(1, 4), (3, 3)]
  expect pick_words(words, 4, cutoff: 3) == [(1, 4)]
  expect pick_words(words, 4, cutoff: 4) == []
}

test "a candidate that has fallen to the cutoff isn't measured again" {
  expect measured_words(["abcd", "abc", "xy"], 3, cutoff: 2) == ["abcd", "abc", "xy", "abc"]
}

test "it stops with the pick that reaches a target, and measures nothing after it" {
  words: List<Str> = ["ab", "cde", "f"]
  (target, expected_picks, expected_measurements) = each((0, 0, 0), (3, 1, 3), (4, 2, 4), (9, 3, 5))
  var measurements = 0
  selection = select_until(
    words,
    3,
    Set<u8>(),
    (covered, word) => {
      measurements += 1
      new_letters(covered, word)
    },
    cover,
    covered => covered.size >= target,
  )

  expect as_pairs(selection.picks) == pick_words(words, expected_picks)
  expect measurements == expected_measurements
}

test "with a target and a cutoff, whichever comes first stops it" {
  words: List<Str> = ["ab", "cde", "f"]
  (target, cutoff, expected_picks) = each((0, 0, 0), (3, 0, 1), (5, 1, 2), (9, 2, 1), (9, 3, 0))
  selection = select_until(
    words,
    3,
    Set<u8>(),
    new_letters,
    cover,
    covered => covered.size >= target,
    gain => gain <= cutoff,
  )

  expect as_pairs(selection.picks) == pick_words(words, expected_picks)
}

type Broken = in_gain | in_add

test "a failure of either function is passed on" {
  broken = each(Broken.all)
  expect select(
    [1, 2],
    2,
    0,
    (total, n) => {
      if total > 0 and broken is :in_gain { fail broken }
      n
    },
    (edit total, n) => {
      if broken is :in_add { fail broken }
      total += n
    },
  ) fails Broken(problem) and problem == broken
}

test "a failure of `is_enough` is passed on, whenever it's asked" {
  breaks_at = each(0, 2)
  expect select_until(
    [1, 2],
    2,
    0,
    (_, n) => n,
    (edit total, n) => total += n,
    total => {
      if total == breaks_at { fail NoData {} }
      false
    },
  ) fails NoData {}
}

// Each candidate lists its gain in the first round and in the second.
fn pick_floats(gains: [[F64; 2]]) -> List<(Int, F64)> {
  as_pairs(select(gains, 2, 0, (round, row) => row[round], (edit round, _) => round += 1).picks)
}

test "a gain that isn't a number is refused, whenever it's measured" {
  nan = 0.0 / 0.0
  expect pick_floats([[2.0, 2.0], [nan, 1.0]]) fails NotANumber { index: 1 }
  expect pick_floats([[1.0, nan], [2.0, 2.0]]) fails NotANumber { index: 0 }
  expect "{NotANumber { index: 7 }}" == "the gain of candidate 7 isn't a number"
}

// The candidate whose gain is 1.0 gains NaN after any pick.
fn spoiled_gain(total: F64, gain: F64) -> F64 {
  if total > 0.0 and gain == 1.0 { F64.nan() } else { gain }
}

test "a NaN that's never measured isn't refused" {
  gains = [3.0, 2.0, 1.0]
  two = select(gains, 2, 0.0, spoiled_gain, (edit total, gain) => total += gain)
  expect as_pairs(two.picks) == [(0, 3.0), (1, 2.0)]
  expect select(gains, 3, 0.0, spoiled_gain, (edit total, gain) => total += gain) fails NotANumber {
    index: 2,
  }
}

test "infinite gains and both zeros are ranked like other numbers" {
  huge = F64.infinity()
  expect pick_floats([[1.0, 1.0], [huge, huge], [huge, 0.5]]) == [(1, huge), (0, 1.0)]
  expect pick_floats([[-huge, -huge], [-0.0, -0.0], [0.0, 0.0]]) == [(1, 0.0), (2, 0.0)]
}

test "a gain that rises by a rounding error is reported as it was measured" {
  expect pick_floats([[1.0, 1.0], [0.3, 0.1 + 0.2]]) == [(0, 1.0), (1, 0.1 + 0.2)]
}

test "a gain that rises by a rounding error doesn't bring on the cutoff" {
  gains = [[0.3, 0.3], [0.3, 0.1 + 0.2]]
  selection = select(
    gains,
    2,
    0,
    (round, row) => row[round],
    (edit round, _) => round += 1,
    gain => gain <= 0.0,
  )
  expect as_pairs(selection.picks) == [(0, 0.3), (1, 0.1 + 0.2)]
}

type NoData {}
type NoRoom {}

fn gain_or_fail(_total: Int, n: Int) -> Int {
  if n < 0 { fail NoData {} } else { n }
}

fn add_or_fail(edit total: Int, n: Int) {
  if n > 9 { fail NoRoom {} }
  total += n
}

test "the functions can fail in different ways" {
  expect select([1, -1], 1, 0, gain_or_fail, add_or_fail) fails NoData {}
  expect select([1, 10], 1, 0, gain_or_fail, add_or_fail) fails NoRoom {}
}

// The proofs take the state to be an Int, and a gain to be an Int or an F64.
unique type Ledger { entries: List<Int> }

test "the state can be of a type that can't be copied" {
  selection = select(
    [1, 3, 2],
    2,
    Ledger { entries: [] },
    (_, n) => n,
    (edit ledger, n) => ledger.entries.push(n),
  )
  expect selection.state.entries == [3, 2]
}

fn pick_tuples(gains: [(Int, F64)], cutoff: (Int, F64)? = none) -> List<Int> {
  select(
    gains,
    gains.size,
    (),
    (_, gain) => gain,
    (edit _, _) => {},
    gain => cutoff is some(too_little) and gain <= too_little,
  ).picks.map(pick => Int(pick.index))
}

test "a gain can be a tuple, and a NaN inside it is refused" {
  expect pick_tuples([(1, 9.0), (2, 0.5), (2, 1.5), (2, 0.5)]) == [2, 1, 3, 0]
  expect pick_tuples([(1, 9.0), (2, 0.5), (2, 1.5)], cutoff: (2, 0.5)) == [2]
  expect pick_tuples([(2, 1.0), (1, 0.0 / 0.0)]) fails NotANumber { index: 1 }
}
