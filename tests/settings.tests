// Checks cutoffs that come from a setting whose type isn't that of the gains. Stet infers the type
// of the gains at each call, so the calls are written out, with named functions and inline ones.
import lazygreedy { Selection, select, select_until }
import ./helpers { add_own, listed, own_gain }

type Percent = Int where 0 <= it <= 100

fn own_percent(_total: Int, n: Percent) -> Percent { n }

// Each pick so far takes 10 off a gain.
fn penalized_gain(count: Int, n: Int) -> Int { n - 10 * count }
fn count_pick(edit count: Int, _n: Int) { count += 1 }

fn picks_and_state<Gain: Shown>(selection: Selection<Int, Gain>) -> Text {
  "{listed(selection.picks)} {selection.state}"
}

test "a setting that's none doesn't limit the gains" {
  setting: Size? = none
  named = select(
    [5, -3],
    2,
    0,
    own_gain,
    add_own,
    gain => setting is some(too_little) and gain <= too_little,
  )
  inlined = select(
    [5, -3],
    2,
    0,
    (_, n) => n,
    (edit total, n) => total += n,
    gain => setting is some(too_little) and gain <= too_little,
  )
  expect picks_and_state(named) == "[0:5 1:-3] 2"
  expect picks_and_state(inlined) == "[0:5 1:-3] 2"
}

const mixed = [40, -5, 250, 10]

test "gains may be above or below the range of the setting" {
  setting: Percent = 10
  named = select(mixed, 4, 0, own_gain, add_own, gain => gain <= setting)
  inlined = select(mixed, 4, 0, (_, n) => n, (edit total, n) => total += n, gain => gain <= setting)
  expect picks_and_state(named) == "[2:250 0:40] 290"
  expect picks_and_state(inlined) == "[2:250 0:40] 290"
}

test "gains may be above or below the range of an optional setting" {
  setting: Percent? = 10
  named = select(
    mixed,
    4,
    0,
    own_gain,
    add_own,
    gain => setting is some(too_little) and gain <= too_little,
  )
  inlined = select(
    mixed,
    4,
    0,
    (_, n) => n,
    (edit total, n) => total += n,
    gain => setting is some(too_little) and gain <= too_little,
  )
  expect picks_and_state(named) == "[2:250 0:40] 290"
  expect picks_and_state(inlined) == "[2:250 0:40] 290"
}

test "a setting doesn't limit the gains on the way to a target" {
  setting: Percent? = 10
  named = select_until(
    mixed,
    4,
    0,
    own_gain,
    add_own,
    total => total >= 250,
    gain => setting is some(too_little) and gain <= too_little,
  )
  inlined = select_until(
    mixed,
    4,
    0,
    (_, n) => n,
    (edit total, n) => total += n,
    total => total >= 250,
    gain => setting is some(too_little) and gain <= too_little,
  )
  expect picks_and_state(named) == "[2:250] 250"
  expect picks_and_state(inlined) == "[2:250] 250"
}

test "a gain may leave the range of the setting after a pick" {
  setting: Size = 1
  named = select([9, 8, 7], 3, 0, penalized_gain, count_pick, gain => gain <= setting)
  inlined = select(
    [9, 8, 7],
    3,
    0,
    (count, n) => n - 10 * count,
    (edit count, _) => count += 1,
    gain => gain <= setting,
  )
  expect picks_and_state(named) == "[0:9] 1"
  expect picks_and_state(inlined) == "[0:9] 1"
}

test "the setting may be outside the range of the gains" {
  percents: List<Percent> = [5, 0]
  (setting, expected) = each((-1, "[0:5 1:0] 5"), (200, "[] 0"))
  named =
    select(percents, 2, 0, own_percent, (edit total, n) => total += n, gain => gain <= setting)
  inlined =
    select(percents, 2, 0, (_, n) => n, (edit total, n) => total += n, gain => gain <= setting)
  expect picks_and_state(named) == expected
  expect picks_and_state(inlined) == expected
}

test "only a cutoff leaves out the picks that add nothing" {
  expect picks_and_state(select([0, 3, -2], 3, 0, own_gain, add_own)) == "[1:3 0:0 2:-2] 1"
  expect picks_and_state(select([0, 3, -2], 3, 0, (_, n) => n, add_own)) == "[1:3 0:0 2:-2] 1"
  expect picks_and_state(select([0, 3, -2], 3, 0, own_gain, add_own, cutoff: gain => gain <= 0))
    == "[1:3] 3"
  expect picks_and_state(select([0, 3, -2], 3, 0, (_, n) => n, add_own, cutoff: gain => gain <= 0))
    == "[1:3] 3"
}

const low: Percent = 10

fn is_low(gain: Int) -> Bool { gain <= low }

test "a named test that takes the type of the gains doesn't limit them" {
  selection = select(mixed, 4, 0, (_, n) => n, (edit total, n) => total += n, is_low)
  expect picks_and_state(selection) == "[2:250 0:40] 290"
}

test "a setting may be an integer of another width or sign" {
  (byte, unsigned) = (u8(10), u64(10))
  expect picks_and_state(select(mixed, 4, 0, own_gain, add_own, gain => gain <= byte))
    == "[2:250 0:40] 290"
  expect picks_and_state(select(mixed, 4, 0, own_gain, add_own, gain => gain <= unsigned))
    == "[2:250 0:40] 290"
}

type Limit = Int where 0 <= it <= 9

// What plain greedy selection by `penalized_gain` gives, up to the first pick that would gain
// no more than the setting. The penalty is the same for all, so it never changes their order.
fn plain_greedy(values: [Int], limit: Size, setting: Int?) -> Text {
  var picks = List<Text>()
  order = List.filled_by(values.size, index => index).sorted_by(index => -values[index])
  for count, index in order.first_items(limit) {
    gain = penalized_gain(count, values[index])
    if setting is some(too_little) and gain <= too_little { break }
    picks.push("{index}:{gain}")
  }

  "[{picks.join(" ")}] {picks.size}"
}

test "any setting of a narrow type gives plain greedy's picks" (
  drawn: List<i32>,
  limit: Limit,
  size: Size,
  percent: Percent,
) {
  values = drawn.map(n => Int(n))
  by_size = select(values, limit, 0, penalized_gain, count_pick, gain => gain <= size)
  expect picks_and_state(by_size) == plain_greedy(values, limit, size)

  by_percent = select(
    values,
    limit,
    0,
    (count, n) => n - 10 * count,
    (edit count, _) => count += 1,
    gain => gain <= percent,
  )
  expect picks_and_state(by_percent) == plain_greedy(values, limit, percent)

  until = select_until(
    values,
    9,
    0,
    (count, n) => n - 10 * count,
    (edit count, _) => count += 1,
    count => count >= limit,
    gain => gain <= size,
  )
  expect picks_and_state(until) == plain_greedy(values, limit, size)
}

test "any optional setting of a narrow type gives plain greedy's picks" (
  drawn: List<i32>,
  limit: Limit,
  size: Size?,
  percent: Percent?,
) {
  values = drawn.map(n => Int(n))
  by_size = select(
    values,
    limit,
    0,
    (count, n) => n - 10 * count,
    (edit count, _) => count += 1,
    gain => size is some(too_little) and gain <= too_little,
  )
  expect picks_and_state(by_size) == plain_greedy(values, limit, size)

  by_percent = select_until(
    values,
    9,
    0,
    penalized_gain,
    count_pick,
    count => count >= limit,
    gain => percent is some(too_little) and gain <= too_little,
  )
  expect picks_and_state(by_percent) == plain_greedy(values, limit, percent)
}

test "any Int setting gives plain greedy's picks for narrow gains" (
  percents: List<Percent>,
  setting: Int?,
) {
  picks = select(
    percents,
    percents.size,
    0,
    own_percent,
    (edit total, n) => total += n,
    gain => setting is some(too_little) and gain <= too_little,
  ).picks
  above = percents.filter(n => not (setting is some(too_little) and n <= too_little))
  expect picks.map(pick => Int(pick.gain)) == above.map(n => Int(n)).sorted().reversed()
}
