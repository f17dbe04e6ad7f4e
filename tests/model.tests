// Compares the package with plain greedy selection and with the best possible choice, on generated
// problems.
import lazygreedy { Pick, select, select_until }
import ./sensor_score { Reading, Readings, Sensor, Target, add, gain, no_readings, score }

type Limit = Int where 0 <= it <= 12
type Cutoff = Int where -1 <= it <= 8

// Measures every remaining candidate for each pick.
fn plain_greedy(sensors: [Sensor], limit: Size, start: Readings) -> List<Pick<Int>> {
  var state = start, picks = List<Pick<Int>>()
  while picks.size < limit {
    var best: Pick<Int>? = none
    for index, sensor in sensors {
      if picks.any(pick => pick.index == index) { continue }
      if best is some(leader) and leader.gain >= gain(state, sensor) { continue }
      best = Pick { index, gain: gain(state, sensor) }
    }

    pick = best else break
    add(edit state, sensors[pick.index])
    picks.push(pick)
  }

  picks
}

// Tries every choice of up to `limit` sensors.
fn best_possible(sensors: [Sensor], limit: Int, state: Readings) -> Int {
  if limit == 0 or sensors.is_empty() { return score(state) }
  var with_first = copy state
  add(edit with_first, sensors[0])
  max(best_possible(sensors[1..], limit - 1, with_first), best_possible(sensors[1..], limit, state))
}

test "it picks what plain greedy would" (sensors: List<Sensor>, limit: Limit, start: Readings) {
  selection = select(sensors, limit, start, gain, add)
  expect selection.picks == plain_greedy(sensors, limit, start)
  expect score(selection.state) == score(start) + selection.picks.sum(pick => pick.gain)
}

test "raising the limit only extends the list" (sensors: List<Sensor>, limit: Limit) {
  all = select(sensors, sensors.size, no_readings, gain, add).picks
  expect select(sensors, limit, no_readings, gain, add).picks == all.first_items(limit)
}

test "a cutoff keeps just the picks that gain more" (sensors: List<Sensor>, cutoff: Reading) {
  all = plain_greedy(sensors, sensors.size, no_readings)
  selection = select(sensors, sensors.size, no_readings, gain, add, cutoff: n => n <= cutoff)
  expect selection.picks == all.filter(pick => pick.gain > cutoff)
  expect score(selection.state) == selection.picks.sum(pick => pick.gain)
}

test "it stops at the limit, the target or the cutoff, whichever comes first" (
  sensors: List<Sensor>,
  limit: Limit,
  start: Readings,
  target: Target,
  cutoff: Cutoff?,
) {
  var picks = List<Pick<Int>>(), state = start
  for pick in plain_greedy(sensors, limit, start) {
    if score(state) >= target or (cutoff is some(too_little) and pick.gain <= too_little) { break }
    add(edit state, sensors[pick.index])
    picks.push(pick)
  }

  selection = select_until(
    sensors,
    limit,
    start,
    gain,
    add,
    best => score(best) >= target,
    n => cutoff is some(too_little) and n <= too_little,
  )
  expect selection.picks == picks
  expect selection.state == state
}

test "it reaches 63 percent of the best possible" (sensors: [Sensor; 9], limit: Limit) {
  reached = score(select(sensors, limit, no_readings, gain, add).state)
  expect 100 * reached >= 63 * best_possible(sensors, limit, no_readings)
}

data Measurement { round: Size, index: Size, gain: Int }

test "every measurement is needed" (sensors: List<Sensor>, limit: Limit) {
  var log = List<Measurement>()
  picks = select(
    List.filled_by(sensors.size, index => index),
    limit,
    List<Int>(),
    (added, index) => {
      var state = no_readings
      for earlier in added { add(edit state, sensors[earlier]) }
      log.push(Measurement { round: added.size, index, gain: gain(state, sensors[index]) })
      gain(state, sensors[index])
    },
    (edit added, index) => added.push(index),
  ).picks

  for at, measured in log {
    expect measured.round < picks.size
    expect not picks[..measured.round].any(pick => pick.index == measured.index)

    // Its last gain came from an earlier round, and would have won this one.
    previous = log[..at].last_where(other => other.index == measured.index) else continue
    winner = picks[measured.round]
    expect previous.round < measured.round
    expect (previous.gain, -previous.index) >= (winner.gain, -winner.index)
  }
}

// This score meets none of the conditions, since its gains rise, fall and go below zero.
fn erratic_gain(round: Int, gains: [i8; 4]) -> i8 { gains[round % 4] }

test "any score gets distinct picks with their true gains" (items: List<[i8; 4]>, limit: Limit) {
  picks = select(items, limit, 0, erratic_gain, (edit round, _) => round += 1).picks
  expect picks.size == min(limit, items.size)
  expect Set.of(picks.map(pick => pick.index)).size == picks.size
  for round, pick in picks { expect pick.gain == erratic_gain(round, items[pick.index]) }

  all = select(items, items.size, 0, erratic_gain, (edit round, _) => round += 1).picks
  expect picks == all.first_items(limit)
}
