// Compares picking within a budget with two runs that measure everything for each pick, and with
// the best possible choice, on generated problems.
import lazygreedy { Pick, select_within, select_within_until }
import ./helpers { Wishes, as_required }
import ./sensor_score { Readings, Sensor, Target, add, cost_of, gain, no_readings, score }

type Budget = Int where 0 <= it <= 14
type Cutoff = Int where -1 <= it <= 5

data Problem {
  sensors: List<Sensor>,
  budget: Budget,
  start: Readings?,
  target: Target?,
  cutoff: Cutoff?,
}

data Outcome { picks: List<Pick<Int>>, state: Readings, spent: Int }

fn Problem.is_enough(self, state: Readings) -> Bool {
  @target is some(target) and score(state) >= target
}

fn Problem.cuts_off(self, gained: Int) -> Bool {
  @cutoff is some(too_little) and gained <= too_little
}

fn is_better_value(gained: Int, cost: Int, other_gained: Int, other_cost: Int) -> Bool {
  if cost == 0 and other_cost == 0 { return gained > other_gained }
  gained * other_cost > other_gained * cost
}

fn plain_run(problem: Problem, required: [Size], by_value: Bool) -> Outcome {
  var run = Outcome { picks: [], state: problem.start else no_readings, spent: 0 }
  for index in required {
    sensor = problem.sensors[index]
    run.picks.push(Pick { index, gain: gain(run.state, sensor) })
    add(edit run.state, sensor)
    run.spent += sensor.cost
  }

  while not problem.is_enough(run.state) {
    var best: Pick<Int>? = none
    for index, sensor in problem.sensors {
      if run.picks.any(pick => pick.index == index) { continue }
      if run.spent + sensor.cost > problem.budget { continue }
      gained = gain(run.state, sensor)
      if gained <= 0 or problem.cuts_off(gained) { continue }
      if best is some(leader) {
        leader_cost = problem.sensors[leader.index].cost
        if by_value and not is_better_value(gained, sensor.cost, leader.gain, leader_cost) {
          continue
        }

        if not by_value and gained <= leader.gain { continue }
      }

      best = Pick { index, gain: gained }
    }

    pick = best else break
    add(edit run.state, problem.sensors[pick.index])
    run.picks.push(pick)
    run.spent += problem.sensors[pick.index].cost
  }

  run
}

fn plain_outcome(problem: Problem, required: [Size] = []) -> Outcome {
  (by_value, by_gain) = (plain_run(problem, required, true), plain_run(problem, required, false))
  cheaper = if by_gain.spent < by_value.spent { by_gain } else { by_value }
  richer = if score(by_gain.state) > score(by_value.state) { by_gain } else { by_value }
  match (problem.is_enough(by_value.state), problem.is_enough(by_gain.state)) {
    (true, false) => by_value
    (false, true) => by_gain
    (true, true) => if by_value.spent != by_gain.spent { cheaper } else { richer }
    (false, false) => if score(by_value.state) != score(by_gain.state) { richer } else { cheaper }
  }
}

test "it gives what the two plain runs would" (problem: Problem) {
  selection = select_within_until(
    problem.sensors,
    problem.budget,
    cost_of,
    problem.start else no_readings,
    gain,
    add,
    state => problem.is_enough(state),
    gained => problem.cuts_off(gained),
  )

  outcome = Outcome { picks: selection.picks, state: selection.state, spent: selection.spent }
  expect outcome == plain_outcome(problem)
}

// Division rounds small whole numbers' equal quotients alike, and keeps their other quotients
// apart.
test "it gives the same with float gains" (problem: Problem) {
  selection = select_within(
    problem.sensors,
    problem.budget,
    cost_of,
    problem.start else no_readings,
    (state, sensor) => F64(gain(state, sensor)),
    add,
    gained => problem.cuts_off(Int(gained)),
  )

  picks = selection.picks.map(pick => Pick { index: pick.index, gain: Int(pick.gain) })
  outcome = Outcome { picks, state: selection.state, spent: selection.spent }
  expect outcome == plain_outcome(Problem { ..problem, target: none })
}

test "it gives the same with huge gains and costs" (problem: Problem) {
  (gain_unit, cost_unit) = (i128.max_value() / 20, Int.max_value() / 14)
  selection = select_within_until(
    problem.sensors,
    problem.budget * cost_unit,
    sensor => sensor.cost * cost_unit,
    problem.start else no_readings,
    (state, sensor) => gain(state, sensor) * gain_unit,
    add,
    state => problem.is_enough(state),
    gained => problem.cuts_off(Int(gained / gain_unit)),
  )

  picks = selection.picks.map(pick => Pick { index: pick.index, gain: Int(pick.gain / gain_unit) })
  outcome = Outcome { picks, state: selection.state, spent: selection.spent / cost_unit }
  expect outcome == plain_outcome(problem)
}

test "it gives what the two plain runs would, after the required sensors" (
  problem: Problem,
  wishes: Wishes,
) {
  required = as_required(wishes, problem.sensors.map(cost_of), problem.budget)
  selection = select_within_until(
    problem.sensors,
    problem.budget,
    cost_of,
    problem.start else no_readings,
    gain,
    add,
    state => problem.is_enough(state),
    gained => problem.cuts_off(gained),
    required,
  )

  outcome = Outcome { picks: selection.picks, state: selection.state, spent: selection.spent }
  expect outcome == plain_outcome(problem, required)
}

// Tries every choice of sensors that fits in the budget.
fn best_possible(sensors: [Sensor], budget: Int, state: Readings) -> Int {
  first = sensors.first() else return score(state)
  without_first = best_possible(sensors[1..], budget, state)
  if first.cost > budget { return without_first }

  var with_first = copy state
  add(edit with_first, first)
  max(without_first, best_possible(sensors[1..], budget - first.cost, with_first))
}

test "it reaches 40 percent of the best possible" (sensors: [Sensor; 8], budget: Budget) {
  reached = score(select_within(sensors, budget, cost_of, no_readings, gain, add).state)
  expect 100 * reached >= 40 * best_possible(sensors, budget, no_readings)
}

test "after the required sensors, it adds 40 percent of the most that the others could" (
  sensors: [Sensor; 8],
  budget: Budget,
  wishes: Wishes,
) {
  required = as_required(wishes, sensors.map(cost_of), budget)
  var state = no_readings, room = Int(budget), others = List<Sensor>()
  for index, sensor in sensors {
    if required.has(index) {
      add(edit state, sensor)
      room -= sensor.cost
    } else {
      others.push(sensor)
    }
  }

  selection = select_within(sensors, budget, cost_of, no_readings, gain, add, required: required)
  added = score(selection.state) - score(state)
  expect 100 * added >= 40 * (best_possible(others, room, state) - score(state))
}
