// Checks the calls that picking within a budget makes to its user's functions, and what happens
// when one fails. The score is arbitrary, since none of this depends on diminishing returns.
import lazygreedy { BadRequirement, BudgetSelection, Pick, select_within_until }
import ./helpers { Wishes, as_required }
import ./recorder { Broken, Call, CallLog, Recorder }

type Gain = Int where -1 <= it <= 8
type Cost = Int where 0 <= it <= 5
type Budget = Int where 0 <= it <= 14
type Target = Int where 0 <= it <= 7

// A candidate lists its gain in each round, and the state lists the picks.
data Candidate { gains: [Gain; 3], cost: Cost }
type Candidates = List<Candidate> where it.size <= 6

// The cutoff is true of just one gain, so it isn't a threshold.
data Problem { candidates: Candidates, budget: Budget, target: Target, cut_gain: Gain }

fn Problem.gain(self, added: [Size], index: Size) -> Int {
  @candidates[index].gains[added.size % 3]
}

fn Problem.costs(self) -> List<Cost> { @candidates.map(candidate => candidate.cost) }
fn Problem.cost(self, picks: [Size]) -> Int { picks.sum(index => Int(@candidates[index].cost)) }

fn solve(
  problem: Problem,
  edit log: CallLog,
  required: [Int] = [],
) -> BudgetSelection<List<Size>, Int> {
  with Recorder = edit log {
    select_within_until(
      List<Size>.filled_by(problem.candidates.size, index => index),
      problem.budget,
      index => {
        Recorder.record(:cost(index))
        problem.candidates[index].cost
      },
      List<Size>(),
      (added, index) => {
        Recorder.record(:gain(added, index))
        problem.gain(added, index)
      },
      (edit added, index) => {
        Recorder.record(:add(added, index))
        added.push(index)
      },
      added => {
        Recorder.record(:is_enough(added))
        added.size >= problem.target
      },
      gain => gain == problem.cut_gain,
      required,
    )
  }
}

test "any score gets distinct picks within the budget, with their true gains" (problem: Problem) {
  var log = CallLog { breaks_at: none }
  selection = solve(problem, edit log)
  picked = selection.picks.map(pick => pick.index)
  expect selection.state == picked
  expect Set.of(picked).size == picked.size <= problem.target
  expect problem.cost(picked) == selection.spent <= problem.budget
  for round, pick in selection.picks {
    expect pick.gain == problem.gain(picked[..round], pick.index)
    expect pick.gain > 0 and pick.gain != problem.cut_gain
  }
}

// A candidate's latest gain, and the round that measured it.
data Measurement { index: Size, gain: Int, cost: Int, round: Size }

// Every cost divides 60, so the gains per cost are exact.
fn Measurement.standing(self, by_value: Bool) -> (Bool, Int, Int) {
  if by_value { (@cost == 0, @gain * 60 / max(@cost, 1), -@index) } else { (false, @gain, -@index) }
}

// The calls that one run needs. It only ever measures or picks the candidate that fits and leads
// on the latest gains, and begins with the measurements of the state after the required picks.
fn needed_by_run(
  problem: Problem,
  required: [Size],
  shared: [Measurement],
  by_value: Bool,
) -> List<Call> {
  var calls = List<Call>(), latest = copy shared, added = copy required
  while added.size < problem.target {
    room = problem.budget - problem.cost(added)
    latest.retain(last => last.cost <= room and last.gain > 0 and last.gain != problem.cut_gain)
    at = latest.find_max_by(last => last.standing(by_value)) else break
    leader = latest.remove(at)
    if leader.round < added.size {
      calls.push(:gain(added, leader.index))
      latest.push(Measurement {
        ..leader,
        gain: problem.gain(added, leader.index),
        round: added.size,
      })
    } else {
      calls.push(:add(added, leader.index))
      added.push(leader.index)
      calls.push(:is_enough(added))
    }
  }

  calls
}

fn needed_calls(problem: Problem, required: [Size]) -> List<Call> {
  var needed = List.filled_by(problem.candidates.size, index => Call.cost(index))
  for round, index in required {
    needed.push(:gain(required[..round], index))
    needed.push(:add(required[..round], index))
  }

  needed.push(:is_enough(required))
  if required.size >= problem.target { return needed }

  var shared = List<Measurement>()
  for index, candidate in problem.candidates {
    if required.has(index) or problem.cost(required) + candidate.cost > problem.budget { continue }
    needed.push(:gain(required, index))
    shared.push(Measurement {
      index,
      gain: problem.gain(required, index),
      cost: candidate.cost,
      round: required.size,
    })
  }

  needed
    + needed_by_run(problem, required, shared, true)
    + needed_by_run(problem, required, shared, false)
}

test "it makes just the calls that it needs" (problem: Problem, wishes: Wishes) {
  required = as_required(each([], wishes), problem.costs(), problem.budget)
  var log = CallLog { breaks_at: none }
  _ = solve(problem, edit log, required)
  expect log.calls == needed_calls(problem, required)
}

test "a failure of any call is passed on, and nothing is called after it" (
  problem: Problem,
  wishes: Wishes,
) {
  required = as_required(each([], wishes), problem.costs(), problem.budget)
  var full_log = CallLog { breaks_at: none }
  _ = solve(problem, edit full_log, required)
  calls = full_log.calls
  for breaks_at in 0..calls.size {
    var log = CallLog { breaks_at }
    expect solve(problem, edit log, required) fails Broken { call_number }
      and call_number == breaks_at
    expect log.calls == calls[..=breaks_at]
  }
}

// Does by hand what requiring does: adds them to the state, takes them out of the list, and then
// patches up the indexes and the amount spent.
test "any score gets the required picks, and then what a call on the others would give" (
  problem: Problem,
  wishes: Wishes,
) {
  required = as_required(wishes, problem.costs(), problem.budget)
  others = List<Size>
    .filled_by(problem.candidates.size, index => index)
    .filter(index => not required.has(index))
  rest = select_within_until(
    others,
    problem.budget - problem.cost(required),
    index => problem.candidates[index].cost,
    required,
    (added, index) => problem.gain(added, index),
    (edit added, index) => added.push(index),
    added => added.size >= problem.target,
    gain => gain == problem.cut_gain,
  )

  var picks = List<Pick<Int>>()
  for round, index in required {
    picks.push(Pick { index, gain: problem.gain(required[..round], index) })
  }

  for pick in rest.picks {
    picks.push(Pick { index: others[pick.index], gain: pick.gain })
  }

  var log = CallLog { breaks_at: none }
  selection = solve(problem, edit log, required)
  expect selection.picks == picks
  expect selection.state == rest.state
  expect selection.spent == problem.cost(required) + rest.spent
}

type AnyIndex = Int where -1 <= it <= 6
type AnyIndexes = List<AnyIndex> where it.size <= 3

test "a required list is refused just if it can't be picked, and then only costs were asked" (
  problem: Problem,
  required: AnyIndexes,
) {
  count = problem.candidates.size
  can_be_picked = required.all(index => 0 <= index < count)
    and Set.of(required).size == required.size
    and problem.cost(required.map(index => Size(index))) <= problem.budget

  var log = CallLog { breaks_at: none }
  if can_be_picked {
    expect solve(problem, edit log, required).state.starts_with(required.map(index => Size(index)))
  } else {
    expect solve(problem, edit log, required) fails BadRequirement(_)
    expect log.calls == List.filled_by(count, index => Call.cost(index))
  }
}
