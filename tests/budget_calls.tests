// Checks the calls that picking within a budget makes to its user's functions, and what happens
// when one fails. The score is arbitrary, since none of this depends on diminishing returns.
import lazygreedy { BudgetSelection, select_within_until }

type Gain = Int where -1 <= it <= 8
type Cost = Int where 0 <= it <= 5
type Budget = Int where 0 <= it <= 14
type Target = Int where 0 <= it <= 7

// A candidate lists its gain in each round, and the state lists the picks.
data Candidate { gains: [Gain; 3], cost: Cost }
type Candidates = List<Candidate> where it.size <= 6

// The cutoff is true of just one gain, so it isn't a threshold.
data Problem { candidates: Candidates, budget: Budget, target: Target, cut_gain: Gain }

fn Problem.gain(self, added: [Size], index: Size) -> Int {
  @candidates[index].gains[added.size % 3]
}

fn Problem.cost(self, picks: [Size]) -> Int { picks.sum(index => Int(@candidates[index].cost)) }

type Call = cost(Size) | gain(List<Size>, Size) | add(List<Size>, Size) | is_enough(List<Size>)
data Broken { call_number: Size }

// This is a port because the closures of one call can't all edit the same variable.
port Recorder {
  record(call: Call) fails Broken
}

// It fails the call whose number is `breaks_at`.
type CallLog { breaks_at: Size?, calls: List<Call> = [] }

CallLog is Recorder {
  fn record(edit self, call: Call) fails Broken {
    call_number = @calls.size
    @calls.push(call)
    if @breaks_at == call_number { fail Broken { call_number } }
  }
}

fn solve(problem: Problem, edit log: CallLog) -> BudgetSelection<List<Size>, Int> {
  with Recorder = edit log {
    select_within_until(
      List<Size>.filled_by(problem.candidates.size, index => index),
      problem.budget,
      index => {
        Recorder.record(:cost(index))
        problem.candidates[index].cost
      },
      List<Size>(),
      (added, index) => {
        Recorder.record(:gain(added, index))
        problem.gain(added, index)
      },
      (edit added, index) => {
        Recorder.record(:add(added, index))
        added.push(index)
      },
      added => {
        Recorder.record(:is_enough(added))
        added.size >= problem.target
      },
      gain => gain == problem.cut_gain,
    )
  }
}

test "any score gets distinct picks within the budget, with their true gains" (problem: Problem) {
  var log = CallLog { breaks_at: none }
  selection = solve(problem, edit log)
  picked = selection.picks.map(pick => pick.index)
  expect selection.state == picked
  expect Set.of(picked).size == picked.size <= problem.target
  expect problem.cost(picked) == selection.spent <= problem.budget
  for round, pick in selection.picks {
    expect pick.gain == problem.gain(picked[..round], pick.index)
    expect pick.gain > 0 and pick.gain != problem.cut_gain
  }
}

// A candidate's latest gain, and the round that measured it.
data Measurement { index: Size, gain: Int, cost: Int, round: Size }

// Every cost divides 60, so the gains per cost are exact.
fn Measurement.standing(self, by_value: Bool) -> (Bool, Int, Int) {
  if by_value { (@cost == 0, @gain * 60 / max(@cost, 1), -@index) } else { (false, @gain, -@index) }
}

// The calls that one run needs. It only ever measures or picks the candidate that fits and leads
// on the latest gains, and begins with the measurements of the starting state.
fn needed_by_run(problem: Problem, shared: [Measurement], by_value: Bool) -> List<Call> {
  var calls = List<Call>(), latest = copy shared, added = List<Size>()
  while added.size < problem.target {
    room = problem.budget - problem.cost(added)
    latest.retain(last => last.cost <= room and last.gain > 0 and last.gain != problem.cut_gain)
    at = latest.find_max_by(last => last.standing(by_value)) else break
    leader = latest.remove(at)
    if leader.round < added.size {
      calls.push(:gain(added, leader.index))
      latest.push(Measurement {
        ..leader,
        gain: problem.gain(added, leader.index),
        round: added.size,
      })
    } else {
      calls.push(:add(added, leader.index))
      added.push(leader.index)
      calls.push(:is_enough(added))
    }
  }

  calls
}

test "it makes just the calls that it needs" (problem: Problem) {
  var needed = List.filled_by(problem.candidates.size, index => Call.cost(index))
  needed.push(:is_enough([]))

  var shared = List<Measurement>()
  for index, candidate in problem.candidates {
    if problem.target == 0 or candidate.cost > problem.budget { continue }
    needed.push(:gain([], index))
    shared.push(Measurement {
      index,
      gain: problem.gain([], index),
      cost: candidate.cost,
      round: 0,
    })
  }

  var log = CallLog { breaks_at: none }
  _ = solve(problem, edit log)
  expect log.calls
    == needed + needed_by_run(problem, shared, true) + needed_by_run(problem, shared, false)
}

test "a failure of any call is passed on, and nothing is called after it" (problem: Problem) {
  var full_log = CallLog { breaks_at: none }
  _ = solve(problem, edit full_log)
  calls = full_log.calls
  for breaks_at in 0..calls.size {
    var log = CallLog { breaks_at }
    expect solve(problem, edit log) fails Broken { call_number } and call_number == breaks_at
    expect log.calls == calls[..=breaks_at]
  }
}
