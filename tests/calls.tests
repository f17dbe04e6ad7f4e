// Checks the calls that a selection makes to its user's functions, and what happens when one fails.
// The score is arbitrary, since none of this depends on diminishing returns.
import lazygreedy { Pick, select_until }
import ./recorder { Broken, Call, CallLog, Recorder }

type Limit = Int where 0 <= it <= 6

// A candidate lists its gain in each round, and the state lists the picks.
type Candidates = List<[i8; 4]> where it.size <= 6

data Problem { candidates: Candidates, limit: Limit, target: Limit, cutoff: i8? }

fn solve(problem: Problem, edit log: CallLog) -> List<Pick<i8>> {
  with Recorder = edit log {
    select_until(
      List<Size>.filled_by(problem.candidates.size, index => index),
      problem.limit,
      List<Size>(),
      (added, index) => {
        Recorder.record(:gain(added, index))
        problem.candidates[index][added.size % 4]
      },
      (edit added, index) => {
        Recorder.record(:add(added, index))
        added.push(index)
      },
      added => {
        Recorder.record(:is_enough(added))
        added.size >= problem.target
      },
      gain => problem.cutoff is some(too_little) and gain <= too_little,
    ).picks
  }
}

test "each pick is added once, in order, and nothing else is" (problem: Problem) {
  var log = CallLog { breaks_at: none }
  picked = solve(problem, edit log).map(pick => pick.index)
  expect log.calls.filter(call => call is :add(_, _))
    == List.filled_by(picked.size, round => Call.add(picked[..round], picked[round]))
}

test "`is_enough` is asked first for each pick, and only then" (problem: Problem) {
  var log = CallLog { breaks_at: none }
  _ = solve(problem, edit log)
  calls = log.calls
  for at, call in calls {
    expect (call is :is_enough(_)) == (at == 0 or calls[at - 1] is :add(_, _))
  }
}

test "a failure of any call is passed on, and nothing is called after it" (problem: Problem) {
  var full_log = CallLog { breaks_at: none }
  _ = solve(problem, edit full_log)
  calls = full_log.calls
  for breaks_at in 0..calls.size {
    var log = CallLog { breaks_at }
    expect solve(problem, edit log) fails Broken { call_number } and call_number == breaks_at
    expect log.calls == calls[..=breaks_at]
  }
}

// A candidate's latest gain, and the round that measured it.
data Measurement { gain: i8, round: Size }

test "a candidate is only measured or picked while its latest gain leads" (problem: Problem) {
  var log = CallLog { breaks_at: none }
  _ = solve(problem, edit log)

  var latest = Map<Size, Measurement>(), round: Size = 0
  for call in log.calls {
    match call {
      :gain(_, index) => {
        if round == 0 {
          expect index == latest.size
        } else {
          expect leads(latest, index, problem.cutoff) and latest[index].round < round
        }

        latest[index] = Measurement { gain: problem.candidates[index][round % 4], round }
      }
      :add(_, index) => {
        expect leads(latest, index, problem.cutoff) and latest[index].round == round
        expect latest.size == problem.candidates.size - round
        _ = latest.swap_remove(index)
        round += 1
      }
      :is_enough(_) => {}
      :cost(_) => panic("a call with a limit has no costs")
    }
  }
}

test "it only stops early once every latest gain is at or below the cutoff" (problem: Problem) {
  var log = CallLog { breaks_at: none }
  picks = solve(problem, edit log)
  if picks.size == min(problem.limit, problem.target) { return }

  for index, gains in problem.candidates {
    if picks.any(pick => pick.index == index) { continue }
    last_call = log.calls.find_last_where(call => call is :gain(_, measured) and measured == index)
      else panic("not measured")
    round = log.calls[..last_call].count(call => call is :add(_, _))
    expect problem.cutoff is some(too_little) and gains[round % 4] <= too_little
  }
}

// The candidate is still left, is above the cutoff, and would win on the latest gains.
fn leads(latest: Map<Size, Measurement>, index: Size, cutoff: i8?) -> Bool {
  own = latest.get(index) else return false
  if cutoff is some(too_little) and own.gain <= too_little { return false }
  latest.all((other_index, other) => (own.gain, -index) >= (other.gain, -other_index))
}
