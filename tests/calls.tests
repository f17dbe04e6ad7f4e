// Checks the calls that a selection makes to its user's functions, and what happens when one fails.
// The score is arbitrary, since none of this depends on diminishing returns.
import lazygreedy { Pick, select_until }

type Limit = Int where 0 <= it <= 6

// A candidate lists its gain in each round, and the state is the number of picks.
type Candidates = List<[i8; 4]> where it.size <= 6

data Problem { candidates: Candidates, limit: Limit, target: Limit, cutoff: i8? }
type Call = gain(Size) | add(Size) | is_enough
data Broken { call_number: Size }

// This is a port because the closures of one call can't all edit the same variable.
port Recorder {
  record(call: Call) fails Broken
}

// It fails the call whose number is `breaks_at`.
type CallLog { breaks_at: Size?, calls: List<Call> = [] }

CallLog is Recorder {
  fn record(edit self, call: Call) fails Broken {
    call_number = @calls.size
    @calls.push(call)
    if @breaks_at == call_number { fail Broken { call_number } }
  }
}

fn solve(problem: Problem, edit log: CallLog) -> List<Pick<i8>> {
  with Recorder = edit log {
    select_until(
      List.filled_by(problem.candidates.size, index => index),
      problem.limit,
      0,
      (round, index) => {
        Recorder.record(:gain(index))
        problem.candidates[index][round % 4]
      },
      (edit round, index) => {
        Recorder.record(:add(index))
        round += 1
      },
      round => {
        Recorder.record(:is_enough)
        round >= problem.target
      },
      gain => problem.cutoff is some(too_little) and gain <= too_little,
    ).picks
  }
}

test "each pick is added once, in order, and nothing else is" (problem: Problem) {
  var log = CallLog { breaks_at: none }
  picks = solve(problem, edit log)
  expect log.calls.filter(call => call is :add(_)) == picks.map(pick => Call.add(pick.index))
}

test "`is_enough` is asked first for each pick, and only then" (problem: Problem) {
  var log = CallLog { breaks_at: none }
  _ = solve(problem, edit log)
  calls = log.calls
  for at, call in calls {
    expect (call is :is_enough) == (at == 0 or calls[at - 1] is :add(_))
  }
}

test "a failure of any call is passed on, and nothing is called after it" (problem: Problem) {
  var full_log = CallLog { breaks_at: none }
  _ = solve(problem, edit full_log)
  calls = full_log.calls
  for breaks_at in 0..calls.size {
    var log = CallLog { breaks_at }
    expect solve(problem, edit log) fails Broken { call_number } and call_number == breaks_at
    expect log.calls == calls[..=breaks_at]
  }
}

// A candidate's latest gain, and the round that measured it.
data Measurement { gain: i8, round: Size }

test "a candidate is only measured or picked while its latest gain leads" (problem: Problem) {
  var log = CallLog { breaks_at: none }
  _ = solve(problem, edit log)

  var latest = Map<Size, Measurement>(), round: Size = 0
  for call in log.calls {
    match call {
      :gain(index) => {
        if round == 0 {
          expect index == latest.size
        } else {
          expect leads(latest, index, problem.cutoff) and latest[index].round < round
        }

        latest[index] = Measurement { gain: problem.candidates[index][round % 4], round }
      }
      :add(index) => {
        expect leads(latest, index, problem.cutoff) and latest[index].round == round
        expect latest.size == problem.candidates.size - round
        _ = latest.swap_remove(index)
        round += 1
      }
      :is_enough => {}
    }
  }
}

test "it only stops early once every latest gain is at or below the cutoff" (problem: Problem) {
  var log = CallLog { breaks_at: none }
  picks = solve(problem, edit log)
  if picks.size == min(problem.limit, problem.target) { return }

  for index, gains in problem.candidates {
    if picks.any(pick => pick.index == index) { continue }
    last_call = log.calls.find_last_where(call => call == :gain(index)) else panic("not measured")
    round = log.calls[..last_call].count(call => call is :add(_))
    expect problem.cutoff is some(too_little) and gains[round % 4] <= too_little
  }
}

// The candidate is still left, is above the cutoff, and would win on the latest gains.
fn leads(latest: Map<Size, Measurement>, index: Size, cutoff: i8?) -> Bool {
  own = latest.get(index) else return false
  if cutoff is some(too_little) and own.gain <= too_little { return false }
  latest.all((other_index, other) => (own.gain, -index) >= (other.gain, -other_index))
}
