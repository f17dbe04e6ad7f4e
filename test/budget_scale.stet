// Picks among a million candidates with fixed gains, and checks the picks and the calls.
import lazygreedy

const count = 1_000_000

data Candidate { gain: Int, cost: Int }

// Every cost divides 60, so the order by value can be worked out in whole numbers.
fn by_value(candidates: [Candidate]) -> List<Int> {
  List
    .filled_by(count, index => index)
    .sorted_by(index => -candidates[index].gain * 60 / candidates[index].cost)
}

fn check_budget(candidates: [Candidate], budget: Int, required_count: Size) {
  // The last candidates are required, from the very last one back.
  required = List.filled_by(required_count, at => count - 1 - at)
  var costs_asked = 0, measurements = 0
  selection = lazygreedy.select_within(
    candidates,
    budget,
    candidate => {
      costs_asked += 1
      candidate.cost
    },
    (),
    (_, candidate) => {
      measurements += 1
      candidate.gain
    },
    (edit _, _) => {},
    required: required,
  )

  var expected = copy required, spent = required.sum(index => candidates[index].cost)
  for index in by_value(candidates) {
    if index >= count - required_count or spent + candidates[index].cost > budget { continue }
    expected.push(index)
    spent += candidates[index].cost
  }

  if selection.picks.map(pick => Int(pick.index)) != expected {
    panic("the picks aren't in order of value")
  }

  if selection.spent != spent { panic("it spent {selection.spent}, and not {spent}") }
  if costs_asked != count { panic("it asked for {costs_asked} costs") }

  // Each run's picks after its first take one measurement. The run by gain makes no more picks.
  later_picks = max(expected.size - required_count - 1, 0)
  if measurements > count + 2 * later_picks { panic("it took {measurements} measurements") }
}

fn main() {
  candidates =
    List.filled_by(count, index => Candidate { gain: 1 + index * 7919 % 1009, cost: 1 + index % 6 })
  for (budget, required_count) in [
    (10, 0),
    (count, 0),
    (6 * count, 0),
    (2 * count, count / 2),
    (6 * count, count),
  ] {
    start = Clock.monotonic()
    check_budget(candidates, budget, required_count)
    Console.print(
      "a budget of {budget}, with {required_count} required: {Clock.monotonic() - start}"
    )
  }
}
