// Picks among a million candidates with fixed gains, and checks the picks and the calls.
import lazygreedy

const count = 1_000_000

data Candidate { gain: Int, cost: Int }

// Every cost divides 60, so the order by value can be worked out in whole numbers.
fn by_value(candidates: [Candidate]) -> List<Int> {
  List
    .filled_by(count, index => index)
    .sorted_by(index => -candidates[index].gain * 60 / candidates[index].cost)
}

fn check_budget(candidates: [Candidate], budget: Int) {
  var costs_asked = 0, measurements = 0
  selection = lazygreedy.select_within(
    candidates,
    budget,
    candidate => {
      costs_asked += 1
      candidate.cost
    },
    (),
    (_, candidate) => {
      measurements += 1
      candidate.gain
    },
    (edit _, _) => {},
  )

  var expected = List<Int>(), spent = 0
  for index in by_value(candidates) {
    if spent + candidates[index].cost > budget { continue }
    expected.push(index)
    spent += candidates[index].cost
  }

  if selection.picks.map(pick => Int(pick.index)) != expected {
    panic("the picks aren't in order of value")
  }

  if selection.spent != spent { panic("it spent {selection.spent}, and not {spent}") }
  if costs_asked != count { panic("it asked for {costs_asked} costs") }

  // Each run's picks after its first take one measurement. The run by gain makes no more picks.
  if measurements > count + 2 * (expected.size - 1) { panic("it took {measurements} measurements") }
}

fn main() {
  candidates =
    List.filled_by(count, index => Candidate { gain: 1 + index * 7919 % 1009, cost: 1 + index % 6 })
  for budget in [10, count, 6 * count] {
    start = Clock.monotonic()
    check_budget(candidates, budget)
    Console.print("a budget of {budget}: {Clock.monotonic() - start}")
  }
}
