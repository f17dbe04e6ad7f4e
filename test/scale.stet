// Runs the best and the worst case at a large size, and checks the picks and the measurements.
import lazygreedy

// Gains never change, so each pick after the first takes one measurement.
fn best_case(count: Size, limit: Int) {
  gains = List.filled_by(count, index => index * 7919 % 1000)
  var measurements = 0
  picks = lazygreedy.select(
    gains,
    limit,
    (),
    (_, gain) => {
      measurements += 1
      gain
    },
    (edit _, _) => {},
  ).picks

  by_gain = List.filled_by(count, index => index).sorted_by(index => -gains[index])
  if picks.map(pick => Int(pick.index)) != by_gain { panic("the picks aren't in order of gain") }
  if measurements != 2 * count - 1 { panic("the best case took {measurements} measurements") }
}

// Every gain falls with each pick, so every remaining candidate has to be measured again.
fn worst_case(count: Size) {
  indexes = List.filled_by(count, index => index)
  var measurements = 0
  picks = lazygreedy.select(
    indexes,
    count,
    Int(count),
    (left, _) => {
      measurements += 1
      left
    },
    (edit left, _) => left -= 1,
  ).picks

  if picks.map(pick => Int(pick.index)) != indexes { panic("a tie went to a later candidate") }
  if measurements != count * (count + 1) / 2 {
    panic("the worst case took {measurements} measurements")
  }
}

fn main() {
  start = Clock.monotonic()
  best_case(1_000_000, 1_000_000)
  middle = Clock.monotonic()
  worst_case(3_000)
  Console.print("best case: {middle - start}, worst case: {Clock.monotonic() - middle}")
  best_case(1_000_000, Int.max_value())
}
