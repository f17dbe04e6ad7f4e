// Checks which run is returned when neither state is enough, and their float totals are close.
// Unless a test says otherwise, a candidate is a fixed gain and a cost.
import lazygreedy { Amount, BudgetSelection, select_within, select_within_until }

// Lists the picks' indexes, and then what was spent.
fn summary<State, Gain>(selection: BudgetSelection<State, Gain>) -> Text {
  "{selection.picks.map(pick => pick.index)} for {selection.spent}"
}

fn pick<Gain: Amount>(items: [(Gain, Int)], budget: Int, required: [Int] = []) -> Text {
  summary(
    select_within(
      items,
      budget,
      item => item.1,
      (),
      (_, item) => item.0,
      (edit _, _) => {},
      required: required,
    )
  )
}

// A candidate that gains the weights of the items that it's the first to cover.
data Cover { items: List<Size>, cost: Int }

fn pick_covers(weights: [F64], covers: [Cover], budget: Int) -> BudgetSelection<Set<Size>, F64> {
  select_within(
    covers,
    budget,
    cover => cover.cost,
    Set<Size>(),
    (covered, cover) => cover.items
      .filter(item => not covered.has(item))
      .sum(item => weights[item]),
    (edit covered, cover) => covered.extend(cover.items),
  )
}

test "it doesn't spend more to cover the same items" {
  covers = [
    Cover { items: [0], cost: 1 },
    Cover { items: [1], cost: 1 },
    Cover { items: [2], cost: 1 },
    Cover { items: [0, 1, 2], cost: 100 },
  ]

  selection = pick_covers([0.1, 0.2, 0.3], covers, 100)
  expect summary(selection) == "[2, 1, 0] for 3"
  expect selection.picks.map(pick => pick.gain) == [0.3, 0.2, 0.1]
}

test "the dearer run has to gain over a billionth more, whichever run it is" {
  expect pick([(1.0, 1), (1.0000000001, 100)], 100) == "[0] for 1"
  expect pick([(1.0, 1), (1.00000001, 100)], 100) == "[1] for 100"
  expect pick([(0.6, 2), (0.4000000001, 3), (1.0, 4)], 5) == "[2] for 4"
  expect pick([(0.6, 2), (0.40000001, 3), (1.0, 4)], 5) == "[0, 1] for 5"
}

test "any difference counts for whole gains, and for runs that spent the same" {
  expect pick([(1000000000000, 1), (1000000000001, 100)], 100) == "[1] for 100"
  expect pick([(0.6, 1), (0.4, 1), (1.0000000001, 2)], 2) == "[2] for 2"
}

test "a run whose state is enough wins, however little more it gained" {
  selection = select_within_until(
    [(1.0, 1), (1.0000000001, 100)],
    100,
    item => item.1,
    0.0,
    (_, item) => item.0,
    (edit total, item) => total += item.0,
    total => total > 1.0,
  )

  expect summary(selection) == "[1] for 100"
}

test "the billionth is of the runs' own picks, and not of the required ones" {
  expect pick([(1000000000000.0, 1), (1.0, 1), (2.0, 100)], 101, [0]) == "[0, 2] for 101"
}
