// Examples of required candidates. Unless a test says otherwise, a candidate is a fixed gain and a
// cost, and the state is the sum of the gains.
import lazygreedy {
  BadRequirement, NegativeBudget, NegativeCost, NotANumber, select_within, select_within_until,
}
import ./helpers { add, cost_of, gain_of, never_added, never_measured, pick, summary }

test "a required candidate comes first, and what no longer fits is never measured" {
  items = [(10, 10), (6, 4), (7, 5), (1, 1), (2, 3)]
  selection = select_within(
    items,
    10,
    cost_of,
    0,
    (_, item) => if item == items[0] { panic("candidate 0 was measured") } else { item.0 },
    add,
    required: [4],
  )

  expect summary(selection) == "[4:2 2:7 3:1] for 9"
  expect selection.state == 10
  expect pick(items, 10, []) == "[1:6 2:7 3:1] for 10"
}

fn pick_words(required: [Int]) -> Text {
  words: List<Str> = ["abcd", "abc", "de", "ef", "a"]
  summary(
    select_within(
      words,
      9,
      word => word.size,
      Set<u8>(),
      (covered, word) => Set.of(word.bytes).count(letter => not covered.has(letter)),
      (edit covered, word) => covered.extend(word.bytes),
      required: required,
    )
  )
}

test "they're picked in the order given, each with what it added at its turn" {
  expect pick_words([4, 1]) == "[4:1 1:2 2:2 3:1] for 8"
  expect pick_words([1, 4]) == "[1:3 4:0 2:2 3:1] for 8"
}

test "they're picked at a loss or a gain that's cut off, though the others aren't" {
  items = [(3, 1), (8, 4), (-2, 1), (2, 1)]
  selection = select_within(items, 9, cost_of, 0, gain_of, add, gain => gain <= 3, [2, 0])
  expect summary(selection) == "[2:-2 0:3 1:8] for 6"
  expect selection.state == 9
}

test "they're picked once the state is enough, and then no other is measured" {
  items = [(20, 10), (6, 2), (5, 2)]
  short =
    select_within_until(items, 20, cost_of, 0, gain_of, add, total => total >= 11, required: [2])
  expect summary(short) == "[2:5 1:6] for 4"

  enough = select_within_until(
    items,
    20,
    cost_of,
    each(0, 11),
    (_, item) => if item == items[1] { panic("candidate 1 was measured") } else { item.0 },
    add,
    total => total >= 11,
    required: [0, 2],
  )

  expect summary(enough) == "[0:20 2:5] for 12"
}

test "picking goes on if they take a state that was enough back below the target" {
  items = [(-5, 1), (6, 2), (5, 2)]
  selection =
    select_within_until(items, 9, cost_of, 11, gain_of, add, total => total >= 11, required: [0])
  expect summary(selection) == "[0:-5 1:6] for 3"
}

test "the run by gain goes on from them too, and they're measured and priced once" {
  items = [(2, 1), (5, 3), (100, 100)]
  var priced = List<Int>(), measured = List<Int>()
  selection = select_within(
    [0, 1, 2],
    103,
    index => {
      priced.push(index)
      items[index].1
    },
    0,
    (_, index) => {
      measured.push(index)
      items[index].0
    },
    (edit total, index) => total += items[index].0,
    required: [1],
  )

  expect summary(selection) == "[1:5 2:100] for 103"
  expect selection.state == 105
  expect priced == [0, 1, 2]
  expect measured == [1, 0, 2]
}

test "they may spend the whole budget, and free candidates still follow" {
  expect pick([(1, 4), (1, 6), (9, 1), (3, 0)], 10, [1, 0]) == "[1:1 0:1 3:3] for 10"
}

test "the indexes of earlier picks can be required as they are" {
  items = [(2, 1), (100, 100)]
  earlier = select_within(items, 1, cost_of, 0, gain_of, add)
  expect pick(items, 101, earlier.picks.map(pick => pick.index)) == "[0:2 1:100] for 101"
}

test "their gains can be floats, and NaN is refused" {
  expect pick([(0.75, 3), (0.5, 1), (0.25, 2)], 4, [2]) == "[2:0.25 1:0.5] for 3"
  expect pick([(0.75, 3), (0.5, 1), (F64.nan(), 2)], 4, [2]) fails NotANumber { index: 2 }
}

test "a huge required gain doesn't hide which run gained more" {
  huge = each(1e300, -1e300, F64.infinity(), -F64.infinity())
  expect pick([(huge, 0), (2.0, 1), (3.0, 3)], 3, [0]) == "[0:{huge} 2:3] for 3"

  whole = each(Int.max_value() - 3, Int.min_value())
  expect pick([(whole, 0), (2, 1), (3, 3)], 3, [0]) == "[0:{whole} 2:3] for 3"
}

// Makes a call that has to be refused before anything is measured or added.
fn refuse(costs: [i128], budget: Int, required: [Int]) {
  _ = select_within(costs, budget, cost => cost, 0, never_measured, never_added, required: required)
}

test "an index that's no candidate's is refused, and named" {
  bad = each(3, -1, Int.max_value(), Int.min_value())
  expect refuse([1, 3, 2], 10, [0, bad]) fails :no_such_candidate(index) and index == bad
  expect refuse([], 10, [0]) fails :no_such_candidate(0)
  expect "{BadRequirement.no_such_candidate(7)}"
    == "candidate 7 is required, but there's no such candidate"
}

test "a candidate that's required twice is refused" {
  expect refuse([1, 0, 2], 10, [1, 0, 1]) fails :repeated(1)
  expect "{BadRequirement.repeated(7)}" == "candidate 7 is required twice"
}

test "of several repeated candidates, the first to be met a second time is named" {
  expect refuse([1, 1], 5, [0, 1, 1, 0]) fails :repeated(1)
}

test "required candidates that cost more than the budget are refused, however much more" {
  expect refuse([1, 3, 2], 4, [2, 1, 0]) fails :over_budget(1)

  all = Int.max_value()
  expect refuse([all, all], all, [0, 1]) fails :over_budget(1)
  expect refuse([1, i128.max_value()], all, [0, 1]) fails :over_budget(1)
  expect "{BadRequirement.over_budget(7)}"
    == "candidate 7 is required, but doesn't fit in the budget"
}

test "of several faults, it's always the same one that's named" {
  expect refuse([9, -1], -1, [0, 0, 5, 4]) fails NegativeBudget {}
  expect refuse([9, -1], 1, [0, 0, 5, 4]) fails NegativeCost { index: 1 }
  expect refuse([9, 1], 1, [0, 0, 5, 4]) fails :no_such_candidate(5)
  expect refuse([9, 1], 1, [0, 0]) fails :repeated(0)
}
