// Examples of picking within a budget. Unless a test says otherwise, a candidate is a fixed gain
// and a cost, and the state is the sum of the gains.
import lazygreedy {
  Amount, NegativeBudget, NegativeCost, NotANumber, select, select_within, select_within_until,
}
import ./helpers { add, cost_of, gain_of, listed, never_measured, pick, summary }

test "it takes the most gain per cost, and never measures what doesn't fit" {
  var measured = List<Int>()
  selection = select_within(
    [(10, 10), (6, 4), (7, 5), (1, 1), (99, 11)],
    10,
    cost_of,
    0,
    (_, item) => {
      measured.push(item.0)
      item.0
    },
    add,
  )

  expect summary(selection) == "[1:6 2:7 3:1] for 10"
  expect selection.state == 14
  expect measured == [10, 6, 7, 1, 7, 1]
}

test "a cheap trifle doesn't crowd out something far better" {
  items = [(2, 1), (100, 100)]
  selection = select_within(items, 100, cost_of, 0, gain_of, add)
  expect summary(selection) == "[1:100] for 100"
  expect selection.state == 100
  expect pick(items, 99) == "[0:2] for 1"
}

test "gains fall as letters are covered, and a tie goes to the earlier candidate" {
  words: List<Str> = ["abcd", "abc", "de", "ef", "a"]
  selection = select_within(
    words,
    7,
    word => word.size,
    Set<u8>(),
    (covered, word) => Set.of(word.bytes).count(letter => not covered.has(letter)),
    (edit covered, word) => covered.extend(word.bytes),
  )

  expect summary(selection) == "[0:4 3:2] for 6"
  expect selection.state == Set.of("abcdef".bytes)
}

test "if the runs gain the same, it's the one that spent less, and then the run by value" {
  expect pick([(3, 2), (3, 4), (6, 5)], 6) == "[2:6] for 5"
  expect pick([(3, 2), (3, 3), (6, 6)], 6) == "[0:3 1:3] for 5"
  expect pick([(6, 6), (3, 2), (3, 4)], 6) == "[1:3 2:3] for 6"
}

test "free candidates come first, and nothing is spent on nothing" {
  items = [(6, 3), (4, 2), (1, 0), (2, 0), (0, 0), (-3, 1)]
  expect pick(items, 9) == "[3:2 2:1 0:6 1:4] for 5"
  expect pick(items, 0) == "[3:2 2:1] for 0"
  expect pick<Int>([], 9) == "[] for 0"
}

// The candidate whose gain is 0 gains 100 after any pick.
fn rising_gain(total: Int, item: (Int, Int)) -> Int {
  if total > 0 and item.0 == 0 { 100 } else { item.0 }
}

test "a run drops a candidate for good once it's measured at zero, though a limit keeps it" {
  items = [(5, 1), (4, 1), (0, 1)]
  expect listed(select(items, 3, 0, rising_gain, add).picks) == "[0:5 1:4 2:100]"
  expect summary(select_within(items, 3, cost_of, 0, rising_gain, add)) == "[0:5 1:4] for 2"

  // After a required pick, it's never measured at zero.
  expect summary(select_within(items, 3, cost_of, 0, rising_gain, add, required: [1]))
    == "[1:4 2:100 0:5] for 3"
}

test "a cutoff tests the gain, and picking goes on with the others" {
  items = [(3, 1), (8, 4), (8, 4), (9, 8)]
  selection = select_within(items, 9, cost_of, 0, gain_of, add, cutoff: gain => gain <= 3)
  expect summary(selection) == "[1:8 2:8] for 8"

  skipping = select_within(items, 9, cost_of, 0, gain_of, add, cutoff: gain => gain == 8)
  expect summary(skipping) == "[0:3 3:9] for 9"
}

test "whole numbers are compared and added up exactly, however large" {
  items = [(3000000000000000001, 3), (2000000000000000001, 2)]
  expect pick(items, 5) == "[1:2000000000000000001 0:3000000000000000001] for 5"

  // The run by gain wins by 1, with a total that no integer type holds.
  most = i128.max_value()
  expect pick([(most, 2), (most - 1, 1), (most, 2)], 4) == "[0:{most} 2:{most}] for 4"

  all = Int.max_value()
  expect pick([(all - 1, all - 1), (all, all), (1, 1)], all) == "[0:{all - 1} 2:1] for {all}"
}

type Percent = Int where 0 <= it <= 100

fn percent_cost(item: (Percent, Percent)) -> Percent { item.1 }
fn percent_gain(_total: Int, item: (Percent, Percent)) -> Percent { item.0 }
fn add_percent(edit total: Int, item: (Percent, Percent)) { total += item.0 }

test "the types of the gains and costs don't limit the budget or a total" {
  items: List<(Percent, Percent)> = [(90, 60), (80, 70)]
  named = select_within(items, 200, percent_cost, 0, percent_gain, add_percent)
  inlined = select_within(items, 200, item => item.1, 0, (_, item) => item.0, add_percent)
  expect summary(named) == "[0:90 1:80] for 130"
  expect summary(inlined) == "[0:90 1:80] for 130"
  expect pick([(u8(200), 300), (u8(100), 100), (u8(250), 300)], 600) == "[2:250 0:200] for 600"
}

test "a total of 32-bit floats may be too large for that type" {
  (high, low) = (F32(3e38), F32(2e38))
  expect pick([(high, 2), (low, 1), (high, 2)], 4) == "[0:{high} 2:{high}] for 4"
}

test "the types of the budget and a setting don't limit the gains or costs" {
  (budget, setting) = (Percent(100), Percent(10))
  items: List<(Int, u64)> = [(-5, 1), (999, u64.max_value()), (250, 100), (10, 0)]
  selection = select_within(
    items,
    budget,
    item => item.1,
    (),
    (_, item) => item.0,
    (edit _, _) => {},
    gain => gain <= setting,
  )

  expect summary(selection) == "[2:250] for 100"
}

type Cents = distinct Int

Cents is Amount {
  fn widened(self) -> i128 { Int(self) }
}

test "gains can be of any type of number, or of one that says how it's widened" {
  expect pick([(u16(1), 1), (u16(5), 2)], 2) == "[1:5] for 2"
  expect pick([(u32(1), 1), (u32(5), 2)], 2) == "[1:5] for 2"
  expect pick([(u64(1), 1), (u64.max_value(), 2)], 2) == "[1:{u64.max_value()}] for 2"
  expect pick([(i8(-1), 0), (i8(5), 2)], 2) == "[1:5] for 2"
  expect pick([(i16(-1), 0), (i16(5), 2)], 2) == "[1:5] for 2"
  expect pick([(i32(-1), 0), (i32(5), 2)], 2) == "[1:5] for 2"
  expect pick([(F32(-1.0), 0), (F32(0.5), 2)], 2) == "[1:0.5] for 2"
  expect pick([(Cents(-1), 0), (Cents(5), 2)], 2) == "[1:5] for 2"
}

test "gains can be floats, and NaN is refused" {
  expect pick([(0.75, 3), (0.5, 1), (0.5, 2)], 3) == "[1:0.5 2:0.5] for 3"
  expect pick([(F64.nan(), 3), (0.5, 1), (0.5, 2)], 3) fails NotANumber { index: 0 }
  expect pick([(F64.nan(), 4), (0.5, 1), (-0.0, 0)], 3) == "[1:0.5] for 1"
}

test "a NaN is refused in either run, even the one that would lose" {
  // The run by value starts with candidate 0, and the run by gain with candidate 1.
  after = each(0, 1)
  items = [(0, 2.0, 1), (1, 9.0, 9), (2, 1.0, 1)]
  expect select_within(
    items,
    10,
    item => item.2,
    List<Int>(),
    (added, item) => if added == [after] { F64.nan() } else { item.1 },
    (edit added, item) => added.push(item.0),
  ) fails NotANumber { index } and index == 1 - after
}

test "a negative budget or cost is refused before anything is measured" {
  expect select_within([(1, 0)], -1, cost_of, 0, never_measured, add) fails NegativeBudget {}
  expect select_within([(1, 1), (1, -1)], 5, cost_of, 0, never_measured, add) fails NegativeCost {
    index: 1,
  }

  expect "{NegativeBudget {}}" == "the budget is negative"
  expect "{NegativeCost { index: 7 }}" == "the cost of candidate 7 is negative"
}

test "of several negative costs, the earliest is named" {
  expect pick([(1, 1), (1, -1), (1, -2)], 5) fails NegativeCost { index: 1 }
}

fn pick_until(items: [(Int, Int)], budget: Int, target: Int) -> Text {
  summary(select_within_until(items, budget, cost_of, 0, gain_of, add, total => total >= target))
}

test "a run whose state is enough beats one whose isn't" {
  expect pick_until([(20, 10), (6, 2), (5, 2)], 10, 15) == "[0:20] for 10"

  // At 3, that's the run by value, though the other gains 11.
  items = [(2, 1), (9, 9), (1, 9)]
  (enough, expected) = each((3, "[0:2 2:1] for 10"), (9, "[1:9] for 9"))
  selection = select_within_until(
    items,
    10,
    cost_of,
    0,
    (total, item) => if total == 2 and item.0 == 9 { 0 } else { item.0 },
    add,
    total => total == enough,
  )

  expect summary(selection) == expected
}

test "if both are enough, it's the one that spent less, then gained more, then the run by value" {
  expect pick_until([(20, 10), (6, 2), (5, 2)], 20, 11) == "[1:6 2:5] for 4"
  expect pick_until([(3, 1), (9, 5)], 20, 9) == "[1:9] for 5"
  expect pick_until([(3, 1), (3, 3), (7, 4)], 4, 6) == "[2:7] for 4"
  expect pick_until([(6, 4), (3, 1), (3, 3)], 4, 6) == "[1:3 2:3] for 4"
}

test "if neither is enough, it's the one that gained more" {
  expect pick_until([(20, 10), (6, 2), (5, 2)], 10, 21) == "[0:20] for 10"
}

fn pick_needed(items: [(Int, Int)], budget: Int, target: Int) -> Text {
  summary(
    select_within_until(
      items,
      budget,
      cost_of,
      0,
      (total, item) => min(item.0, target - total),
      add,
      total => total >= target,
    )
  )
}

test "a target can cost less if a gain only counts up to what's still needed" {
  items = [(9, 1), (100, 1000), (1, 11)]
  expect pick_until(items, 5000, 10) == "[1:100] for 1000"
  expect pick_needed(items, 5000, 10) == "[0:9 2:1] for 12"
}

test "a target that the budget could reach can be missed either way" {
  items = [(7, 6), (5, 5), (5, 5)]
  expect pick_until(items, 10, 10) == "[0:7] for 6"
  expect pick_needed(items, 10, 10) == "[0:7] for 6"
}

test "if the starting state is enough, nothing is measured, but a negative cost is refused" {
  items = [(20, 10), (6, 2), (5, 2)]
  selection = select_within_until(items, 20, cost_of, 0, never_measured, add, total => total >= 0)
  expect summary(selection) == "[] for 0"
  expect selection.state == 0
  expect pick_until([(1, -1)], 5, 0) fails NegativeCost { index: 0 }
}
