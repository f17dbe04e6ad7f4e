// Checks what float rounding can decide, and above all which run is returned if their totals are
// close. Unless a test says otherwise, a candidate is a fixed gain and a cost.
import lazygreedy { Amount, select_within, select_within_until }
import ./helpers { pick, summary }

// A candidate that gains the weights of the items that it's the first to cover.
data Cover { items: List<Size>, cost: Int }

fn new_weight(weights: [F64], covered: Set<Size>, cover: Cover) -> F64 {
  cover.items.filter(item => not covered.has(item)).sum(item => weights[item])
}

test "it doesn't spend more to cover the same items" {
  covers = [
    Cover { items: [0], cost: 1 },
    Cover { items: [1], cost: 1 },
    Cover { items: [2], cost: 1 },
    Cover { items: [0, 1, 2], cost: 100 },
  ]

  selection = select_within(
    covers,
    100,
    cover => cover.cost,
    Set<Size>(),
    (covered, cover) => new_weight([0.1, 0.2, 0.3], covered, cover),
    (edit covered, cover) => covered.extend(cover.items),
  )

  expect summary(selection) == "[2:0.3 1:0.2 0:0.1] for 3"
  expect selection.picks.map(pick => pick.gain) == [0.3, 0.2, 0.1]
}

test "the dearer run has to gain over a billionth more, whichever run it is" {
  expect pick([(1.0, 1), (1.0000000001, 100)], 100) == "[0:1] for 1"
  expect pick([(1.0, 1), (1.00000001, 100)], 100) == "[1:1.00000001] for 100"
  expect pick([(0.6, 2), (0.4000000001, 3), (1.0, 4)], 5) == "[2:1] for 4"
  expect pick([(0.6, 2), (0.40000001, 3), (1.0, 4)], 5) == "[0:0.6 1:0.40000001] for 5"
}

test "any difference counts for whole gains, and for runs that spent the same" {
  expect pick([(1000000000000, 1), (1000000000001, 100)], 100) == "[1:1000000000001] for 100"
  expect pick([(0.6, 1), (0.4, 1), (1.0000000001, 2)], 2) == "[2:1.0000000001] for 2"
}

// The state is the sum of the gains.
fn pick_until(items: [(F64, Int)], budget: Int, is_enough: fn(F64) -> Bool) -> Text {
  summary(
    select_within_until(
      items,
      budget,
      item => item.1,
      0.0,
      (_, item) => item.0,
      (edit total, item) => total += item.0,
      is_enough,
    )
  )
}

test "a run whose state is enough wins, however little more it gained" {
  items = [(1.0, 1), (1.0000000001, 100)]
  expect pick_until(items, 100, total => total > 1.0) == "[1:1.0000000001] for 100"
}

test "if both are enough, it's the one that spent less, and then any more gain counts" {
  expect pick_until([(1.0, 1), (5.0, 100)], 100, total => total >= 1.0) == "[0:1] for 1"

  items = [(0.6, 1), (0.4, 1), (1.0000000001, 2)]
  expect pick_until(items, 2, total => total >= 0.9) == "[2:1.0000000001] for 2"
}

test "if neither reaches its target, the dearer run has to gain over a billionth more" {
  expect pick_until([(1.0, 1), (1.0000000001, 100)], 100, total => total >= 2.0) == "[0:1] for 1"
}

test "a gain that's only a rounding residue is bought, unless a cutoff drops it" {
  items = [(1.0, 1), (1e-17, 50)]
  expect pick(items, 100) == "[0:1 1:{1e-17}] for 51"

  selection = select_within(
    items,
    100,
    item => item.1,
    (),
    (_, item) => item.0,
    (edit _, _) => {},
    cutoff: gain => gain <= 1e-12,
  )

  expect summary(selection) == "[0:1] for 1"
}

test "the billionth is of the runs' own picks, and not of the required ones" {
  expect pick([(1000000000000.0, 1), (1.0, 1), (2.0, 100)], 101, [0])
    == "[0:1000000000000 2:2] for 101"
}

type Tenths = Int where 1 <= it <= 9
type Price = Int where 1 <= it <= 100

data Drawn { has: [Bool; 4], cost: Price }
data Covered { items: Set<Size>, spent: Int }

// With ample money, each run covers every item that can be covered, so both are worth the same.
test "of two runs that cover the same items, it's never the dearer" (
  tenths: [Tenths; 4],
  drawn: [Drawn; 5],
) {
  weights = tenths.map(n => F64(n) / 10.0)
  items = List<Size>.filled_by(4, item => item)
  covers = drawn.map(one => Cover { items: items.filter(item => one.has[item]), cost: one.cost })
  coverable = Set.of(covers.flat_map(cover => cover.items))

  var spent_by_runs = List<Int>()
  selection = select_within(
    covers,
    500,
    cover => cover.cost,
    Covered { items: Set(), spent: 0 },
    (covered, cover) => new_weight(weights, covered.items, cover),
    (edit covered, cover) => {
      covered.items.extend(cover.items)
      covered.spent += cover.cost
      if covered.items == coverable { spent_by_runs.push(covered.spent) }
    },
  )

  expect selection.state.items == coverable
  expect selection.spent == (spent_by_runs.min() else 0)
}

type Side = by_value | by_gain

// Says which run is returned, when each takes all of its own gains and none of the other's. The
// highest gain has to be one of `by_gain`, which has two at most.
fn winner<Gain: Amount + Addable>(
  by_value: [Gain],
  spent_by_value: Int,
  by_gain: [Gain],
  spent_by_gain: Int,
) -> Side? {
  // The run by value starts with a free candidate, and the other run has none.
  var items = List<(Side, Gain, Int)>()
  for at, gain in by_gain {
    items.push((:by_gain, gain, if at == 0 { spent_by_gain - by_gain.size + 1 } else { 1 }))
  }

  for at, gain in by_value {
    items.push((:by_value, gain, if at == 1 { spent_by_value } else { 0 }))
  }

  start: Side? = none
  select_within(
    items,
    9,
    item => item.2,
    start,
    (side, item) => if side is none or side == item.0 { item.1 } else { 0 },
    (edit side, item) => side = item.0,
  ).state
}

fn split(total: Int, parts: Size) -> List<Int> {
  List.filled_by(parts, part => (total + part) / parts)
}

// Whole numbers this small are floats too, and add up exactly at any power of two.
type Total = Int where 100 <= it <= 6_000_000_000_000_000
type Spent = Int where 2 <= it <= 4
type Nudge = Int where -1 <= it <= 1

test "the dearer run wins just if it gains over a billionth more, or any more in whole numbers" (
  drawn: Total,
  billionths: Nudge,
  nudge: Nudge,
  spent_by_value: Spent,
  spent_by_gain: Spent,
) {
  // At the highest power, a total is too large for a float from 2^52 on.
  power = each(-1074, -52, 0, 972)
  near = each(Int(drawn), 1_000_000_000, 3_000_000_000_000_000, (1 << 52) - 1, 1 << 52)
  far = near + billionths * (near / 1_000_000_000) + nudge
  (by_value, by_gain) = each((near, far), (far, near))
  (quarters, halves) = (split(by_value, 4), split(by_gain, 2))
  as_whole = winner(quarters, spent_by_value, halves, spent_by_gain)
  as_float = winner(
    quarters.map(n => F64(n).ldexp(power)),
    spent_by_value,
    halves.map(n => F64(n).ldexp(power)),
    spent_by_gain,
  )

  richer: Side = if by_gain > by_value { :by_gain } else { :by_value }
  cheaper: Side = if spent_by_gain < spent_by_value { :by_gain } else { :by_value }
  (low, high) = (i128(min(by_value, by_gain)), i128(max(by_value, by_gain)))
  is_close = high * 1_000_000_000 <= low * 1_000_000_001
  expect as_whole == if low == high { cheaper } else { richer }
  expect as_float == if is_close and spent_by_value != spent_by_gain { cheaper } else { richer }
}

test "an infinite gain beats any finite total, and ties with another" {
  (most, infinite) = (F64.max_value(), F64.infinity())
  finite: List<F64> = each([1.0, 1.0], [most, most, most])
  expect winner(finite, 2, [infinite], each(1, 3)) == :by_gain
  expect winner([infinite, infinite], 2, [infinite], 1) == :by_gain
  expect winner([infinite, 1.0], 2, [infinite, infinite], 3) == :by_value
}

test "rounding that's coarser than a billionth can still decide" {
  (a, b, c) = (F32(0.1), F32(0.2), F32(0.3))
  expect pick([(a, 1), (b, 1), (c, 1), (a + b + c, 100)], 100) == "[3:{a + b + c}] for 100"
}
