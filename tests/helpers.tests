// What the tests share: a format for picks, candidates with fixed gains, and drawn required lists.
import lazygreedy { Amount, BudgetSelection, Pick, select_within }

// Lists the picks as index:gain, as in "[1:6 2:7]".
pub fn listed<Gain: Shown>(picks: [Pick<Gain>]) -> Text {
  pairs = picks.map(pick => "{pick.index}:{pick.gain}")
  "[{pairs.join(" ")}]"
}

// Lists the picks and then what was spent, as in "[1:6 2:7] for 9".
pub fn summary<State, Gain: Shown>(selection: BudgetSelection<State, Gain>) -> Text {
  "{listed(selection.picks)} for {selection.spent}"
}

// For a candidate that's just its gain. The state is the sum of the gains.
pub fn own_gain(_total: Int, n: Int) -> Int { n }
pub fn add_own(edit total: Int, n: Int) { total += n }

// For a candidate that's a gain and a cost. The state is the sum of the gains.
pub fn cost_of(item: (Int, Int)) -> Int { item.1 }
pub fn gain_of(_total: Int, item: (Int, Int)) -> Int { item.0 }
pub fn add(edit total: Int, item: (Int, Int)) { total += item.0 }

// Picks within a budget from pairs of a gain of any type and a cost, with no state.
pub fn pick<Gain: Amount + Shown>(items: [(Gain, Int)], budget: Int, required: [Int] = []) -> Text {
  summary(
    select_within(
      items,
      budget,
      item => item.1,
      (),
      (_, item) => item.0,
      (edit _, _) => {},
      required: required,
    )
  )
}

// For a call that has to end before it measures or adds anything.
pub fn never_measured<Item>(_total: Int, _item: Item) -> Int { panic("a candidate was measured") }
pub fn never_added<Item>(edit _total: Int, _item: Item) { panic("a candidate was added") }

pub type Wishes = List<u8> where it.size <= 3

// Turns any numbers into the indexes of distinct candidates that fit in the budget together.
pub fn as_required(wishes: [u8], costs: [Int], budget: Int) -> List<Size> {
  var required = List<Size>(), room = budget
  if costs.is_empty() { return required }
  for wish in wishes {
    index = Int(wish) % costs.size
    if required.has(index) or costs[index] > room { continue }
    required.push(index)
    room -= costs[index]
  }

  required
}
