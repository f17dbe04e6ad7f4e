// Checks what README.md says of a score that's kept outside the state. A candidate is a set of
// items and a cost, and gains the number of its items that aren't yet covered.
import lazygreedy { select, select_within }
import ./helpers { listed }

data Cover { items: List<Int>, cost: Int }

const covers: List<Cover> = [
  Cover { items: [1, 2], cost: 1 },
  Cover { items: [3, 4, 5], cost: 3 },
  Cover { items: [6, 7, 8, 9, 10], cost: 5 },
]

fn cost_of(cover: Cover) -> Int { cover.cost }

port Store {
  has(item: Int) -> Bool
  put(item: Int)
}

type FakeStore { covered: Set<Int> = Set() }

FakeStore is Store {
  fn has(self, item: Int) -> Bool { @covered.has(item) }
  fn put(edit self, item: Int) { @covered.add(item) }
}

with Store = FakeStore {}

fn new_to_store(_state: (), cover: Cover) -> Int { cover.items.count(item => not Store.has(item)) }

fn add_to_store(edit _state: (), cover: Cover) {
  for item in cover.items { Store.put(item) }
}

test "within a budget, the runs are kept apart if the score is in the state" {
  selection = select_within(
    covers,
    6,
    cost_of,
    Set<Int>(),
    (covered, cover) => cover.items.count(item => not covered.has(item)),
    (edit covered, cover) => covered.extend(cover.items),
  )

  expect listed(selection.picks) == "[2:5 0:2]"
}

test "within a budget, a score outside the state gets both runs' picks, and a worse answer" {
  expect listed(select_within(covers, 6, cost_of, (), new_to_store, add_to_store).picks)
    == "[0:2 1:3]"
  expect Store.covered.size == 10
}

test "with a limit, a score outside the state gets just the picks that are returned" {
  expect listed(select(covers, 2, (), new_to_store, add_to_store).picks) == "[2:5 1:3]"
  expect Store.covered == Set.of([3, 4, 5, 6, 7, 8, 9, 10])
}
