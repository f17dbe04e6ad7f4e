// What the candidates cost.

part of lazygreedy

type Cost = i128 where it >= 0

fn ask_costs<Item, E>(candidates: [Item], cost: fn(Item) -> i128 fails E) -> List<Cost>
    fails NegativeCost | E {
  claim if succeeds { are_costs(result, candidates, cost) }
  claim if fails { not is_priced(candidates, 0, cost) }

  var costs = List<Cost>()
  for index, item in candidates {
    asked = cost(item)
    if asked < 0 { fail NegativeCost { index } }
    costs.push(asked)
  }

  costs
}
