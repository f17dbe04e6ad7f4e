// Why the list of costs can stand in for the user's `cost` in a total.

part of lazygreedy

proof fn total_cost_is_as_asked<Item, Gain, E>(
  picks: [Pick<Gain>],
  costs: [Cost],
  candidates: [Item],
  cost: fn(Item) -> i128 fails E,
) {
  claim if are_costs(costs, candidates, cost) {
    total_cost(picks, costs) == picks.sum(pick => asked_cost(candidates, cost, pick.index))
  }
}
