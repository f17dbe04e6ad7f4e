# lazygreedy
This package picks a few representative or covering items from many, such as sentences for a summary or places for sensors. It repeatedly takes the candidate that adds most to your score, up to a limit on their number or within a budget. Earlier gains serve as upper bounds, so only the candidates that could still win are measured again.

Add it to a project with `stet add PATH_TO_THIS_FOLDER local/lazygreedy`. This program picks up to three sentences that cover the most words. Save it as src/main.stet, and run it with `stet run src/main.stet`.

```stet
import local/lazygreedy

fn new_words(covered: Set<Text>, sentence: Str) -> Int {
  Set<Text>.of(sentence.words().map(word => "{word}")).count(word => not covered.has(word))
}

fn cover(edit covered: Set<Text>, sentence: Str) {
  for word in sentence.words() { covered.add(word) }
}

fn main() {
  sentences: List<Str> = ["the river rose", "the river rose all night", "the bridge is shut"]
  summary =
    lazygreedy.select(sentences, 3, Set<Text>(), new_words, cover, cutoff: gain => gain <= 0)
  for pick in summary.picks { Console.print("+{pick.gain} {sentences[pick.index]}") }
}
```
```text
+5 the river rose all night
+3 the bridge is shut
```

The *state* is the set of words that are covered so far. `new_words` measures a sentence's *gain*, and `cover` adds it to the state. The *cutoff* leaves out the first sentence, which would add nothing. A second example places sensors, with float gains: run `stet run demo/main.stet` in this folder.

## What your score has to do
Your score has to have diminishing returns, which means that a candidate's gain never rises as others are added. Then you get exactly what plain greedy selection would pick, with ties going to the earlier candidate. If the score is also non-negative and never falls, the picks reach at least 63 percent of the best that's possible within the limit, unless you stop early. **The package can't verify those conditions.**

## What you can rely on
It's proved that no candidate is picked twice, that each reported gain is true, that the limit or the budget is kept, and that with diminishing returns a limit gives plain greedy's picks. The 63 percent, the skipping of needless measurements and the choice between the two runs that a budget makes are only tested. [The last section](#whats-proved-and-whats-only-tested) has the full lists, and what the proofs assume.

## Picking up to a limit
    select(candidates, limit, start, gain, add, cutoff = no_cutoff)
    select_until(candidates, limit, start, gain, add, is_enough, cutoff = no_cutoff)

| Parameter | What it is |
|-|-|
| `candidates` | A list of any type. |
| `limit` | The most picks to make, as an Int. It may be 0, and `Int.max_value()` means no limit. |
| `start` | The starting state, of any type that holds no borrows. |
| `gain(state, candidate)` | What the candidate would add to the score, as an integer, a float or another plain ordered value. |
| `add(edit state, candidate)` | Adds a pick to the state. |
| `is_enough(state)` | Stops the picking once it's true. It's asked before each pick. |
| `cutoff(gain)` | Whether a gain is too little. It can't fail or have side effects. Without one, picking goes on even at a gain of zero or less. |

Both return a `Selection`. Its `picks` are in order, each with the candidate's `index` and its `gain`, and its `state` has all of them added. Raising the limit only extends the list.

With `cutoff: gain => gain <= n`, no pick gains `n` or less. `n` can be of any type that compares with your gains, and its range doesn't limit them. If it's optional, write `gain => setting is some(n) and gain <= n`.

If one of your functions fails, the call fails in the same way. It fails with `NotANumber { index }` if a gain that it measures is NaN. A negative limit fails with `NegativeLimit`, before any of your functions is called.

## Picking within a budget
    select_within(candidates, budget, cost, start, gain, add, cutoff = no_cutoff, required = [])
    select_within_until(candidates, budget, cost, start, gain, add, is_enough, cutoff = no_cutoff, required = [])

This program spends a budget of 10 on repairs, first freely, and then with the valve required:

```stet
import local/lazygreedy

data Repair { name: Str, liters_saved: Int, cost: Int }

fn plan(repairs: [Repair], required: [Int]) {
  selection = lazygreedy.select_within(
    repairs,
    10,
    repair => repair.cost,
    0,
    (_, repair) => repair.liters_saved,
    (edit saved, repair) => saved += repair.liters_saved,
    required: required,
  )

  names = selection.picks.map(pick => repairs[pick.index].name).join(" and ")
  Console.print("{names}: {selection.state} liters saved for {selection.spent}")
}

fn main() {
  repairs = [
    Repair { name: "pump", liters_saved: 70, cost: 5 },
    Repair { name: "joint", liters_saved: 60, cost: 4 },
    Repair { name: "valve", liters_saved: 10, cost: 3 },
  ]

  plan(repairs, [])
  plan(repairs, [2])
}
```
```text
joint and pump: 130 liters saved for 9
valve and pump: 80 liters saved for 8
```

| Parameter | What's new or different |
|-|-|
| `budget` | The most to spend, as an Int that's 0 or more. It may be spent exactly. |
| `cost(candidate)` | Its fixed cost, 0 or more, as any type of integer. It's asked once of each candidate, before anything else. |
| `start` | Its type has to be one that can be copied. |
| `gain(state, candidate)` | It has to be an integer or a float. For a distinct type, write a line such as `Cents is lazygreedy.Amount { fn widened(self) -> i128 { Int(self) } }`. |
| `is_enough(state)` | It stops one run. It's asked once of the state after the required picks, and then after each of a run's picks. |
| `cutoff(gain)` | It tests the gain, and never the gain per cost. It only drops that candidate, and picking goes on with the others. |
| `required` | The indexes of candidates to pick first, in this order. |

Both return a `BudgetSelection`, which has `picks`, `state` and the amount `spent`.

**The required candidates come first.** Each is measured once, at its turn, and is counted in `spent`. They're picked whatever they gain, even if the cutoff is true of it or the state is already enough.

**Two runs go on from there.** The run *by value* takes the most gain per unit of cost, after any free candidates, which it takes highest gain first. The run *by gain* takes the highest gain. Each picks from the candidates that fit in what's left of the budget, and drops one that's measured at zero or less, even if it's free. A tie goes to the earlier candidate. The runs are then compared by their own picks:

| Whose state is enough | The run that you get |
|-|-|
| just one's | that one |
| both | the one that spent less, then the one with the greater total gain, then the run by value |
| neither | the one with the greater total gain, then the one that spent less, then the run by value |

Whole numbers are compared and added up exactly, however large. Floats are divided as F64s and added in the order of the picks, so their rounding counts. With float gains and neither state enough, you only get the run that spent more if its total beats the other's by over a billionth of the other's. That goes for totals that are too large for a float too, and an infinite gain beats any finite total. Between runs that spent the same, any difference counts.

With diminishing returns, and any cutoff a threshold such as `gain <= n`, you get exactly what the two runs would give if they measured everything for each pick. If the score is also non-negative and never falls, and there's no cutoff or target, the picks after any required ones add at least 40 percent of the most that the other candidates could add with the rest of the budget (Tang and others, 2021).

Your functions' failures are passed on, and a NaN is refused, in either run or of a required candidate. These failures come before anything is measured:

| Failure | What's wrong |
|-|-|
| `NegativeBudget`, `NegativeCost { index }` | The budget or that candidate's cost is negative. |
| `BadRequirement.no_such_candidate(index)` | A required index is negative, or past the last candidate. |
| `BadRequirement.repeated(index)` | It's listed more than once. |
| `BadRequirement.over_budget(index)` | The required candidates cost more than the budget, and this is the first that doesn't fit. |

## What it costs
The first pick measures every candidate. Each later one takes at least one measurement, and at worst one for each remaining candidate, and so can finding that a cutoff has been reached. Apart from your functions, a measurement takes O(log n) time, and a candidate takes a few words of memory. Ranking a million candidates with fixed gains takes about a second.

Within a budget, the runs share their first measurements, and never measure a candidate that doesn't fit. A million candidates with fixed gains take about two seconds and 130 MB.

## Pitfalls
These apply to all the calls:
- **A gain that rises can hide the best candidate, with no warning.** Float rounding can make a gain rise very slightly, most often when it's the difference of two totals. A near tie may then go the other way, and change all the later picks. If that matters, use integers, or add up what the candidate improves, as the demo does.
- **A starting value of a narrow type limits the state,** even inside a tuple, if your functions declare no types. With a `Percent` from 0 to 100 as `start`, your `add` panics when the state passes 100. Pass `Int(start)`, or declare the state as an Int in your functions.
- **A cutoff whose parameter has a narrow type limits the gains.** With `(gain: Percent) => …` or `fn is_low(gain: Percent)`, the call panics at the first gain outside that range. So does a test that passes the gain on to such a function, or to a generic one that takes the gain and the setting as one type. Write `gain => gain <= n`, or declare your gains' own type.
- **A setting that's NaN cuts nothing off,** since no gain is `<=` NaN.

This applies with a limit:
- **A cutoff ends the selection, and never skips a candidate.** Any test, even `gain => gain == 2`, stops the picking once it's true of the highest gain on record among the remaining candidates, which may have been measured before the last pick.

These apply within a budget:
- **Everything that adding a pick changes, and that `gain` or `is_enough` depends on, has to be in the state.** `add` is called for both runs' picks, and only the state is copied for each. A score that's kept in a database or behind a port can give you a worse answer or wrong gains, with no warning, and is left holding picks that you don't get. So read what you need into `start`, and write to your store afterward. A call with a limit has no such rule, since it only adds the picks that you get.
- **Raising the budget may change the earlier picks.**
- **A gain that's only a rounding residue is still bought.** If one candidate gains 1.0 and costs 1, and another gains 1e-17 and costs 50, a budget of 100 buys both and spends 51. With `cutoff: gain => gain <= 1e-12`, it spends 1.
- **Rounding of more than a billionth can decide which run you get,** as it can with F32 gains.
- **A target may be reached at more than the least cost, or be missed though the budget could reach it.** A gain is valued in full, even when little of it is needed. Gains of 9, 100 and 1 that cost 1, 1,000 and 11 reach a target of 10 by spending 1,000. If `gain` only counts what's still needed, they spend 12, and the picks and the cutoff see the gains as you counted them. That's still no guarantee: with gains of 7, 5 and 5 that cost 6, 5 and 5, a budget of 10 buys just the first, and misses that target.

## What's proved, and what's only tested
The proofs assume that your functions have no side effects. They take the candidates and the state to be Ints, though the code never looks inside either. With a limit, they cover Int and F64 gains. Within a budget, they cover F64 gains and a stand-in for any other type.

**These are proved of all four calls:**
- A call ends and doesn't panic, as long as your functions do the same and memory lasts. Within a budget, that's proved of `select_within_until`, which `select_within` only calls, and separately of the arithmetic on whole gains.
- It never succeeds with a negative limit, budget or cost, and a negative limit fails with `NegativeLimit`. Otherwise it succeeds if your functions never fail, no gain is ever NaN, and any required candidates exist, are distinct and fit together.
- A `NotANumber` names a candidate whose gain is NaN in some state.
- No candidate is picked twice, and each pick's gain is its gain in the state just before it was added. The returned state is what `add` makes of `start` and the picks, in order.
- Apart from the required picks, the cutoff is true of no pick's gain, and none is made in a state that's enough.

**These are proved with a limit:**
- The limit is never passed. There are only fewer picks if the candidates run out, the state is enough, or each remaining candidate has at some point been at or below a gain that the cutoff is true of.
- With diminishing returns, each pick gains most of those that were left, and is the earliest of any that tie.
- With the cutoff `gain => gain <= n`, where `n` is of the gains' type and isn't NaN, each pick gains more than `n`. With diminishing returns, it never stops the picking while a candidate gains more.
- Raising the limit of `select_until` only extends the list, whatever the score does, if both calls succeed.

**These are proved within a budget:**
- The picks begin with the required candidates, in your order. A `no_such_candidate` names a required index that's no candidate's.
- The amount spent is the sum of all the picks' costs, and is no more than the budget.
- With Int or F64 gains, each pick after the required ones gains more than zero.
- With Int or F64 gains, diminishing returns, and either no cutoff or `gain => gain <= n` for an `n` of the gains' type, the picks after the required ones are those of one of the two runs. Each ranks first in that run, or is the earliest that does, among the candidates that were left, fitted, and gained more than zero and the cutoff. Picking only stops when there's no such candidate, or the state is enough.
- Whole gains per cost, and totals of whole gains, are compared exactly.

**The rest is only tested,** mostly on generated problems, against plain greedy selection, a search of every choice or a log of the calls:
- The runs rank by gain per cost and by gain, and you get the better run, with its rule of a billionth.
- The picks reach the 63 percent (Nemhauser, Wolsey and Fisher, 1978) or the 40 percent, and raising the limit of `select` only extends the list.
- A run measures a candidate at most once in each state, never after it's picked or dropped, and only while it fits and could still win.
- Your functions are called when and as often as this page says. A failure of one is passed on, and none is called after it.
- A gain that's measured as NaN is refused. A bad limit, budget, cost or required list is refused first, with the failure and the index that are given above.
- The picks after the required ones are those of a call with nothing required, from that state, with the other candidates and the rest of the budget.
- Any other cutoff works as described, including a setting that's optional, NaN or of another type than the gains.
- The calls work with other types, and with functions that have side effects. The type of a gain, a cost, the budget or a setting doesn't limit the others, and `Int(start)` doesn't limit the state.

**Some things are checked at run time.** Indexes into the candidates, their costs and the picks are in range, and the arithmetic on costs and whole gains doesn't overflow. `stet add` lists these as unproved guards, though the proofs that a call doesn't panic cover them for the types above.

The claims are in lazygreedy.stet, budget.stet, proved.stet and proofs/, and most of their terms are in rules.stet and budget_rules.stet.
