# lazygreedy
Picks a few representative or covering items from many, such as sentences for a summary or places for sensors. It repeatedly takes the candidate that adds most to your score. Earlier gains serve as upper bounds, so only the candidates that could still win are measured again.

Add it to a project with `stet add PATH_TO_THIS_FOLDER local/lazygreedy`. This program picks the sentences that cover the most words:

```stet
import local/lazygreedy

fn new_words(covered: Set<Text>, sentence: Str) -> Int {
  Set<Text>.of(sentence.words().map(word => "{word}")).count(word => not covered.has(word))
}

fn cover(edit covered: Set<Text>, sentence: Str) {
  for word in sentence.words() { covered.add(word) }
}

fn main() {
  sentences: List<Str> = ["the river rose", "the river rose all night", "the bridge is shut"]
  summary =
    lazygreedy.select(sentences, 3, Set<Text>(), new_words, cover, cutoff: gain => gain <= 0)
  for pick in summary.picks { Console.print("+{pick.gain} {sentences[pick.index]}") }
}
```
```text
+5 the river rose all night
+3 the bridge is shut
```

demo/main.stet places sensors on a water main, with float gains. Build and run it with `stet build demo/main.stet -o tmp/demo && tmp/demo`.

To limit what the picks cost, and not how many there are, see [Picking within a budget](#picking-within-a-budget).

## The calls
    select(candidates, limit, start, gain, add, cutoff = no_cutoff)
    select_until(candidates, limit, start, gain, add, is_enough, cutoff = no_cutoff)

| Parameter | What it is |
|-|-|
| `candidates` | A list of any type. Each is picked at most once. |
| `limit` | The most picks to make, as an Int. It may be 0, or more than there are candidates, so `Int.max_value()` means no limit. |
| `start` | The starting state, of any type that holds no borrows. A narrow type [limits the state](#choosing-the-states-type). |
| `gain(state, candidate)` | What the candidate would add to the score: an integer, a float or another plain ordered value. |
| `add(edit state, candidate)` | Adds a pick to the state. |
| `cutoff(gain)` | Whether a gain is too little. Stops once no candidate gains enough. Without one, it goes on picking even at a gain of zero or less. |
| `is_enough(state)` | Stops once this is true, as when a target is reached. It's asked before each pick. |

Both return a `Selection`. Its `picks` are in order, each with the candidate's `index` and its `gain`, and its `state` has all of them added.

If one of your functions fails, the call fails in the same way. It fails with `NotANumber { index }` if a gain that it measures is NaN, and with `NegativeLimit`, before any of your functions is called, if the limit is negative.

## Giving a cutoff
A cutoff is a test of a gain, and can't fail or have side effects. With `gain => gain <= n`, no pick gains `n` or less. `n` can be of any type that compares with your gains, such as a `Size` or your own `Percent` with Int gains, and its range doesn't limit them.

| To leave out | Write |
|-|-|
| the picks that add nothing | `cutoff: gain => gain <= 0` |
| those that gain no more than a setting | `cutoff: gain => gain <= setting` |
| the same, if the setting is optional | `cutoff: gain => setting is some(n) and gain <= n` |

No gain is `<=` NaN, so a setting that's NaN cuts nothing off.

**Any test follows one rule:** picking stops as soon as it's true of the highest gain on record among the remaining candidates, which may have been measured before the last pick. So a test such as `gain => gain == 2` ends the selection, and doesn't skip a candidate.

**Don't give the test's parameter a narrower type than your gains.** Stet takes the gains' type from a test that declares one, such as `(gain: Percent) => …` or a named `fn is_low(gain: Percent)`, and the call then panics at the first gain outside that range. So does a test that passes the gain on to such a function, or to a generic one that takes the gain and the setting as one type. The forms in the table are safe, and so is a named test that takes the type of your gains.

## Choosing the state's type
**A starting value of a narrow type limits the state.** If your functions are written in the call with no types declared, Stet takes the state's type from `start`. So if that's a `Percent`, the state is one too, and your `add` panics when it passes 100. That goes for all the calls, and for a narrow value inside a tuple. The package can't widen it for you, so pass `Int(start)`:

```stet
import local/lazygreedy

type Percent = Int where 0 <= it <= 100

fn main() {
  start: Percent = 5
  selection =
    lazygreedy.select([70, 60, 2], 3, Int(start), (_, n) => n, (edit total, n) => total += n)
  for pick in selection.picks { Console.print("+{pick.gain} from candidate {pick.index}") }
  Console.print("{selection.state} in all")
}
```
```text
+70 from candidate 0
+60 from candidate 1
+2 from candidate 2
137 in all
```

It also works to declare the state as an Int, in a named function or as in `(edit total: Int, n: Int) => total += n`.

## What your score has to do
It has to have diminishing returns: a candidate's gain never rises as others are added. Then you get exactly what plain greedy selection would pick, with ties going to the earlier candidate. If the score is also non-negative and never falls, the picks reach at least 63 percent of the best that's possible within the limit, unless you stop early.

**The package can't verify those conditions.** If a gain does rise, it may miss the best candidate without noticing. Float rounding can make a gain rise very slightly, most often when it's the difference of two totals, and a near tie may then go the other way, which can change all the later picks. If that matters, use integers, or add up what the candidate improves, as the demo does.

## What it costs
The first pick measures every candidate. Each later one takes at least one measurement, and at worst one for each remaining candidate. Finding that a cutoff has been reached can cost as much as a pick. Apart from your functions, a measurement takes O(log n) time, and a candidate takes a few words of memory. Ranking all of a million candidates with fixed gains takes about a second.

## Picking within a budget
    select_within(candidates, budget, cost, start, gain, add, cutoff = no_cutoff, required = [])
    select_within_until(candidates, budget, cost, start, gain, add, is_enough, cutoff = no_cutoff, required = [])

These take a budget in place of the limit. This program writes a summary under a word limit:

```stet
import local/lazygreedy

fn word_count(sentence: Str) -> Int { sentence.words().count() }

fn new_words(covered: Set<Text>, sentence: Str) -> Int {
  Set<Text>.of(sentence.words().map(word => "{word}")).count(word => not covered.has(word))
}

fn cover(edit covered: Set<Text>, sentence: Str) {
  for word in sentence.words() { covered.add(word) }
}

fn main() {
  sentences: List<Str> = ["the river rose", "the river rose all night", "the bridge is shut"]
  for word_limit in [4, 9] {
    summary =
      lazygreedy.select_within(sentences, word_limit, word_count, Set<Text>(), new_words, cover)
    Console.print("in {summary.spent} words:")
    for pick in summary.picks { Console.print("+{pick.gain} {sentences[pick.index]}") }
  }
}
```
```text
in 4 words:
+4 the bridge is shut
in 9 words:
+5 the river rose all night
+3 the bridge is shut
```

**Raising the budget, unlike raising the limit, may change the earlier picks,** as it changes the first sentence here.

| Parameter | What it is |
|-|-|
| `budget` | The most to spend, as an Int that's 0 or more. It may be spent exactly. |
| `cost(candidate)` | Its fixed cost, 0 or more, as any type of integer. It's asked once of each candidate, before anything else. |
| `start` | As above, but it has to be of a type that can be copied, and to [hold all that a pick changes of the score](#keeping-the-score-in-the-state). |
| `gain(state, candidate)` | As above, but an integer or a float. For a distinct type of your own, write a line such as `Cents is lazygreedy.Amount { fn widened(self) -> i128 { Int(self) } }`. |
| `cutoff(gain)` | Whether a gain is too little. It tests the gain, and never the gain per cost. It's written as above, but only drops the candidate that it's true of, and picking goes on with the others. |
| `is_enough(state)` | Stops a run once this is true. It's asked once of the state that the runs start from, and then after each of their picks. See [Reaching a target](#reaching-a-target). |
| `required` | The indexes of candidates to pick first. See [Requiring candidates](#requiring-candidates). |

Both return a `BudgetSelection`, which has `picks` and `state` as a `Selection` does, and the amount `spent`. They pass on your functions' failures and refuse a NaN as the other calls do, in either run. They also fail with `NegativeBudget`, `NegativeCost { index }` or a `BadRequirement` before anything is measured.

**There are two runs** from `start`, so `add` is also called for picks that you don't get. Each run picks from the candidates that fit in what's left of the budget, until there are none. It drops a candidate that's measured at a gain of zero or less, even a free one. A tie goes to the earlier candidate.
- The run *by value* takes the most gain per unit of cost. Free candidates come first, highest gain first.
- The run *by gain* takes the highest gain.

| Whose state is enough | The run that you get |
|-|-|
| just one's | that one |
| both | the one that spent less, then the one with the greater total gain, then the run by value |
| neither | the one with the greater total gain, then the one that spent less, then the run by value |

Whole numbers are compared and added up exactly, however large. Floats are divided and added as F64s, so the rounded quotient counts, and a total is rounded as the picks are added in order.

**With float gains, the dearer run has to gain over a billionth more.** If neither state is enough, you only get the run that spent more if its total beats the other's by more than a billionth of the other's. Otherwise you get the cheaper run, so you don't pay extra for 0.6000000000000001 in place of 0.6. Totals that are too large for a float follow the same rule, and an infinite gain beats any finite total. Between runs that spent the same, any difference counts. Coarser rounding, as of F32 gains, can exceed a billionth, and can still decide which run you get.

With diminishing returns, and any cutoff a plain threshold, you get exactly what the two runs would give if they measured everything for each pick. If the score is also non-negative and never falls, and there's no cutoff or target, that's at least 40 percent of the best possible within the budget (Tang and others, 2021).

A candidate is never measured when it doesn't fit, and the runs share their measurements of `start`. After that, each is as lazy as `select`. A million candidates with fixed gains take about two seconds and 130 MB.

### Keeping the score in the state
**Within a budget, everything that adding a pick changes and a gain depends on has to be in the state.** The same goes for the changes that `is_enough` depends on. Each run gets its own copy of the state, but anything outside it, such as a database or a store behind a port, is shared by both.

The package can't detect a score that's kept outside. The second run then sees the first one's picks as already added, so you can get a worse answer or wrong gains, with no warning. Your store is also left holding the picks of both runs, including those that you don't get. So read what you need into `start`, and write to your store afterward, from the picks that are returned.

Calls with a limit have no such rule, since they make one run, and only add the picks that you get.

### Reaching a target
**A target may be reached at more than the least cost, or be missed though the budget could reach it.** The package can't see how far off your target is, so it values a gain in full, even when little of it is needed.

It helps to count a gain only up to what's still needed. With `item.gain` as the gain, this program would take candidate 1 and spend 1,000:

```stet
import local/lazygreedy

const target = 10

data Item { gain: Int, cost: Int }

fn needed_gain(total: Int, item: Item) -> Int { min(item.gain, max(target - total, 0)) }

fn main() {
  items = [Item { gain: 9, cost: 1 }, Item { gain: 100, cost: 1000 }, Item { gain: 1, cost: 11 }]
  selection = lazygreedy.select_within_until(
    items,
    5000,
    item => item.cost,
    0,
    needed_gain,
    (edit total, item) => total += item.gain,
    total => total >= target,
  )

  for pick in selection.picks { Console.print("+{pick.gain} from candidate {pick.index}") }
  Console.print("{selection.spent} spent")
}
```
```text
+9 from candidate 0
+1 from candidate 2
12 spent
```

The picks then report the gains as you counted them, and those are what a cutoff tests. **It's still no guarantee.** With gains of 7, 5 and 5 that cost 6, 5 and 5, a budget of 10 buys just the first, either way, though the other two would reach 10.

### Requiring candidates
List them by index in `required`. This summary has to open with its headline:

```stet
import local/lazygreedy

fn word_count(sentence: Str) -> Int { sentence.words().count() }

fn new_words(covered: Set<Text>, sentence: Str) -> Int {
  Set<Text>.of(sentence.words().map(word => "{word}")).count(word => not covered.has(word))
}

fn cover(edit covered: Set<Text>, sentence: Str) {
  for word in sentence.words() { covered.add(word) }
}

fn main() {
  sentences: List<Str> = ["flood warning", "the river rose all night", "the bridge is shut"]
  summary =
    lazygreedy.select_within(sentences, 6, word_count, Set<Text>(), new_words, cover, required: [0])
  Console.print("in {summary.spent} words:")
  for pick in summary.picks { Console.print("+{pick.gain} {sentences[pick.index]}") }
}
```
```text
in 6 words:
+2 flood warning
+4 the bridge is shut
```

They're picked first, in your order. Each is measured once, at its turn, and is listed with its gain, added to the state and counted in `spent`. **What they gain doesn't matter:** they're picked at a gain of zero or less, at one that the cutoff is true of, and when the state is already enough. A NaN is still refused.

The two runs then start from that state in place of `start`, with the other candidates and the rest of the budget, and are compared by their own picks. The 40 percent is then a share of the most that the others could add.

A list that can't be picked fails with a `BadRequirement`, before anything is measured:

| Case | What's wrong |
|-|-|
| `:no_such_candidate(index)` | The index is negative, or past the last candidate. |
| `:repeated(index)` | It's listed more than once. |
| `:over_budget(index)` | They cost more than the budget, and this is the first that doesn't fit. |

## What's proved
All the proofs assume that your functions have no side effects. They take the candidates and the state to be Ints, though the code never looks inside either.

### With a limit
These are proved of `select` and `select_until`, with Int and F64 gains.

Of every call:
- Whatever the limit, it ends and doesn't panic, as long as your functions do the same and memory lasts.
- It fails with `NegativeLimit` if the limit is negative.
- Otherwise it succeeds if your functions never fail and no gain is ever NaN. A `NotANumber` names a candidate whose gain is NaN in some state.

Of a call that succeeds:
- No candidate is picked twice, and the limit is never passed. Without a cutoff, there are only fewer picks if the candidates run out or `is_enough` says so.
- The returned state is what `add` makes of the starting state and the picks, in order.
- Each pick's gain is its gain in the state just before it was added.
- The cutoff is true of no pick's gain, and no pick is made once `is_enough` is true.
- Whatever the score does, a cutoff only stops it once each remaining candidate has at some point been at or below a gain that the cutoff is true of.
- If no pick raises a remaining candidate's gain, each pick gains most of those that were left, and is the earliest of any that tie.
- With the cutoff `gain => gain <= n`, where `n` is of the gains' type and isn't NaN, each pick gains more than `n`. That cutoff only stops it once each remaining candidate has gained `n` or less at some point. If no pick raises a remaining candidate's gain, the cutoff never stops it while one gains more.

For `select_until`, it's also proved that raising the limit only extends the list, whatever the score does, if both calls succeed.

The claims are in lazygreedy.stet and proved.stet, and rules.stet defines the terms of the first.

### Within a budget
These are proved of `select_within` and `select_within_until`, with F64 gains and with a stand-in for any other type of gain.

Of every call:
- It never succeeds with a negative budget or cost.
- Otherwise it succeeds if the required candidates exist, are distinct and fit in the budget together, your functions never fail and no gain is ever NaN.
- A `NotANumber` names a candidate whose gain is NaN in some state, and a `:no_such_candidate` names a required index that's no candidate's.
- `select_within_until`, which `select_within` only calls, ends and doesn't panic, as long as your functions do the same and memory lasts. For whole gains, it's proved separately that dividing them and adding them up doesn't panic.

Of a call that succeeds, whatever the score does:
- The picks begin with the required candidates, in your order.
- The amount spent is the sum of all the picks' costs, and is no more than the budget.
- No candidate is picked twice, and each pick's gain is its gain in the state just before it was added.
- The returned state is what `add` makes of the starting state and all the picks, in order.
- After the required picks, the cutoff is true of no pick's gain, and no pick is made in a state that `is_enough` is true of. With Int or F64 gains, each of those picks gains more than zero.

With Int or F64 gains, diminishing returns, and either no cutoff or `gain => gain <= n` for an `n` of the gains' type:
- The picks after the required ones are those of one of the two runs. Each ranks first in that run among the candidates that were left, fitted, and gained more than zero and the cutoff. A tie goes to the earlier candidate.
- Picking only stops when there's no such candidate, or the state is enough.

**It's only tested that the runs rank by gain per cost and by gain, and that you get the better run.** The arithmetic that they use for whole numbers is proved: it compares gains per cost, and totals of gains, exactly.

The claims are in budget.stet, proved.stet and proofs/exactness.stet, and budget_rules.stet defines their terms.

## What's only tested
Most of these are tested on generated problems, against plain greedy selection, a search of every choice or a log of the calls.
- Raising the limit only extends the list of `select` too.
- The picks reach 63 percent of the best possible. That's the known bound for greedy selection (Nemhauser, Wolsey and Fisher, 1978).
- A candidate is measured at most once in each state, never after it's picked, and only while it could still win and is above the cutoff.
- `add` is called once for each pick, and `is_enough` is asked before anything is measured for one.
- A setting of another type than the gains, optional or not, gives plain greedy's picks down to that cutoff, and doesn't panic.
- A setting that's NaN cuts nothing off.
- Any test stops it exactly when it's first true of the highest gain on record.
- A failure of `gain`, `add` or `is_enough` is passed on, and none of them is called after it.
- A gain that's measured as NaN is refused.
- A negative limit is refused before any of your functions is called.
- A starting value of a narrow type doesn't limit the state if it's passed as `Int(start)`, or your functions declare an Int.
- It works with other types, such as a state that can't be copied or a gain that's a tuple, and with functions that have side effects.

Within a budget, against two runs that measure everything, a search of every choice or a log of the calls:
- You get the better of the two runs, by the table above. With float gains and neither state enough, that's the dearer one just if it gains over a billionth more, however small or large the totals are.
- The run by gain ranks by gain. The run by value puts free candidates first, highest gain first, and ranks the others by gain per cost, which is rounded for floats.
- The picks reach 40 percent of the best possible, or after required ones, add 40 percent of the most that the others could.
- Whatever the score does, the picks after the required ones are those of a call with nothing required, from that state, with the other candidates and the rest of the budget.
- Each required candidate is measured and added once, at its turn. A list that can't be picked is refused before anything is measured, with the case and the index in the table above.
- Each cost is asked for once, and a negative one is refused before anything is measured.
- A candidate is only measured while it fits and could still win, and the runs share their measurements of the state that they start from.
- A candidate that's measured at zero or less, or cut off, isn't measured or picked again in that run.
- A failure of any of your functions is passed on, and none is called after it. A NaN is refused in either run, and of a required candidate.
- It works with gains of each type of integer and float, and the type of a gain, a cost, the budget or a setting doesn't limit the others.

## What's checked at run time
Indexes into the candidates, their costs and the picks are in range, and the arithmetic on costs and whole gains doesn't overflow. `stet add` lists these as unproved guards, though the proofs that a call doesn't panic cover them for the types above.
