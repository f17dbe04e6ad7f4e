# Reviews

## 2027-01-06, after required candidates were added
**No bug was found.**

Tried from a separate program that imports the package:
- 400,000 random covering problems with many ties, free candidates, negative gains, cutoffs, targets and required lists. `select_within_until` matched two plain runs that were written for this review, with Int and F64 gains, and refused just the lists that didn't fit. `select_until` matched plain greedy selection.
- Float gains that are tiny, infinite or overflow a total, the largest budget, no candidates, and a negative required index.
- Gains, costs, settings and required indexes of other types, such as u8, F32 and `Size`, and a state of a `shared type`, which the runs kept apart.
- A million tied, free or duplicate candidates, with a million-item state, and with none, half or all of them required. No call took more than 1.5 s.
- A release of README.md's headline example.

### For the owner to decide
None of these breaks a rule, but each could hurt a user.
1. **A named cutoff of a narrow type panics.** With `fn low(gain: Percent)` as the cutoff, a required candidate that gains -2 stops the program, though the cutoff doesn't apply to it. README.md warns of such cutoffs.
2. **A starting value of a narrow type limits the state.** With a `Percent` of 5 as `start`, gains of 70, 60 and 2, and `(edit total, x) => total += x` as `add`, that closure panics on passing 100. With named functions that take an Int, the state is 137. README.md doesn't warn of this.
3. **`Int.max_value()` can't stand for "no limit",** though it works as a budget. The limit is a `Size`, so one above 2^56 or below 0 panics at the call, or is refused by `stet check` if it's a constant. A negative budget is a failure that can be caught.
4. **A gain that rises is missed without warning,** as README.md says. Take candidates 5/1 and 4/1, and a third that costs 1 and gains 0 at first, but 100 after any pick. A budget of 3 gives 0:5 and 1:4, and leaves 1 unspent.
5. **A huge float gain can hide the better run.** Candidates 1e17/1, 2.0/1 and 3.0/3 with a budget of 4 give picks 0 and 1, though the run by gain's 0 and 2 gain more. The totals round to the same float, as README.md allows.

### What's called proved
In a scratch copy, the run by value was changed to treat every cost above zero as 1. `stet prove proved.stet` still passed, since the claims take each run's order from the code that they judge. The tests caught it. README.md now says that the orders are only tested. Its other sentences match their claims.

## 2027-01-06, a second review of the same code
**No bug was found.**

Tried from separate programs that import the package, where the first review didn't look:
- 100,000 random problems with fixed gains, near ties, required lists, and gains, costs and budgets up to 2^63 - 1, through a Python library. All matched two runs in exact fractions. The 50,000 that stay below 2^53 matched in JavaScript and WebAssembly builds too.
- Gains that are Decimals, Durations, Bools, distinct floats, the extremes of i128, tuples with both zeros, and records and arrays with a NaN inside. Cutoffs from ranged floats, Decimals and tuples.
- Candidates that are `unique` or a slice, a `Frozen` state, a selection inside a gain function, and 32 calls through `tasks.map`. The compiler refuses a function that changes the candidates or `required` during a call.
- A million overlapping sets, whose gains do fall: 3.4 s with a limit and 6.3 s within a budget. Candidates of 1.6 MB each didn't slow it. README.md's figures hold: 1.4 s and 121 MB for a million fixed gains.
- An importer's `stet test`, `stet prove deps` and `stet release`, the last with tuple, Decimal, F32 and Duration gains.

### For the owner to decide
None of these breaks a rule, but each could hurt a user. The first review's list still stands.
1. **Float rounding can spend far more for nothing.** Three items weigh 0.1, 0.2 and 0.3. Three candidates cover one each and cost 1, and a fourth covers them all and costs 100. A budget of 100 picks the fourth and spends 100, since its 0.6000000000000001 beats the others' 0.6. With weights of 1, 2 and 3, it spends 3. README.md says that totals are rounded, but not that this can decide what's spent.
2. **A score that's kept outside the state is shared by both runs.** Take the sets {1, 2}, {3, 4, 5} and {6, 7, 8, 9, 10}, costs of 1, 3 and 5, and a budget of 6. With a Set as the state, the picks are 2:5 and 0:2. If `gain` and `add` keep that Set behind a port, as they would a database, the picks are 0:2 and 1:3, and the port is left holding all ten items. README.md says that `add` is called for picks that you don't get, but not that the answer can then be worse.
3. **A target can be reached at far more than it need cost, or be missed.** Take a state that's the sum of the gains, and is enough at 10. Candidates 9/1, 100/1000 and 1/11 with a budget of 5,000 give 1:100 and spend 1,000, though 0 and 2 would do for 12. Candidates 7/6, 5/5 and 5/5 with a budget of 10 give just 0:7, though 1 and 2 would reach it. Both follow rule 17, and README.md promises no bound with a target.
