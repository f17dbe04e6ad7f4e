# Reviews

## 2027-01-06, after required candidates were added
**No bug was found.**

Tried from a separate program that imports the package:
- 400,000 random covering problems with many ties, free candidates, negative gains, cutoffs, targets and required lists. `select_within_until` matched two plain runs that were written for this review, with Int and F64 gains, and refused just the lists that didn't fit. `select_until` matched plain greedy selection.
- Float gains that are tiny, infinite or overflow a total, the largest budget, no candidates, and a negative required index.
- Gains, costs, settings and required indexes of other types, such as u8, F32 and `Size`, and a state of a `shared type`, which the runs kept apart.
- A million tied, free or duplicate candidates, with a million-item state, and with none, half or all of them required. No call took more than 1.5 s.
- A release of README.md's headline example.

### For the owner to decide
None of these breaks a rule, but each could hurt a user.
1. **A named cutoff of a narrow type panics.** With `fn low(gain: Percent)` as the cutoff, a required candidate that gains -2 stops the program, though the cutoff doesn't apply to it. README.md warns of such cutoffs.
2. **A starting value of a narrow type limits the state.** With a `Percent` of 5 as `start`, gains of 70, 60 and 2, and `(edit total, x) => total += x` as `add`, that closure panics on passing 100. With named functions that take an Int, the state is 137. README.md doesn't warn of this.
3. **`Int.max_value()` can't stand for "no limit",** though it works as a budget. The limit is a `Size`, so one above 2^56 or below 0 panics at the call, or is refused by `stet check` if it's a constant. A negative budget is a failure that can be caught.
4. **A gain that rises is missed without warning,** as README.md says. Take candidates 5/1 and 4/1, and a third that costs 1 and gains 0 at first, but 100 after any pick. A budget of 3 gives 0:5 and 1:4, and leaves 1 unspent.
5. **A huge float gain can hide the better run.** Candidates 1e17/1, 2.0/1 and 3.0/3 with a budget of 4 give picks 0 and 1, though the run by gain's 0 and 2 gain more. The totals round to the same float, as README.md allows.

### What's called proved
In a scratch copy, the run by value was changed to treat every cost above zero as 1. `stet prove proved.stet` still passed, since the claims take each run's order from the code that they judge. The tests caught it. README.md now says that the orders are only tested. Its other sentences match their claims.
