# Notes

## Rules that must always hold
1. In every call, whatever my score does, I get no candidate twice. Each pick's gain is what it added to the picks before it, and never an older measurement. The state that I get back has those picks added to it, in order, and nothing else.
2. In every call, I get no pick whose gain my cutoff is true of, and none once my state is enough, unless I required it.
3. In every call, a run measures a candidate at most once in each state, never after it's picked, and only while it fits and its last gain could still win. A limit makes one run. A budget makes two, which share their measurements of the state that they start from.
4. In every call, if one of my functions fails, I get that failure, and a gain that's measured as NaN is refused. If my functions return, the call ends.
5. In every call, the type of the setting that I use as a cutoff never limits my gains, and never makes the call panic.
6. With a limit and diminishing returns, I get exactly the picks of plain greedy selection, up to the first that would gain no more than my cutoff, and a tie goes to the earlier candidate. If my score is also non-negative and never falls, and I don't stop early, they reach at least 63 percent of the best possible.
7. With a limit, whatever my score does, I get no more picks than that, and raising it only extends the list. I only get fewer if the candidates run out, my state is enough, or each one that's left has been measured at or below my cutoff.
8. With a limit, no value of it makes the call panic. Any whole number that may be a budget may be a limit, and a negative one is refused before any of my functions is called.
9. Within a budget, whatever my score does, my picks never cost more than the budget, and the amount spent is the sum of their costs. Each cost is asked for at most once.
10. Within a budget, a negative cost or budget is refused before anything is measured. So is a required index that's no candidate's, is repeated or is the first that doesn't fit, and the failure names it.
11. Within a budget, my picks begin with my required candidates, in my order, each measured once, at its turn. That's so at a gain of zero or less, at one that my cutoff is true of, and when the state is already enough. The picks after them are just those that I'd get with nothing required, from that state, with the other candidates and the rest of the budget.
12. Within a budget, the run by value takes free candidates first, highest gain first, and then the most gain per unit of cost. The run by gain takes the highest gain. A tie goes to the earlier candidate. A run drops a candidate that it measures at zero or less, or at a gain that my cutoff is true of, even a free one, and goes on with the others. It ends when nothing that's left fits, or its state is enough.
13. Within a budget, the runs are compared by their own picks, without the required ones. I get the run whose state is enough, if just one's is. If both are, I get the one that spent less, and then the one that gained more. If neither is, I get the one that gained more, and then the one that spent less. If they still tie, I get the run by value. But with float gains and neither state enough, I only get the run that spent more if its total beats the other's by more than a billionth of the other's. That goes for totals that are too large for a float too, and an infinite gain beats any finite total.
14. Within a budget, with diminishing returns and any cutoff a threshold, I get exactly what the two runs would give if they measured everything for each pick. If my score is also non-negative and never falls, and I give no cutoff or target, the picks after any required ones add at least 40 percent of the most that the other candidates could add with the rest of the budget.
15. Within a budget, whole numbers are compared and added up exactly. The type of a gain, a cost or the budget never limits another of them, or a total.
16. Within a budget, I have to keep in the state everything that adding a pick changes and a gain depends on. The package can't check that, and what these rules say of gains and of the better run relies on it.

## Other rules
- In every call, a gain that is seen to rise is not an error, since rounding can cause that. The new measurement is used.
- Within a budget, a negative cost is refused even if the starting state is already enough.
- Within a budget, if a call has several faults, I'm told of the first of these:
  - a negative budget
  - the earliest candidate whose cost is negative
  - the first required index that's no candidate's
  - the first required index to be met a second time, which in 0, 1, 1, 0 is 1
  - the first required candidate that doesn't fit
