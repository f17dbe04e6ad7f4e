# Notes

## Rules that must always hold
With a limit on the number of picks:

1. If my score has diminishing returns, I get exactly the picks of plain greedy selection, and a tie goes to the earlier candidate.
2. Each pick's gain is what it added to the picks before it, and never an older measurement.
3. Whatever my score does, I get no candidate twice, and no more picks than my limit. I only get fewer if the candidates run out, my state is enough, or each one that's left has been measured at or below my cutoff.
4. Raising the limit only extends the list.
5. A candidate is measured at most once in each state, never after it's picked, and only while its last gain could still win.
6. If my score is non-negative, never falls and has diminishing returns, the picks reach at least 63 percent of the best possible.
7. The state that I get back has every pick added to it, in order, and nothing else.
8. I get no pick at or below my cutoff, and none once my state is enough, even if I ask for both.
9. If one of my functions fails, I get that failure. A gain that's measured as NaN is refused.
10. If my functions return, the call ends.
11. The type of the setting that I use as a cutoff never limits my gains, and never makes the call panic.
12. With diminishing returns, a cutoff gives me exactly the picks of plain greedy selection, up to the first that would gain no more than the cutoff.

With a budget, rules 9 to 11 hold too, rules 5 and 8 hold within each run, and so do these:

13. Whatever my score does, my picks never cost more than my budget, and the amount spent is the sum of their costs.
14. Whatever my score does, I get no candidate twice, each gain is what that pick added, and the state holds just the returned picks, in order.
15. With diminishing returns, and any cutoff a plain threshold, I get exactly what the two runs would give if they measured everything for each pick. If my score is also non-negative and never falls, and I give no cutoff or target, that's at least 40 percent of the best possible within the budget.
16. The run by value takes free candidates first, highest gain first, and then the most gain per unit of cost. The run by gain takes the highest gain. A tie goes to the earlier candidate. Each run ends when nothing that's left fits, or its state is enough.
17. I get the run whose state is enough, if just one's is. If both are, I get the one that spent less, and then the one that gained more. If neither is, I get the one that gained more, and then the one that spent less. If they still tie, I get the run by value. But with float gains and neither state enough, I only get the run that spent more if its total beats the other's by more than a billionth of the other's. That goes for totals that are too large for a float too, and an infinite gain beats any finite total.
18. A candidate that's measured at zero or less, or at a gain that my cutoff is true of, is dropped from that run, even if it's free. Picking goes on with the others.
19. Whole numbers are compared and added up exactly. The type of a gain, a cost or the budget never limits another of them, or a total.
20. Each cost is asked for at most once, and a negative cost or budget is refused before anything is measured. A candidate is never measured when it doesn't fit, and the runs share their measurements of the state that they start from.

With required candidates, rules 13, 14, 19 and 20 cover all the picks, and rules 8 and 15 to 18 only those that follow the required ones:

21. Any selection that I get begins with my required candidates, in my order, each with the gain that it really added. That's so at a gain of zero or less, at one that my cutoff is true of, and when the state is already enough.
22. The picks after them are just those that I'd get with nothing required, from that state, with the other candidates and the rest of the budget. So the runs are compared by their own picks, and the 40 percent is a share of the most that the others could add.
23. Each required candidate is measured once, at its turn.
24. A required index that's no candidate's or is repeated is refused before anything is measured, and the failure names it. So are required candidates that cost more than the budget, and the failure names the first that doesn't fit.

Of the limit itself:

25. No limit makes a call panic. Any whole number that may be a budget may be a limit, and a negative one is refused before any of my functions is called.

Of my own functions, which the package can't check:

26. Within a budget, everything that adding a pick changes and a gain depends on has to be in the state. What the rules above say of gains and of the better run relies on that. Calls with a limit have no such rule.

## Other rules
- A gain that is seen to rise is not an error, since rounding can cause that. The new measurement is used.
- A negative cost is refused even if the starting state is already enough, so every cost is asked for first.
- `is_enough` isn't asked until all the required candidates have been added.
- If a call has several faults, I'm told of a negative budget, then a negative cost, then the first required index that's no candidate's, then the first that's repeated, and then the first that doesn't fit.
