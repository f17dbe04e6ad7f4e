# Notes

## Rules that must always hold
1. If my score has diminishing returns, I get exactly the picks of plain greedy selection, and a tie goes to the earlier candidate.
2. Each pick's gain is what it added to the picks before it, and never an older measurement.
3. Whatever my score does, I get no candidate twice, and no more picks than my limit. I only get fewer if the candidates run out, my state is enough, or each one that's left has been measured at or below my cutoff.
4. Raising the limit only extends the list.
5. A candidate is measured at most once in each state, never after it's picked, and only while its last gain could still win.
6. If my score is non-negative, never falls and has diminishing returns, the picks reach at least 63 percent of the best possible.
7. The state that I get back has every pick added to it, in order, and nothing else.
8. I get no pick at or below my cutoff, and none once my state is enough, even if I ask for both.
9. If one of my functions fails, I get that failure. A gain that's measured as NaN is refused.
10. If my functions return, the call ends.
11. The type of the setting that I use as a cutoff never limits my gains, and never makes the call panic.
12. With diminishing returns, a cutoff gives me exactly the picks of plain greedy selection, up to the first that would gain no more than the cutoff.

## Other rules
- A gain that is seen to rise is not an error, since rounding can cause that. The new measurement is used.
