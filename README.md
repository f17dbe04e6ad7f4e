# lazygreedy
Picks a few representative or covering items under a score with diminishing returns.
