// Picks a few items from many, by repeatedly taking the one that adds most to a score.

pub module
