// Why raising the limit only extends the list: no round of `select_until` depends on the limit.

part of proved

// After the same number of rounds, two calls that differ in their limit are in the same position.
proof fn rounds_ignore_the_limit<Gain: Ordered + Plain, E>(
  candidates: [Int],
  limit: Int,
  higher: Int,
  start: Int,
  gain: fn(Int, Int) -> Gain fails E,
  add: fn(edit Int, Int) fails E,
  is_enough: fn(Int) -> Bool fails E,
  cutoff: pure fn(Gain) -> Bool uses nothing,
  rounds: Int,
) {
  require 0 <= rounds <= limit <= higher
  require select_until<Int, Int, Gain, E>.given(
    candidates, limit, start, gain, add, is_enough, cutoff,
  ).reaches(rounds)
  decreases rounds

  claim identical(
    select_until<Int, Int, Gain, E>.given(candidates, limit, start, gain, add, is_enough, cutoff)
      .after(rounds).selection,
    select_until<Int, Int, Gain, E>.given(candidates, higher, start, gain, add, is_enough, cutoff)
      .after(rounds).selection,
  )
  claim identical(
    select_until<Int, Int, Gain, E>.given(candidates, limit, start, gain, add, is_enough, cutoff)
      .after(rounds).bounds,
    select_until<Int, Int, Gain, E>.given(candidates, higher, start, gain, add, is_enough, cutoff)
      .after(rounds).bounds,
  )

  if rounds > 0 {
    rounds_ignore_the_limit(
      candidates,
      limit,
      higher,
      start,
      gain,
      add,
      is_enough,
      cutoff,
      rounds - 1,
    )
  }
}

// The picks of the first rounds are the first of those that are returned.
proof fn picks_are_kept<Gain: Ordered + Plain, E>(
  candidates: [Int],
  limit: Int,
  start: Int,
  gain: fn(Int, Int) -> Gain fails E,
  add: fn(edit Int, Int) fails E,
  is_enough: fn(Int) -> Bool fails E,
  cutoff: pure fn(Gain) -> Bool uses nothing,
  rounds: Int,
) {
  require 0 <= rounds <= limit
  require select_until<Int, Int, Gain, E>.given(
    candidates, limit, start, gain, add, is_enough, cutoff,
  ).reaches(rounds)
  require select_until(candidates, limit, start, gain, add, is_enough, cutoff) returns _
  decreases limit - rounds

  claim select_until<Int, Int, Gain, E>.given(
    candidates, limit, start, gain, add, is_enough, cutoff,
  )
    .after(rounds).selection.picks
    .is_prefix_of(select_until(candidates, limit, start, gain, add, is_enough, cutoff).picks)

  if rounds < limit
      and select_until<Int, Int, Gain, E>.given(
        candidates, limit, start, gain, add, is_enough, cutoff,
      ).reaches(rounds + 1) {
    picks_are_kept(candidates, limit, start, gain, add, is_enough, cutoff, rounds + 1)
  }
}
