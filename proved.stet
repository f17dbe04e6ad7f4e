// This file is only here for its proofs, and the package's users can't import it.
import ./lazygreedy { NotANumber, Selection, select, select_until }

// A generic function is proved for Int, and for the types that it's called with. These calls have
// the claims proved for float gains too, whatever functions are passed.
pub fn select_by_floats<E>(
  candidates: [Int],
  limit: Size,
  start: Int,
  gain: fn(Int, Int) -> F64 fails E,
  add: fn(edit Int, Int) fails E,
  is_enough: fn(Int) -> Bool fails E,
  cutoff: F64?,
) fails NotANumber | E {
  _ = select(candidates, limit, start, gain, add, cutoff)
  _ = select_until(candidates, limit, start, gain, add, is_enough, cutoff)
}
