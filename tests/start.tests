// Checks the ways to keep a starting value of a narrow type from limiting the state. Stet infers
// the state's type at each call, so the calls are written out.
import lazygreedy { select, select_until, select_within, select_within_until }
import ./helpers { add_own, listed }

type Percent = Int where 0 <= it <= 100

const gains = [70, 60, 2]

test "a starting value that's passed as an Int doesn't limit the state" (start: Percent) {
  states = [
    select(gains, 3, Int(start), (_, n) => n, (edit total, n) => total += n).state,
    select_until(
      gains,
      3,
      Int(start),
      (_, n) => n,
      (edit total, n) => total += n,
      _ => false,
    ).state,
    select_within(gains, 3, _ => 1, Int(start), (_, n) => n, (edit total, n) => total += n).state,
    select_within_until(
      gains,
      3,
      _ => 1,
      Int(start),
      (_, n) => n,
      (edit total, n) => total += n,
      _ => false,
    ).state,
  ]

  expect states == [start + 132; 4]
}

test "nor does one of a narrow type, if a function declares the state as an Int" {
  start: Percent = 5
  named = select(gains, 3, start, (_, n) => n, add_own)
  inlined = select(gains, 3, start, (_, n) => n, (edit total: Int, n: Int) => total += n)
  expect listed(named.picks) == "[0:70 1:60 2:2]"
  expect named.state == 137
  expect inlined.state == 137
}
