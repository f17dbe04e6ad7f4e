// Checks limits that are huge or negative. A candidate is a fixed gain, and the state is their sum.
import lazygreedy { NegativeLimit, select, select_until }
import ./helpers { add_own, listed, never_added, never_measured, own_gain }

const gains = [60, 70, 2]

fn pick(limit: Int) -> Text { listed(select(gains, limit, 0, own_gain, add_own).picks) }

fn pick_until(limit: Int, target: Int) -> Text {
  listed(select_until(gains, limit, 0, own_gain, add_own, total => total >= target).picks)
}

test "the largest Int works as no limit" {
  expect listed(select(gains, 9223372036854775807, 0, own_gain, add_own).picks) == "[1:70 0:60 2:2]"
  expect pick(Int.max_value()) == "[1:70 0:60 2:2]"
  expect pick_until(Int.max_value(), 100) == "[1:70 0:60]"
}

test "a negative limit is refused with a failure that can be caught" {
  expect pick(-1) fails NegativeLimit {}
  expect pick_until(-1, 100) fails NegativeLimit {}
  expect "{NegativeLimit {}}" == "the limit is negative"
}

fn never_asked(_total: Int) -> Bool { panic("`is_enough` was asked") }

test "any limit gives that many of the picks, or is negative and refused before any call" (
  drawn: Int,
  target: u8,
) {
  limit = each(drawn, Int.min_value(), (1 << 56) + 1, Int.max_value())
  if limit < 0 {
    expect select(gains, limit, 0, never_measured, never_added) fails NegativeLimit {}
    expect select_until(
      gains,
      limit,
      0,
      never_measured,
      never_added,
      never_asked,
    ) fails NegativeLimit {}
    return
  }

  all: List<Str> = ["1:70", "0:60", "2:2"]
  needed = [0, 70, 130].count(total => total < target)
  expect pick(limit) == "[{all[..min(limit, 3)].join(" ")}]"
  expect pick_until(limit, target) == "[{all[..min(limit, needed)].join(" ")}]"
}

test "a limit may be of any type that a budget may, and may work out below that type's range" {
  (wanted, had) = (u8(2), u8(3))
  expect listed(select(gains, wanted, 0, own_gain, add_own).picks) == "[1:70 0:60]"
  expect select(gains, wanted - had, 0, own_gain, add_own) fails NegativeLimit {}
  expect select(gains, gains.size - 4, 0, own_gain, add_own) fails NegativeLimit {}
}
