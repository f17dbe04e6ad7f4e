// Checks limits that are huge or negative. A candidate is a fixed gain, and the state is their sum.
import lazygreedy { Selection, select, select_until }

const gains = [60, 70, 2]

fn own_gain(_total: Int, n: Int) -> Int { n }
fn add(edit total: Int, n: Int) { total += n }

// Lists the picks as index:gain.
fn summary(selection: Selection<Int, Int>) -> Text {
  selection.picks.map(pick => "{pick.index}:{pick.gain}").join(" ")
}

fn pick(limit: Int) -> Text { summary(select(gains, limit, 0, own_gain, add)) }

fn pick_until(limit: Int, target: Int) -> Text {
  summary(select_until(gains, limit, 0, own_gain, add, total => total >= target))
}

test "the largest Int works as no limit" {
  expect pick(Int.max_value()) == "1:70 0:60 2:2"
  expect pick_until(Int.max_value(), 100) == "1:70 0:60"
}

test "a negative limit is refused with a failure that can be caught" {
  expect (pick(-1) catch _ { "refused" }) == "refused"
  expect (pick_until(-1, 100) catch _ { "refused" }) == "refused"
}
