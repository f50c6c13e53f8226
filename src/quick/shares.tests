import ../../test/support/samples { sum_rules }
import ../prices { Prices }

const sums = sum_rules()

// For each way, gives the shares of a digit, a plus, an open and a close.
fn shares_of_marks(rules: [Rule]) -> List<List<i128>> {
  ways_to_share("sum", rules, [])
    .map(shares => ["digit", "plus", "open", "close"].map(kind => shares.by_symbol[kind]))
}

fn has_shares(rules: [Rule], supplies: [Price]) -> Bool {
  not ways_to_share("sum", rules, supplies).is_empty()
}

test "a kind's share is the least that any rule charges it" {
  expect shares_of_marks(sums) == [[0, 2, 1, 0]]
  expect shares_of_marks(sums + [Rule("term", "plus digit", 1)]) == [[0, 1, 1, 0]]
  expect shares_of_marks(sums + [Rule("term", "digit plus", 9)]) == [[0, 0, 1, 0]]
}

test "a supply pays its kind's share, and isn't counted if no rule mentions that kind" {
  rules = sums + [Rule("sum", "sum plus term", -8)]
  expect has_shares(rules, [Price("plus", 8), Price("digit", 6), Price("dot", 0)])
  expect not has_shares(rules, [Price("plus", 3), Price("digit", 6), Price("dot", 0)])
}

test "a bonus is shared out, unless it has no kind to go to or is more than a supply's price" {
  rules = sums + [Rule("sum", "sum plus term", -8)]
  expect shares_of_marks(rules) == [[0, -8, 1, 0]]
  expect has_shares(rules, [Price("plus", 8)])
  expect not has_shares(rules, [Price("plus", 7)])
  expect shares_of_marks(sums + [Rule("sum", "sum term", -1)]) == []
}

test "paying ahead counts a rule that has only heads in its body" {
  rules = sums[1..] + [Rule("sum", "term", 30)]
  expect shares_of_marks(rules) == [[0, 2, 1, 0], [0, 2, 31, 0]]
  expect ways_to_share("sum", rules, []).map(shares => shares.root) == [0, 30]
  expect shares_of_marks(sums[1..] + [Rule("sum", "term", -30)]) == [[0, 2, -29, 0]]
}

test "a cheapest tree may cost more than any number can hold" {
  doubling = List.filled_by(200, at => Rule("h{at + 1}", "h{at} h{at}", Int.max_value()))
  expect shares_of_marks(sums + doubling) == [[0, 2, 1, 0], [0, 2, 1, 0]]
}

// For each way, gives the shares of an open and a close.
fn tilts(rules: [Rule], prices: Prices) -> List<(i128, i128)> {
  ways_to_tilt("sum", rules, PriceList(prices), ways_to_share("sum", rules, [])[0])
    .map(shares => (shares.by_symbol["open"], shares.by_symbol["close"]))
}

test "shares only move between brackets that always pair up, and that have a price" {
  prices = Prices { other_skips: 900, supplies: [Price("open", 80), Price("digit", 8)] }
  expect tilts(sums, prices) == [(11, -10), (-9, 10), (41, -40), (-39, 40)]
  expect tilts(sums, Prices { supplies: [Price("digit", 8)] }) == []
  expect tilts(sums + [Rule("term", "digit close")], prices) == []
}
