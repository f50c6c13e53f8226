// What's refused, and the words that a failure is shown in.

import uncertain { Grammar, Lattice, Price, Prices, Repairer, Rule }
import ../test/support/samples { bracketed_sums }
import ./helpers { digit, marks, repaired }

fn grammar_refusal(start: Str, added: [Rule]) -> Text? {
  _ = Grammar(start, bracketed_sums().rules + added) catch refusal { return "{refusal}" }
  none
}

fn prices_refusal(prices: Prices) -> Text? {
  _ = Repairer(bracketed_sums(), prices) catch refusal { return "{refusal}" }
  none
}

fn lattice_refusal(lattice: Lattice) -> Text? {
  _ = bracketed_sums().parse(lattice, 5) catch refusal { return "{refusal}" }
  none
}

test "a missing start rule, a backward lattice and an overflow are each put in words" {
  expect grammar_refusal("total", []) == "no rule has the start symbol total as its head"
  expect lattice_refusal(Lattice { start: 1, end: 0, tokens: [] })
    == "the lattice ends before it starts"

  var lattice = marks("1 + 1")
  lattice.tokens.push(digit(0, 1, "7", Int.max_value()))
  expect lattice_refusal(lattice) == "a reading's cost doesn't fit in 64 bits"
}

test "rules that the start symbol can't reach are still refused" {
  expect grammar_refusal("sum", [Rule("noise", "noise", -1)])
    == "a loop of rules lowers the cost of noise without end"
  expect grammar_refusal("sum", [Rule("pair", "gap gap"), Rule("gap", "", Int.max_value())])
    == "the cost of an empty pair doesn't fit in 64 bits"
}

test "of several negative prices, the first skip is named, then other skips, then the first supply" {
  skips: List<Price> = [Price("tick", -1), Price("blot", -5)]
  supplies: List<Price> = [Price("plus", -3), Price("digit", -9)]
  expect prices_refusal(Prices { skips, other_skips: -2, supplies })
    == "a price for tick is negative"
  expect prices_refusal(Prices { other_skips: -2, supplies })
    == "the price for skipping other kinds is negative"
  expect prices_refusal(Prices { supplies }) == "a price for plus is negative"
}

test "a token outside the lattice is ignored, unless it doesn't move forward" {
  prices = Prices { other_skips: 1 }
  var lattice = marks("1 + 2")
  lattice.tokens.push(digit(9, 10, "3"))
  expect bracketed_sums().parse(lattice, 5).readings.map(each => each.cost) == [5]
  expect repaired(lattice, prices).readings.map(each => each.cost) == [5]

  lattice.tokens[3].to = 9
  expect lattice_refusal(lattice) == "token 3 doesn't end after it starts"
  expect repaired(lattice, prices) fails :not_forward(3)
}
