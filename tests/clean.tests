// A lattice is clean if a plain parse returns as many readings as were asked for.

import uncertain { CostOverflow, Grammar, Lattice, Price, Prices, Repair, Repairer, Rule, Token }
import ../test/support/samples { bracketed_sums, every_repair, skip, supply }
import ./helpers { digit, expect_plain, marks, word }

const generous = every_repair(10_000, 7000)

// Gives each reading as its cost, its path's text and its repairs.
fn best(
  lattice: Lattice,
  count: Int,
  prices: Prices = generous,
  grammar: Grammar = bracketed_sums(),
) -> List<(Int, Text, List<Repair>)> {
  Repairer(grammar, prices)
    .parse(lattice, count).readings
    .map(reading => (reading.cost, lattice.text(reading.path), reading.repairs))
}

test "a clean lattice gets the plain answer in full" {
  var lattice = marks("1 + 1")
  lattice.tokens.extend([digit(0, 1, "7", 4), digit(2, 3, "7", 6)])
  expect best(lattice, 3) == [(5, "1 + 1", []), (8, "7 + 1", []), (10, "1 + 7", [])]

  found = Repairer(bracketed_sums(), generous).parse(lattice, 3)
  expect found.disagreements.map(place => (place.from, place.to)) == [(0, 1), (2, 3)]
  expect_plain(found, bracketed_sums().parse(lattice, 3))
}

test "a lattice with no plain reading is repaired" {
  expect best(marks("1 + . 2"), 1) == [(10_006, "1 + . 2", [skip(2, 10_000)])]
}

test "whether a lattice is clean depends on how many readings are asked for" {
  var lattice = marks("1 + 2")
  lattice.tokens.push(Token { from: 2, to: 3, kind: "smudge", text: ".", cost: 3 })
  expect best(lattice, 1) == [(5, "1 + 2", [])]
  expect best(lattice, 2)
    == [(5, "1 + 2", []), (17_007, "1 + .", [supply("digit", 2, 7000), skip(3, 10_000)])]
}

test "a lattice is refused even if no readings are asked for" {
  var lattice = marks("1 + 2")
  found = Repairer(bracketed_sums(), generous).parse(lattice, 0)
  expect found.readings == [] and found.disagreements == []

  lattice.tokens.push(digit(2, 2, "2"))
  expect best(lattice, each(0, 1)) fails :not_forward(3)
}

test "a clean lattice gets another path's repair if it's cheaper, but not if it only ties" {
  var lattice = marks("1 + . 2")
  lattice.tokens.push(digit(2, 4, "42", 20))
  expect best(lattice, 1, Prices { skips: [Price("smudge", 10)] })
    == [(16, "1 + . 2", [skip(2, 10)])]
  expect best(lattice, 1, Prices { other_skips: 17 }) == [(23, "1 + . 2", [skip(2, 17)])]
  expect best(lattice, 1, Prices { other_skips: 18 }) == [(24, "1 + 42", [])]

  // Now it isn't clean, so the tie goes to the token that's listed first.
  expect best(lattice, 2, Prices { other_skips: 18 })
    == [(24, "1 + . 2", [skip(2, 18)]), (24, "1 + 42", [])]
}

test "a clean lattice's own path is repaired if that's cheaper" {
  dear = Grammar("sum", bracketed_sums().rules + [Rule("term", "digit smudge", 10_001)])
  expect best(marks("1 ."), 1, generous, dear) == [(10_002, "1 .", [skip(1, 10_000)])]

  bonus = Grammar("s", [Rule("s", "digit"), Rule("s", "digit close", -7001)])
  expect best(marks("1"), 1, generous, bonus) == [(0, "1", [supply("close", 1, 7000)])]
}

test "a lattice isn't clean if its plain parse overflows" {
  grammar = Grammar("s", [Rule("s", "t", -1), Rule("t", "a", 1), Rule("s", "b close", -7000)])
  dearest = Int.max_value()
  lattice = Lattice {
    start: 0,
    end: 1,
    tokens: [word(0, 1, "b", dearest), word(0, 1, "a", dearest)],
  }

  expect grammar.parse(lattice, 1) fails CostOverflow {}
  expect best(lattice, 1, generous, grammar) == [(dearest, "b", [supply("close", 1, 7000)])]
}

test "a path's cheaper repair wins, even if there's no other path for the readings that are asked for" {
  sums = bracketed_sums().rules.filter(rule => rule.body != ["digit"])
    + [Rule("term", "number"), Rule("number", "digit")]
  count = each(1, 2)
  dearer = Grammar("sum", sums + [Rule("number", "number digit", 7003)])
  expect best(marks("1 2"), count, generous, dearer) == [(7004, "1 2", [supply("plus", 1, 7000)])]

  tied = Grammar("sum", sums + [Rule("number", "number digit", 7002)])
  expect best(marks("1 2"), count, generous, tied) == [(7004, "1 2", [])]
}

test "a repaired reading that only ties can't make a clean lattice overflow" {
  grammar = Grammar("s", [Rule("s", "a"), Rule("s", "t", -1), Rule("t", "b", 1)])
  prices = Prices { skips: [Price("smudge", 0)] }
  dearest = Int.max_value()
  tokens: List<Token> = [word(0, 1, "b", dearest), word(1, 2, "smudge"), word(0, 2, "a", dearest)]
  lattice = Lattice { start: 0, end: 2, tokens }
  expect best(lattice, 1, prices, grammar) == [(dearest, "a", [])]
  expect best(lattice, 2, prices, grammar) fails CostOverflow {}
}
