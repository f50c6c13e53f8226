import uncertain { CostOverflow, Grammar, Lattice, Price, Prices, RepairedNode, Rule }
import ../test/support/samples { bracketed_sums, supply }
import ./helpers { marks, repaired, summaries }

test "a missing bracket is supplied, if it has a price" {
  expect summaries(marks("( 1"), Prices { supplies: [Price("close", 7)] })
    == [(10, "[sum [term ( [sum [term 1]] <close>]]", [supply("close", 2, 7)])]
  expect summaries(marks("( 1"), Prices { supplies: [Price("open", 7)] }) == []
}

test "a supply is a leaf with its price as its cost, and none of the path" {
  [reading] = repaired(marks("1 +"), Prices { supplies: [Price("digit", 5)] }).readings
    else panic("there's one")
  expect reading.path == [0, 1]
  expect reading.tree == [
    RepairedNode { symbol: "digit", first: 0, end: 1, cost: 1, source: :kept(0) },
    RepairedNode { symbol: "term", first: 0, end: 1, cost: 1, source: :branch(2, [0]) },
    RepairedNode { symbol: "sum", first: 0, end: 1, cost: 1, source: :branch(0, [1]) },
    RepairedNode { symbol: "plus", first: 1, end: 2, cost: 1, source: :kept(1) },
    RepairedNode { symbol: "digit", first: 2, end: 2, cost: 5, source: :supplied },
    RepairedNode { symbol: "term", first: 2, end: 2, cost: 5, source: :branch(2, [4]) },
    RepairedNode { symbol: "sum", first: 0, end: 2, cost: 9, source: :branch(1, [2, 3, 5]) },
  ]
}

test "a lattice with no length can be all supplies, which stand at its start" {
  start = each(0, -7)
  lattice = Lattice { start, end: start, tokens: [] }
  prices = Prices { supplies: [Price("digit", 5)] }
  expect summaries(lattice, prices) == [(5, "[sum [term <digit>]]", [supply("digit", start, 5)])]
  expect repaired(lattice, prices).readings[0].path == []
}

test "a supply may stand for a rule's head, even the start symbol" {
  expect summaries(marks("1 +"), Prices { supplies: [Price("term", 4), Price("digit", 5)] })
    == [(8, "[sum [sum [term 1]] + <term>]", [supply("term", 2, 4)])]
  expect summaries(marks(""), Prices { supplies: [Price("sum", 3)] })
    == [(3, "<sum>", [supply("sum", 0, 3)])]
}

test "a kind that's listed twice is supplied at its lower price" {
  supplies = [Price("digit", 6), Price("digit", 5), Price("digit", 7)]
  expect repaired(marks("+ 1"), Prices { supplies }).readings[0].repairs == [supply("digit", 0, 5)]
}

test "supplies that only break even aren't made" {
  prices = Prices { supplies: [Price("plus", 3), Price("digit", 5)] }
  expect summaries(marks("1"), prices, bracketed_sums(-8)) == [(1, "[sum [term 1]]", [])]
}

test "a supply that takes a reading's cost past 64 bits is refused" {
  expect repaired(marks("( 1"), Prices {
    supplies: [Price("close", Int.max_value())],
  }) fails CostOverflow {}
}

test "a path comes unrepaired even if the chart first finds an equally cheap repair" {
  // With the repair, t would also overflow if the digit is dear.
  repaired_way = [Rule("s", "t", -5), Rule("t", "digit unit")]
  grammar = Grammar("s", repaired_way + [Rule("s", "u"), Rule("u", "v"), Rule("v", "digit", -4)])
  var lattice = marks("1")
  lattice.tokens[0].cost = each(1, Int.max_value())
  expect summaries(lattice, Prices { supplies: [Price("unit", 1)] }, grammar)
    == [(lattice.tokens[0].cost - 4, "[s [u [v 1]]]", [])]
}

test "a supply stands at just one of its equally cheap places" {
  found = repaired(marks("( 1 + 2"), Prices { supplies: [Price("close", 7000)] })
  expect found.readings.map(each => (each.cost, each.repairs))
    == [(7007, [supply("close", 2, 7000)])]
}
