import uncertain {
  Choice, CostOverflow, Disagreement, Grammar, Lattice, Price, Prices, RepairedReading, Repairer,
  Rule,
}
import ../test/support/samples { bracketed_sums, guess, prose, repeated, row, skip, supply }
import ./helpers { digit, marks, repaired, summaries }

fn smudges(price: Int) -> Prices { Prices { skips: [Price("smudge", price)] } }

// Gives each node with this symbol as its stretch and its cost.
fn nodes(reading: RepairedReading, symbol: Str) -> List<(Int, Int, Int)> {
  reading.tree.filter(node => node.symbol == symbol).map(node => (node.first, node.end, node.cost))
}

test "a skipped token is on the path and in the cost, but not in the tree" {
  lattice = marks("1 + . 2")
  expect summaries(lattice, Prices {}) == []
  expect summaries(lattice, smudges(10)) == [(16, "[sum [sum [term 1]] + [term 2]]", [skip(2, 10)])]

  reading = repaired(lattice, smudges(10)).readings[0]
  expect reading.path == [0, 1, 2, 3]
  expect nodes(reading, "sum") == [(0, 1, 1), (0, 4, 5)]
  expect nodes(reading, "plus") == [(1, 2, 1)]
  expect nodes(reading, "term") == [(0, 1, 1), (3, 4, 1)]
}

test "repaired and unrepaired readings compete, and disagree about skipped tokens too" {
  var lattice = marks("1 + . 2")
  lattice.tokens.push(digit(2, 4, "42", 20))
  unrepaired = "[sum [sum [term 1]] + [term 42]]"
  expect summaries(lattice, smudges(10))
    == [(16, "[sum [sum [term 1]] + [term 2]]", [skip(2, 10)]), (24, unrepaired, [])]
  expect summaries(lattice, smudges(30))
    == [(24, unrepaired, []), (36, "[sum [sum [term 1]] + [term 2]]", [skip(2, 30)])]

  choices = [Choice { path: [2, 3], readings: [0] }, Choice { path: [4], readings: [1] }]
  expect repaired(lattice, smudges(10)).disagreements == [Disagreement { from: 2, to: 4, choices }]
}

test "a path comes once, repaired in its cheapest way" {
  supplies = [Price("close", 7)]
  expect summaries(marks("( 1"), Prices { skips: [Price("open", 9)], supplies })
    == [(10, "[sum [term ( [sum [term 1]] <close>]]", [supply("close", 2, 7)])]
  expect summaries(marks("( 1"), Prices { skips: [Price("open", 6)], supplies })
    == [(8, "[sum [term 1]]", [skip(0, 6)])]
}

const mixed = Prices {
  skips: [Price("smudge", 0), Price("plus", 9)],
  other_skips: 4,
  supplies: [Price("digit", 5)],
}

test "a listed kind has its own price, and supplies come before skips" {
  lattice = marks(". 1 + ,")
  repairs = [skip(0, 0), supply("digit", 3, 5), skip(3, 4)]
  expect summaries(lattice, mixed) == [(15, "[sum [sum [term 1]] + [term <digit>]]", repairs)]

  reading = repaired(lattice, mixed).readings[0]
  expect nodes(reading, "sum") == [(1, 2, 1), (1, 3, 9)]
  expect nodes(reading, "digit") == [(1, 2, 1), (3, 3, 5)]
  expect summaries(marks(""), mixed) == [(5, "[sum [term <digit>]]", [supply("digit", 0, 5)])]
}

test "every token may be skipped, and a supply before the first kept one is at the start" {
  expect summaries(marks(". ,"), mixed)
    == [(11, "[sum [term <digit>]]", [supply("digit", 0, 5), skip(0, 0), skip(1, 4)])]
  expect repaired(marks(". + 1"), mixed).readings[0].repairs == [supply("digit", 0, 5), skip(0, 0)]
}

test "a kind that's listed twice is skipped at its lower price, and an unlisted one never is" {
  skips = [Price("smudge", 6), Price("smudge", 5), Price("smudge", 7)]
  expect summaries(marks("1 ."), Prices { skips }) == [(7, "[sum [term 1]]", [skip(1, 5)])]
  expect summaries(marks("1 ,"), Prices { skips }) == []
}

test "no repair bridges a gap" {
  var lattice = marks("1 + . 2")
  expect lattice.furthest_position() == 4
  _ = lattice.tokens.remove(2)
  expect summaries(lattice, Prices { other_skips: 1, supplies: [Price("digit", 1)] }) == []
  expect lattice.furthest_position() == 2
}

test "skips can overflow a reading's cost or bring it back, but count for nothing in a node's" {
  expect repaired(marks("1 ."), smudges(Int.max_value())) fails CostOverflow {}

  // The skip and its token don't fit in 64 bits, but the reading does.
  var lattice = marks("1 .")
  (lattice.tokens[0].cost, lattice.tokens[1].cost) = (Int.min_value(), Int.max_value())
  expect repaired(lattice, smudges(Int.max_value())).readings[0].cost == Int.max_value() - 1

  // The reading would fit, but its root doesn't.
  var other = marks("1 . + 2")
  (other.tokens[0].cost, other.tokens[1].cost) = (Int.max_value(), Int.min_value())
  expect repaired(other, smudges(0)) fails CostOverflow {}
}

test "a lattice is refused as it is with no prices" {
  expect repaired(Lattice { start: 1, end: 0, tokens: [] }, mixed) fails :ends_before_start
  expect repaired(
    Lattice { start: 0, end: 1, tokens: [digit(1, 1, "2")] },
    mixed,
  ) fails :not_forward(0)
}

test "a path that costs the same unrepaired comes unrepaired" {
  grammar = Grammar("sum", bracketed_sums().rules + [Rule("term", "digit smudge", 10)])
  expect summaries(marks("1 ."), smudges(10), grammar) == [(12, "[sum [term 1 .]]", [])]
  expect summaries(marks("1 ."), smudges(9), grammar) == [(11, "[sum [term 1]]", [skip(1, 9)])]
}

test "an unrepaired path isn't refused because an equally cheap repair would overflow" {
  grammar = Grammar("s", [Rule("s", "digit", 1), Rule("s", "digit t"), Rule("t", "smudge", 1)])

  var lattice = marks("1 .")
  (lattice.tokens[0].cost, lattice.tokens[1].cost) = (Int.max_value(), -5)
  expect summaries(lattice, smudges(0), grammar) == [(Int.max_value() - 4, "[s 1 [t .]]", [])]
}

test "a stray stop after many sentences gets the same repair for a small count and a large one" {
  others = [guess(0, "word", "y", 2), guess(1, "word", "y", 3), guess(2, "word", "y", 5)]
  lattice = row(repeated("word word word stop", 30, "stop"), others)
  count = each(5, 6, 8, Int.max_value())
  found = Repairer(prose(), Prices { skips: [Price("stop", 10_000)] }).parse(lattice, count)
  expect found.readings.map(reading => reading.cost)
    == List.filled_by(min(count, 8), rank => 10_121 + rank)
  expect found.readings.all(reading => reading.repairs == [skip(119, 10_000)])
  expect found.disagreements.map(place => (place.from, place.to)) == [(0, 1), (1, 2), (2, 3)]
}
