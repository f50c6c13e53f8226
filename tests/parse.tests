import uncertain { CostOverflow, Grammar, Lattice, Node, Rule, Token }
import ./helpers { digit, sums, trees, word }

// The first mark may be an l or a 1, and the next two may be a + and a 1, or together a 4.
fn smudged_sum() -> Lattice {
  tokens: List<Token> = [
    word(0, 1, "l", 1),
    digit(0, 1, "1", 3),
    word(1, 2, "+", 2),
    digit(2, 3, "1", 1),
    digit(1, 3, "4", 6),
  ]

  Lattice { start: 0, end: 3, tokens }
}

test "the grammar settles a 1 or an l, and costs rank one mark against two" {
  expect trees(sums(), smudged_sum())
    == ["8 [sum [sum [number 1]] + [number 1]]", "10 [sum [number [number 1] 4]]"]
}

test "a reading names its tokens, rules and the part of the path under each node" {
  lattice = smudged_sum()
  reading = sums().parse(lattice, 2).readings[1]
  expect reading.path == [1, 4] and lattice.text(reading.path) == "1 4"
  expect reading.tree == [
    Node { symbol: "digit", first: 0, end: 1, cost: 3, source: :leaf(1) },
    Node { symbol: "number", first: 0, end: 1, cost: 3, source: :branch(2, [0]) },
    Node { symbol: "digit", first: 1, end: 2, cost: 6, source: :leaf(4) },
    Node { symbol: "number", first: 0, end: 2, cost: 10, source: :branch(3, [1, 2]) },
    Node { symbol: "sum", first: 0, end: 2, cost: 10, source: :branch(0, [3]) },
  ]
}

test "the count may be anything from none to all" {
  expect trees(sums(), smudged_sum(), 0).is_empty()
  expect trees(sums(), smudged_sum(), 1).size == 1
  expect trees(sums(), smudged_sum(), Int.max_value()).size == 2
}

test "a gap, a missing end or an ungrammatical path gives no readings" {
  expect trees(sums(), Lattice { start: 0, end: 3, tokens: [digit(0, 1, "1"), digit(2, 3, "2")] })
    == []
  expect trees(sums(), Lattice { start: 0, end: 2, tokens: [digit(0, 1, "1")] }) == []
  expect trees(sums(), Lattice { start: 0, end: 2, tokens: [digit(1, 2, "1")] }) == []
  expect trees(sums(), Lattice { start: 0, end: 1, tokens: [word(0, 1, "+")] }) == []
  expect trees(sums(), Lattice { start: 0, end: 0, tokens: [] }) == []
}

test "a path with two trees is returned once, with the cheaper" {
  grammar =
    Grammar("s", [Rule("s", "a bc", 5), Rule("s", "ab c", 4), Rule("ab", "a b"), Rule("bc", "b c")])
  lattice = Lattice {
    start: 0,
    end: 3,
    tokens: [word(0, 1, "a"), word(1, 2, "b"), word(2, 3, "c")],
  }

  expect trees(grammar, lattice) == ["4 [s [ab a b] c]"]
}

test "a guess that's listed twice gives one reading, at its lower cost" {
  lattice = Lattice { start: 0, end: 1, tokens: [digit(0, 1, "7", 5), digit(0, 1, "7", -2)] }
  expect trees(sums(), lattice) == ["-2 [sum [number 7]]"]
}

test "a tie goes to the token that was listed first, where the paths part" {
  tokens: List<Token> = [
    digit(1, 2, "9"),
    digit(0, 1, "5"),
    digit(0, 2, "0", 1),
    digit(1, 2, "3"),
    digit(0, 1, "1"),
  ]
  lattice = Lattice { start: 0, end: 2, tokens }
  expect sums().parse(lattice, 9).readings.map(reading => lattice.text(reading.path, ""))
    == ["59", "53", "0", "19", "13"]
}

test "a token may stand for a symbol that also has rules" {
  lattice = Lattice { start: 0, end: 1, tokens: [word(0, 1, "number", 1), word(0, 1, "sum", 2)] }
  expect trees(sums(), lattice) == ["1 [sum number]", "2 sum"]
}

test "positions may be anywhere in an Int's range" {
  (start, end) = (Int.min_value(), Int.max_value())
  lattice = Lattice { start, end, tokens: [digit(0, end, "2"), digit(start, 0, "1")] }
  expect trees(sums(), lattice) == ["1 [sum [number [number 1] 2]]"]
}

test "a cost that overflows is refused, but only if its reading would be returned" {
  tokens: List<Token> = [digit(0, 1, "1"), digit(1, 2, "2"), digit(1, 2, "3", Int.max_value())]
  lattice = Lattice { start: 0, end: 2, tokens }
  expect trees(sums(), lattice, 1) == ["1 [sum [number [number 1] 2]]"]
  expect sums().parse(lattice, 2) fails CostOverflow {}
}

test "a token that doesn't move forward is refused" {
  lattice = Lattice { start: 0, end: 1, tokens: [digit(0, 1, "1"), digit(1, 1, "2")] }
  expect sums().parse(lattice, 1) fails :not_forward(1)
}

test "asking for all the readings doesn't list the paths that lead nowhere" {
  // There are 2^40 ways to read the digits, and each runs into "++".
  var tokens: List<Token> = [digit(0, 42, "4"), word(40, 41, "+"), word(41, 42, "+")]
  for at in 0..40 {
    tokens.extend([digit(at, at + 1, "1"), digit(at, at + 1, "7")])
  }

  expect trees(sums(), Lattice { start: 0, end: 42, tokens }, Int.max_value())
    == ["0 [sum [number 4]]"]
}

test "a large count gives the best readings, however many there are" {
  (size, count) = (each(7, 8, 9, 63, 64, 65, 600), each(63, 64, 511, 512, Int.max_value()))
  lattice = Lattice { start: 0, end: 1, tokens: List.filled_by(size, n => digit(0, 1, "{n}", -n)) }
  expect sums().parse(lattice, count).readings.map(reading => reading.path[0])
    == List.filled_by(min(size, count), rank => size - 1 - rank)
}
