import uncertain { Lattice, Token }
import ./helpers { digit, word }

fn furthest(start: Int, end: Int, tokens: [Token]) -> Int {
  Lattice { start, end, tokens }.furthest_position()
}

test "the furthest position is where a gap begins, or else the end" {
  expect furthest(0, 4, [digit(0, 1, "1"), word(1, 2, "+"), digit(3, 4, "2")]) == 2
  expect furthest(0, 4, [digit(3, 4, "2"), word(2, 3, "."), word(1, 2, "+"), digit(0, 1, "1")]) == 4
  expect furthest(-3, 4, []) == -3
}

test "a path that starts too early or passes the end doesn't count" {
  expect furthest(0, 4, [word(-1, 3, "a"), word(0, 1, "b"), word(1, 5, "c")]) == 1
}

test "a lattice that parse would refuse has a furthest position too" {
  expect furthest(5, 0, [word(5, 6, "a"), word(5, 0, "b")]) == 5
  expect furthest(0, 9, [word(0, 5, "a"), word(5, 5, "b"), word(5, 2, "c"), word(2, 9, "d")]) == 5
}

type Position = Int where 0 <= it < 8

fn furthest_from(position: Int, end: Int, tokens: [Token]) -> Int {
  onward = tokens.filter(token => token.from == position and position < token.to <= end)
  onward.map(token => furthest_from(token.to, end, tokens)).max() else position
}

test "the furthest position is that of the longest path" (
  start: Position,
  end: Position,
  spans: [(Position, Position); 12],
) {
  tokens = spans.map(((from, to)) => word(from, to, "a"))
  expect furthest(start, end, tokens) == furthest_from(start, end, tokens)
}
