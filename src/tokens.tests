fn letter(from: Int, to: Int, text: Str, cost: Int = 0) -> Token {
  Token { from, to, kind: "letter", text, cost }
}

test "positions become columns, and edges are ordered by where they start" {
  tokens: List<Token> = [letter(40, 90, "n"), letter(-5, 90, "m"), letter(-5, 40, "r")]
  columns = columns_of(Lattice { start: -5, end: 90, tokens })
  expect columns.edges == [
    Edge { token: 1, from: 0, to: 2 },
    Edge { token: 2, from: 0, to: 1 },
    Edge { token: 0, from: 1, to: 2 },
  ]

  expect columns.arriving == [[], [1], [0, 2]]
  expect [0, 1, 2].map(column => columns.leaving(column).size) == [2, 1, 0]
}

test "a repeated guess keeps the first of its cheapest tokens" {
  tokens: List<Token> = [
    letter(0, 1, "a", 5),
    letter(0, 1, "b", 9),
    letter(0, 1, "a", 2),
    letter(0, 1, "a", 2),
  ]

  expect columns_of(Lattice { start: 0, end: 1, tokens }).edges.map(edge => edge.token) == [1, 2]
}

test "tokens that reach outside the start and end are left out" {
  tokens: List<Token> = [letter(0, 2, "a"), letter(1, 2, "b"), letter(1, 3, "c")]
  expect columns_of(Lattice { start: 1, end: 2, tokens }).edges.map(edge => edge.token) == [1]
}

test "a lattice or a token that doesn't run forward is refused" {
  expect columns_of(Lattice { start: 1, end: 0, tokens: [] }) fails :ends_before_start

  tokens: List<Token> = [letter(0, 1, "a"), letter(1, each(0, 1), "b")]
  expect columns_of(Lattice { start: 0, end: 1, tokens }) fails :not_forward(1)
}
