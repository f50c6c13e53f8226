import uncertain { Choice, Disagreement, Grammar, Lattice, Rule, Token }
import ../test/support/samples { bracketed_sums }
import ./helpers { digit, sums, word }

fn places(tokens: [Token], end: Int, count: Int) -> List<Disagreement> {
  sums().parse(Lattice { start: 0, end, tokens }, count).disagreements
}

test "each doubtful mark is a place of its own, even beside another" {
  tokens = [
    digit(0, 1, "1"),
    digit(0, 1, "7", 1),
    digit(1, 2, "0"),
    digit(1, 2, "8", 2),
    digit(2, 3, "5"),
  ]

  expect places(tokens, 3, 3) == [
    Disagreement {
      from: 0,
      to: 1,
      choices: [Choice { path: [0], readings: [0, 2] }, Choice { path: [1], readings: [1] }],
    },
    Disagreement {
      from: 1,
      to: 2,
      choices: [Choice { path: [2], readings: [0, 1] }, Choice { path: [3], readings: [2] }],
    },
  ]

  // Only the readings that are returned count.
  expect places(tokens, 3, 2).map(place => place.from) == [0]
  expect places(tokens, 3, each(0, 1)) == []
}

test "tokens that overlap make one place, which lasts until all the paths meet" {
  tokens = [digit(0, 1, "1"), digit(1, 3, "4"), digit(0, 2, "6", 1), digit(2, 3, "9")]
  choices: List<Choice> = [
    Choice { path: [0, 1], readings: [0] },
    Choice { path: [2, 3], readings: [1] },
  ]

  expect places(tokens, 3, 9) == [Disagreement { from: 0, to: 3, choices }]
}

test "readings agree on a token even if their trees use it differently" {
  grammar = Grammar("s", [Rule("s", "x a"), Rule("s", "y b"), Rule("x", "c"), Rule("y", "c")])
  tokens: List<Token> = [word(0, 1, "c"), word(1, 2, "a"), word(1, 2, "b")]
  found = grammar.parse(Lattice { start: 0, end: 2, tokens }, 9)
  expect found.disagreements.map(place => (place.from, place.to)) == [(1, 2)]
}

test "readings that spell the same words at different positions disagree" {
  plus = Token { from: 1, to: 3, kind: "plus", text: "+", cost: 1 }
  tokens: List<Token> = [
    digit(0, 1, "1", 1),
    plus,
    digit(0, 2, "1", 1),
    Token { ..plus, from: 2, cost: 2 },
    digit(3, 4, "2", 1),
  ]

  found = bracketed_sums().parse(Lattice { start: 0, end: 4, tokens }, 5)
  expect found.readings.map(each => (each.path, each.cost)) == [([0, 1, 4], 5), ([2, 3, 4], 6)]
  expect found.disagreements.map(place => (place.from, place.to)) == [(0, 3)]
}
