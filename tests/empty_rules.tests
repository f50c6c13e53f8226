import uncertain { Grammar, Lattice, Rule }
import ./helpers { digit, trees, word }

fn signed() -> Grammar {
  Grammar("value", [
    Rule("value", "sign digit unit"),
    Rule("sign", "", 1),
    Rule("sign", "-"),
    Rule("unit", "", 10),
    Rule("unit", "g"),
  ])
}

test "an empty rule is in the tree, and its cost counts" {
  lattice = Lattice {
    start: 0,
    end: 2,
    tokens: [
      word(0, 1, "-"),
      digit(0, 1, "1"),
      digit(1, 2, "9"),
      word(1, 2, "g"),
      digit(0, 2, "4"),
    ],
  }

  expect trees(signed(), lattice)
    == ["1 [value [sign] 1 [unit g]]", "10 [value [sign -] 9 [unit]]", "11 [value [sign] 4 [unit]]"]
}

test "a lattice with no length has one reading, if the start symbol can be empty" {
  lattice = Lattice { start: 7, end: 7, tokens: [] }
  grammar =
    Grammar("s", [Rule("s", "s s"), Rule("s", "", 9), Rule("s", "t t t", 1), Rule("t", "", 2)])
  expect trees(grammar, lattice) == ["7 [s [t] [t] [t]]"]
  expect trees(grammar, lattice, 0) == []
  expect trees(signed(), lattice) == []
}

test "an empty symbol whose cost overflows is refused, unless it has a cheaper way" {
  rules: List<Rule> = [Rule("s", "t t"), Rule("t", "", Int.max_value())]
  expect Grammar("s", rules) fails :empty_cost_overflow("s")

  grammar = Grammar("s", rules + [Rule("s", "u"), Rule("u", "")])
  expect trees(grammar, Lattice { start: 0, end: 0, tokens: [] }) == ["0 [s [u]]"]
}

test "a rule isn't refused because its first few symbols would overflow when they're empty" {
  dear = Rule("t", "", Int.max_value())
  lattice = Lattice { start: 0, end: 2, tokens: [word(0, 1, "t"), word(1, 2, "a")] }

  // This s can't be empty at all.
  grammar = Grammar("s", [Rule("s", "t t a"), Rule("s", "t a"), dear])
  expect trees(grammar, lattice) == ["0 [s t a]"]

  // The third symbol brings the sum back in range, from above or from below.
  for (cost, rest) in [(Int.max_value(), -Int.max_value()), (-Int.max_value(), Int.max_value())] {
    balanced = Grammar("s", [Rule("s", "t t u"), Rule("t", "", cost), Rule("u", "", rest)])
    expect trees(balanced, Lattice { start: 0, end: 0, tokens: [] }) == ["{cost} [s [t] [t] [u]]"]
  }
}

test "an overflow isn't blamed on a symbol whose lowest cost fits" {
  rules = [
    Rule("dear", "", Int.max_value()),
    Rule("bonus", "", -Int.max_value()),
    Rule("double", "dear dear"),
    Rule("s", "double bonus bonus"),
    Rule("s", "dear dear dear"),
  ]

  expect Grammar("s", rules) fails :empty_cost_overflow("double")
}

test "a cost that doubles far past 128 bits is refused where it first overflows" {
  rules = List.filled_by(200, n => Rule("s{n + 1}", "s{n} s{n}"))
  expect Grammar("s200", rules + [Rule("s0", "", 1)]) fails :empty_cost_overflow("s63")
  expect Grammar("s200", rules + [Rule("s0", "", -1)]) fails :empty_cost_overflow("s64")
}
