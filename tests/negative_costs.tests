import uncertain { Grammar, Lattice, Rule }
import ./helpers { trees, word }

test "a rule's bonus can put a dearer path first" {
  grammar = Grammar("s", [Rule("s", "a"), Rule("s", "t", -9), Rule("t", "s", 9), Rule("t", "b")])
  lattice = Lattice { start: 0, end: 1, tokens: [word(0, 1, "a", 1), word(0, 1, "b", 5)] }
  expect trees(grammar, lattice) == ["-4 [s [t b]]", "1 [s a]"]
}

test "a loop that uses a token may have a bonus" {
  grammar = Grammar("s", [Rule("s", "s a", -1), Rule("s", "")])
  lattice = Lattice { start: 0, end: 2, tokens: [word(0, 1, "a"), word(1, 2, "a")] }
  expect trees(grammar, lattice) == ["-2 [s [s [s] a] a]"]
}

test "a loop that gets cheaper without using a token is refused" {
  expect Grammar("s", [Rule("s", "s", -1)]) fails :negative_loop("s")
  expect Grammar("s", [Rule("s", "t s t", 1), Rule("t", "", -1)]) fails :negative_loop("s")
  expect Grammar("s", [Rule("s", "s s"), Rule("s", "", -1)]) fails :negative_loop("s")
}

test "a long chain of bonuses isn't taken for a loop, in either order" {
  var rules = List.filled_by(40, n => Rule("s{n}", "gap s{n + 1} gap", -1))
  rules.extend([Rule("s40", "a"), Rule("s40", ""), Rule("gap", "")])
  if each(false, true) { rules.reverse() }

  lattice = Lattice { start: 0, end: 1, tokens: [word(0, 1, "a")] }
  expect Grammar("s0", rules).parse(lattice, 2).readings.map(reading => reading.cost) == [-40]
}

test "an empty symbol whose cost is too far below zero is refused" {
  rules: List<Rule> = [Rule("s", "t t"), Rule("s", ""), Rule("t", "", Int.min_value())]
  expect Grammar("s", rules) fails :empty_cost_overflow("s")
}

test "a loop that doubles a bonus is called a loop, even if its cost overflows first" {
  lexicon = List.filled_by(100, n => Rule("word{n}", "a"))
  expect Grammar("s", lexicon + [Rule("s", "s s"), Rule("s", "", -1)]) fails :negative_loop("s")

  // The symbol that overflows first is above the loop.
  rules = [Rule("s", "t t t"), Rule("t", "u u"), Rule("u", "t"), Rule("u", "", -1)]
  expect Grammar("s", lexicon + rules) fails :negative_loop("t")
}

test "a long loop is refused if it gains one each time around, and not if it breaks even" {
  (size, gap) = (each(1, 2, 3, 70), each("", "gap", "gap gap gap"))
  var rules = List.filled_by(size, n => Rule("s{n}", "{gap} s{(n + 1) % size} {gap}", -1))
  if each(false, true) { rules.reverse() }
  rules.extend([Rule("gap", ""), Rule("s{size - 1}", each("a", ""))])

  // One of the loop's rules pays back the others' bonuses.
  at = rules.find_where(rule => rule.head == "s{size - 1}") else panic("the loop has that head")
  rules[at].cost = size - 1
  expect Grammar("s0", rules) succeeds
  rules[at].cost -= 1
  expect Grammar("s0", rules) fails :negative_loop(_)
}

test "a loop isn't blamed on a rule that only uses it" {
  rules = [Rule("noise", "noise", -1), Rule("s", "gap noise a"), Rule("gap", "")]
  expect Grammar("s", rules + [Rule("noise", each("b", ""))]) fails :negative_loop("noise")
}

test "a loop that a whole lexicon uses is refused promptly" {
  lexicon = List.filled_by(20_000, n => Rule("word{n}", "gap noise a"))
  rules = [Rule("gap", ""), Rule("gap", "gap noise", -1), Rule("noise", "")]
  expect Grammar("word0", rules + lexicon) fails :negative_loop("gap")
}
