// Runs inputs with far too many paths to list, and checks the costs against what they have to be.

import uncertain { Grammar, Lattice, Rule, Token }
import ./support/checks { Limits, check, timed }
import ./support/samples { guess, lexicon_rules }

// Each mark has a free guess, and a second guess that costs one more than the mark's position.
fn two_guesses(size: Int, kind_at: fn(Int) -> Text) -> Lattice {
  var tokens = List<Token>()
  for at in 0..size {
    kind = kind_at(at)
    tokens.extend([guess(at, kind, "x", at + 1), guess(at, kind, "y", 0)])
  }

  Lattice { start: 0, end: size, tokens }
}

// The best costs of such a lattice are the lowest sums of distinct numbers from 1 to its size.
fn lowest_sums(size: Int, count: Int) -> List<Int> {
  var sums: List<Int> = [0]
  for number in 1..=size {
    sums = (sums + sums.map(sum => sum + number)).sorted()
    sums.truncate(count)
  }

  sums
}

fn run(name: Str, rules: [Rule], size: Int, count: Int, kind_at: fn(Int) -> Text) {
  lattice = two_guesses(size, kind_at)
  (found, _) = timed(name, Limits {}, () => Grammar("s", rules).parse(lattice, count))
  check(name, found.readings.map(reading => reading.cost) == lowest_sums(size, count))
  check(name, found.readings[0].tree_text(lattice).count("y") == size)
}

fn arithmetic_kind(at: Int) -> Text {
  if at % 2 == 0 { "digit" } else if at % 6 == 1 { "*" } else { "+" }
}

// Each mark could be any of five kinds. The right one is free, and any other guess costs one.
fn run_unsure(rules: [Rule], size: Int) {
  var tokens = List<Token>()
  for at in 0..size {
    for kind in ["digit", "+", "*", "(", ")"] {
      cost = if kind == arithmetic_kind(at) { 0 } else { 1 }
      tokens.push(guess(at, kind, kind, cost))
    }
  }

  (name, lattice) = ("unsure kinds", Lattice { start: 0, end: size, tokens })
  (found, _) = timed(name, Limits {}, () => Grammar("s", rules).parse(lattice, 5))

  // The runners-up each swap one operator for the other.
  check(name, found.readings.map(reading => reading.cost) == [0, 1, 1, 1, 1])
}

fn main() {
  arithmetic = [
    Rule("s", "s + term"),
    Rule("s", "term"),
    Rule("term", "term * factor"),
    Rule("term", "factor"),
    Rule("factor", "( s )"),
    Rule("factor", "digit"),
  ]

  run("arithmetic", arithmetic, 50_001, 5, arithmetic_kind)
  run("many readings", arithmetic, 101, 1000, arithmetic_kind)
  run_unsure(arithmetic, 201)
  run("right recursion", [Rule("s", "a s"), Rule("s", "")], 50_000, 5, _ => "a")
  run("every bracketing", [Rule("s", "s s"), Rule("s", "a")], 200, 5, _ => "a")

  list = [Rule("s", "list"), Rule("s", "list ,"), Rule("list", "list , item"), Rule("list", "item")]
  run("trailing comma", list, 50_000, 5, at => if at % 2 == 0 { "item" } else { "," })

  run("large lexicon", lexicon_rules(), 5000, 5, at => "w{at * 7}")
}
