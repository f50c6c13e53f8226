// Repairs large inputs, and checks the costs and the times against what they have to be.

import uncertain { Grammar, Price, Prices, Repair, Repairer, Rule }
import ./support/checks { Limits, check, tight, timed }
import ./support/samples {
  bracketed_sums, every_repair, lexicon_rules, prose, repeated, row, skip, supply, term_rules,
}

// Asking for `count` readings has to give just one, with this cost and one of these lists of
// repairs.
data Expected { cost: Int, one_of: List<List<Repair>>, count: Int = 5, limits: Limits = Limits {} }

fn run(name: Str, grammar: Grammar, prices: Prices, kinds: [Text], expected: Expected) {
  lattice = row(kinds)
  (found, _) =
    timed(name, expected.limits, () => Repairer(grammar, prices).parse(lattice, expected.count))
  check(name, found.readings.map(each => each.cost) == [expected.cost])
  check(name, expected.one_of.has(found.readings[0].repairs))
  check(name, lattice.furthest_position() == lattice.end)
}

fn run_smudged(name: Str, grammar: Grammar, kinds: [Text], cost: Int) {
  var repairs = List<Repair>()
  for at, kind in kinds {
    if kind == "smudge" { repairs.push(skip(at, 10)) }
  }

  prices = Prices { skips: [Price("smudge", 10)] }
  run(name, grammar, prices, kinds, Expected { cost, one_of: [repairs] })
}

fn with_smudges(kinds: [Text], spacing: Int) -> List<Text> {
  var smudged = List<Text>()
  for at, kind in kinds {
    smudged.push(kind)
    if (at + 1) % spacing == 0 { smudged.push("smudge") }
  }

  smudged
}

// The sum ends in a plus, so it needs one more digit.
fn run_unfinished(name: Str, prices: Prices, size: Int) {
  expected = Expected { cost: 2 * size + 7, one_of: [[supply("digit", size, 7)]] }
  run(name, bracketed_sums(), prices, repeated("digit plus", size / 2), expected)
}

// The best reading has to come soon, with this cost and just one of these repairs.
fn one_fault(cost: Int, repairs: [Repair]) -> Expected {
  Expected { cost, one_of: repairs.map(repair => [repair]), count: 1, limits: tight }
}

fn run_stray_stop() {
  kinds = repeated("word ".repeat(19) + "stop", 2000, "stop")
  expected = one_fault(50_001, [skip(39_999, 10_000), skip(40_000, 10_000)])
  run("a stray stop", prose(), Prices { skips: [Price("stop", 10_000)] }, kinds, expected)
}

fn run_missing_stop() {
  prices = Prices { supplies: [Price("stop", 7000)] }
  expected = one_fault(11_000, [supply("stop", 4000, 7000)])
  run("a missing stop", prose(), prices, repeated("word", 4000), expected)
}

fn run_missing_digit() {
  products: List<Rule> = [
    Rule("sum", "product"),
    Rule("sum", "sum plus product", 2),
    Rule("product", "term"),
    Rule("product", "product times term", 2),
  ]

  grammar = Grammar("sum", products + term_rules())
  prices = Prices { supplies: [Price("digit", 7000), Price("plus", 7000)] }
  expected = one_fault(15_000, [supply("digit", 4000, 7000)])
  run("a missing digit", grammar, prices, repeated("digit times", 2000), expected)
}

fn main() {
  run_missing_digit()
  run_missing_stop()
  run_stray_stop()
  run_smudged(
    "a few smudges",
    bracketed_sums(),
    with_smudges(repeated("digit plus", 25_000, "digit"), 500),
    101_101,
  )

  blot = repeated("smudge", 20_000)
  run_smudged(
    "long blots",
    bracketed_sums(),
    blot + repeated("digit plus", 5000, "digit") + blot,
    20_001 + 40_000 * 11,
  )

  words = with_smudges(List.filled_by(5000, at => "w{at * 7}"), 2)
  run_smudged("large lexicon", Grammar("s", lexicon_rules()), words, 5000 + 2500 * 11)

  run_unfinished("every repair", every_repair(10, 7), 100)
  run_unfinished(
    "supplied digits",
    Prices { supplies: [Price("digit", 7), Price("plus", 7), Price("close", 7)] },
    50_000,
  )
}
