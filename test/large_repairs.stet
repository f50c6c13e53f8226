// Repairs large inputs, and checks the costs and the times against what they have to be.

import tasks
import uncertain { Fix, Grammar, Price, Prices, Repair, Repairer, Rule }
import ./support/samples {
  bracketed_sums, every_repair, lexicon_rules, prose, repeated, row, term_rules,
}

data WrongReadings { name: Text }
data TooSlow { name: Text, time: Duration }

const time_limit = 10s

// There has to be just one reading, with this cost and these repairs.
fn run(name: Str, grammar: Grammar, prices: Prices, kinds: [Text], cost: Int, repairs: [Repair]) {
  lattice = row(kinds)
  start = Clock.monotonic()
  found = Repairer(grammar, prices).parse(lattice, 5)
  time = Clock.monotonic() - start
  Console.print("{name}: {kinds.size} marks in {time}")

  [reading] = found.readings else fail WrongReadings { name }
  if reading.cost != cost or reading.repairs != repairs { fail WrongReadings { name } }
  if lattice.furthest_position() != lattice.end { fail WrongReadings { name } }
  if time > time_limit { fail TooSlow { name, time } }
}

fn run_smudged(name: Str, grammar: Grammar, kinds: [Text], cost: Int) {
  var repairs = List<Repair>()
  for at, kind in kinds {
    if kind == "smudge" { repairs.push(Repair { fix: :skip(at), price: 10 }) }
  }

  run(name, grammar, Prices { skips: [Price("smudge", 10)] }, kinds, cost, repairs)
}

fn with_smudges(kinds: [Text], spacing: Int) -> List<Text> {
  var smudged = List<Text>()
  for at, kind in kinds {
    smudged.push(kind)
    if (at + 1) % spacing == 0 { smudged.push("smudge") }
  }

  smudged
}

// The sum ends in a plus, so it needs one more digit.
fn run_unfinished(name: Str, prices: Prices, size: Int) {
  last = Repair { fix: :supply("digit", size), price: 7 }
  run(name, bracketed_sums(), prices, repeated("digit plus", size / 2), 2 * size + 7, [last])
}

// The best reading has to come soon, with this cost and just one of these fixes.
fn run_one_fault(name: Str, repairer: Repairer, kinds: [Text], cost: Int, fixes: [Fix]) {
  lattice = row(kinds)
  limits = tasks.Limits { cpu: :total(2s), memory: 300_000_000 }
  start = Clock.monotonic()
  found = tasks.isolated(limits: limits, () => repairer.parse(lattice, 1))
  Console.print("{name}: {lattice.end} marks in {Clock.monotonic() - start}")

  [reading] = found.readings else fail WrongReadings { name }
  [repair] = reading.repairs else fail WrongReadings { name }
  if reading.cost != cost or not fixes.has(repair.fix) { fail WrongReadings { name } }
}

fn run_stray_stop() {
  repairer = Repairer(prose(), Prices { skips: [Price("stop", 10_000)] })
  text = repeated("word ".repeat(19) + "stop", 2000, "stop")
  run_one_fault("a stray stop", repairer, text, 50_001, [:skip(39_999), :skip(40_000)])
}

fn run_missing_marks() {
  products = Grammar(
    "sum",
    [
      Rule("sum", "product"),
      Rule("sum", "sum plus product", 2),
      Rule("product", "term"),
      Rule("product", "product times term", 2),
    ] + term_rules(),
  )

  digits = Repairer(products, Prices { supplies: [Price("digit", 7000), Price("plus", 7000)] })
  run_one_fault("a missing digit", digits, repeated("digit times", 2000), 15_000, [
    :supply("digit", 4000),
  ])

  stops = Repairer(prose(), Prices { supplies: [Price("stop", 7000)] })
  run_one_fault("a missing stop", stops, repeated("word", 4000), 11_000, [:supply("stop", 4000)])
}

fn main() {
  run_missing_marks()
  run_stray_stop()
  run_smudged(
    "a few smudges",
    bracketed_sums(),
    with_smudges(repeated("digit plus", 25_000, "digit"), 500),
    101_101,
  )

  blot = repeated("smudge", 20_000)
  run_smudged(
    "long blots",
    bracketed_sums(),
    blot + repeated("digit plus", 5000, "digit") + blot,
    20_001 + 40_000 * 11,
  )

  words = with_smudges(List.filled_by(5000, at => "w{at * 7}"), 2)
  run_smudged("large lexicon", Grammar("s", lexicon_rules()), words, 5000 + 2500 * 11)

  run_unfinished("every repair", every_repair(10, 7), 100)
  run_unfinished(
    "supplied digits",
    Prices { supplies: [Price("digit", 7), Price("plus", 7), Price("close", 7)] },
    50_000,
  )
}
