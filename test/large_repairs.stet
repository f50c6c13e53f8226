// Repairs large inputs, and checks the costs and the times against what they have to be.

import tasks
import uncertain { Fix, Grammar, Lattice, Price, Prices, Repair, Repairer, Rule, Token }

data WrongReadings { name: Text }
data TooSlow { name: Text, time: Duration }

const time_limit = 10s

fn sums() -> Grammar {
  Grammar("sum", [
    Rule("sum", "term"),
    Rule("sum", "sum plus term", 2),
    Rule("term", "digit"),
    Rule("term", "open sum close", 1),
  ])
}

fn lattice_of(kinds: [Text]) -> Lattice {
  tokens = List.filled_by(kinds.size, at => {
    Token { from: at, to: at + 1, kind: kinds[at], text: "x", cost: 1 }
  })

  Lattice { start: 0, end: kinds.size, tokens }
}

// The kinds of "1 + 1 + …".
fn formula(size: Int) -> List<Text> {
  List.filled_by(size, at => if at % 2 == 0 { "digit" } else { "plus" })
}

// There has to be just one reading, with this cost and these repairs.
fn run(name: Str, grammar: Grammar, prices: Prices, kinds: [Text], cost: Int, repairs: [Repair]) {
  lattice = lattice_of(kinds)
  start = Clock.monotonic()
  found = Repairer(grammar, prices).parse(lattice, 5)
  time = Clock.monotonic() - start
  Console.print("{name}: {kinds.size} marks in {time}")

  [reading] = found.readings else fail WrongReadings { name }
  if reading.cost != cost or reading.repairs != repairs { fail WrongReadings { name } }
  if lattice.furthest_position() != lattice.end { fail WrongReadings { name } }
  if time > time_limit { fail TooSlow { name, time } }
}

fn run_smudged(name: Str, grammar: Grammar, kinds: [Text], cost: Int) {
  var repairs = List<Repair>()
  for at, kind in kinds {
    if kind == "smudge" { repairs.push(Repair { fix: :skip(at), price: 10 }) }
  }

  run(name, grammar, Prices { skips: [Price("smudge", 10)] }, kinds, cost, repairs)
}

fn with_smudges(kinds: [Text], spacing: Int) -> List<Text> {
  var smudged = List<Text>()
  for at, kind in kinds {
    smudged.push(kind)
    if (at + 1) % spacing == 0 { smudged.push("smudge") }
  }

  smudged
}

// The formula ends in a plus, so it needs one more digit.
fn run_unfinished(name: Str, prices: Prices, size: Int) {
  last = Repair { fix: :supply("digit", size), price: 7 }
  run(name, sums(), prices, formula(size), 2 * size + 7, [last])
}

fn prose() -> Grammar {
  Grammar("text", [
    Rule("text", "sentence"),
    Rule("text", "text sentence"),
    Rule("sentence", "words stop"),
    Rule("words", "word"),
    Rule("words", "words word"),
  ])
}

// The best reading has to come soon, with this cost and just one of these fixes.
fn run_one_fault(name: Str, repairer: Repairer, kinds: Str, cost: Int, fixes: [Fix]) {
  lattice = lattice_of(kinds.words().map(kind => copy kind))
  limits = tasks.Limits { cpu: :total(2s), memory: 300_000_000 }
  start = Clock.monotonic()
  found = tasks.isolated(limits: limits, () => repairer.parse(lattice, 1))
  Console.print("{name}: {lattice.end} marks in {Clock.monotonic() - start}")

  [reading] = found.readings else fail WrongReadings { name }
  [repair] = reading.repairs else fail WrongReadings { name }
  if reading.cost != cost or not fixes.has(repair.fix) { fail WrongReadings { name } }
}

fn run_stray_stop() {
  repairer = Repairer(prose(), Prices { skips: [Price("stop", 10_000)] })
  text = ("word ".repeat(19) + "stop ").repeat(2000) + "stop"
  run_one_fault("a stray stop", repairer, text, 50_001, [:skip(39_999), :skip(40_000)])
}

fn run_missing_marks() {
  products = Grammar("sum", [
    Rule("sum", "product"),
    Rule("sum", "sum plus product", 2),
    Rule("product", "term"),
    Rule("product", "product times term", 2),
    Rule("term", "digit"),
    Rule("term", "open sum close", 1),
  ])

  digits = Repairer(products, Prices { supplies: [Price("digit", 7000), Price("plus", 7000)] })
  run_one_fault("a missing digit", digits, "digit times ".repeat(2000), 15_000, [
    :supply("digit", 4000),
  ])

  stops = Repairer(prose(), Prices { supplies: [Price("stop", 7000)] })
  run_one_fault("a missing stop", stops, "word ".repeat(4000), 11_000, [:supply("stop", 4000)])
}

fn main() {
  run_missing_marks()
  run_stray_stop()
  run_smudged("a few smudges", sums(), with_smudges(formula(50_001), 500), 101_101)

  blot = List<Text>.filled(20_000, "smudge")
  run_smudged("long blots", sums(), blot + formula(10_001) + blot, 20_001 + 40_000 * 11)

  var lexicon: List<Rule> = [Rule("s", "s word"), Rule("s", "word")]
  for word in 0..50_000 { lexicon.push(Rule("word", "w{word}")) }
  words = with_smudges(List.filled_by(5000, at => "w{at * 7}"), 2)
  run_smudged("large lexicon", Grammar("s", lexicon), words, 5000 + 2500 * 11)

  supplies = ["digit", "plus", "open", "close"].map(kind => Price(kind, 7))
  run_unfinished("every repair", Prices { other_skips: 10, supplies: supplies[..] }, 100)
  run_unfinished(
    "supplied digits",
    Prices { supplies: [Price("digit", 7), Price("plus", 7), Price("close", 7)] },
    50_000,
  )
}
