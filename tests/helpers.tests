import uncertain {
  Grammar, Lattice, Node, Parse, Prices, Reading, Repair, RepairedParse, Repairer, Rule, Source,
  Token,
}
import ../test/support/samples { bracketed_sums }

// A token whose kind is its text.
pub fn word(from: Int, to: Int, text: Str, cost: Int = 0) -> Token {
  Token { from, to, kind: text, text, cost }
}

pub fn digit(from: Int, to: Int, text: Str, cost: Int = 0) -> Token {
  Token { from, to, kind: "digit", text, cost }
}

pub fn sums() -> Grammar {
  Grammar("sum", [
    Rule("sum", "number"),
    Rule("sum", "sum + number", 2),
    Rule("number", "digit"),
    Rule("number", "number digit", 1),
  ])
}

// Gives each of the best readings as its cost and its tree.
pub fn trees(grammar: Grammar, lattice: Lattice, count: Int = 9) -> List<Text> {
  grammar.parse(lattice, count).readings
    .map(reading => "{reading.cost} {reading.tree_text(lattice)}")
}

table kind_of(mark: Str) -> Str {
  "+"  => "plus"
  "("  => "open"
  ")"  => "close"
  "."  => "smudge"
  ","  => "comma"
  else => "digit"
}

// Each word is a token that costs 1 and is one position wide.
pub fn marks(text: Str) -> Lattice {
  var tokens = List<Token>()
  for at, mark in text.words().list() {
    tokens.push(Token { from: at, to: at + 1, kind: kind_of(mark), text: mark, cost: 1 })
  }

  Lattice { start: 0, end: tokens.size, tokens }
}

pub fn repaired(
  lattice: Lattice,
  prices: Prices,
  grammar: Grammar = bracketed_sums(),
) -> RepairedParse {
  Repairer(grammar, prices).parse(lattice, 5)
}

// Gives each reading as its cost, its tree and its repairs.
pub fn summaries(
  lattice: Lattice,
  prices: Prices,
  grammar: Grammar = bracketed_sums(),
) -> List<(Int, Text, List<Repair>)> {
  repaired(lattice, prices, grammar).readings
    .map(reading => (reading.cost, reading.tree_text(lattice), reading.repairs))
}

// The answer has no repairs, and is the plain one in every other way.
pub fn expect_plain(found: RepairedParse, plain: Parse) {
  expect found.readings.all(reading => reading.repairs.is_empty())
  readings = found.readings.map(reading => {
    tree = reading.tree.map(node => {
      source: Source = match node.source {
        :kept(token) => :leaf(token)
        :supplied => panic("nothing was supplied")
        :branch(rule, children) => :branch(rule, children)
      }

      Node { symbol: node.symbol, first: node.first, end: node.end, cost: node.cost, source }
    })

    Reading { cost: reading.cost, path: reading.path, tree }
  })

  expect readings == plain.readings and found.disagreements == plain.disagreements
}
