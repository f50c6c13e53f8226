import uncertain { Grammar, Lattice, Rule, Token }

// A token whose kind is its text.
pub fn word(from: Int, to: Int, text: Str, cost: Int = 0) -> Token {
  Token { from, to, kind: text, text, cost }
}

pub fn digit(from: Int, to: Int, text: Str, cost: Int = 0) -> Token {
  Token { from, to, kind: "digit", text, cost }
}

pub fn sums() -> Grammar {
  Grammar("sum", [
    Rule("sum", "number"),
    Rule("sum", "sum + number", 2),
    Rule("number", "digit"),
    Rule("number", "number digit", 1),
  ])
}

// Gives each of the best readings as its cost and its tree.
pub fn trees(grammar: Grammar, lattice: Lattice, count: Int = 9) -> List<Text> {
  grammar.parse(lattice, count).readings
    .map(reading => "{reading.cost} {reading.tree_text(lattice)}")
}

pub fn bracketed_sums(plus_cost: Int = 2) -> Grammar {
  Grammar("sum", [
    Rule("sum", "term"),
    Rule("sum", "sum plus term", plus_cost),
    Rule("term", "digit"),
    Rule("term", "open sum close", 1),
  ])
}
