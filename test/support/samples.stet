// The grammars, prices, repairs and lattices that the scripts and tests share.

import uncertain { Grammar, Lattice, Price, Prices, Repair, Rule, Token }

pub fn sum_rules(plus_cost: Int = 2) -> List<Rule> {
  [Rule("sum", "term"), Rule("sum", "sum plus term", plus_cost)] + term_rules()
}

pub fn term_rules() -> List<Rule> { [Rule("term", "digit"), Rule("term", "open sum close", 1)] }

pub fn bracketed_sums(plus_cost: Int = 2) -> Grammar { Grammar("sum", sum_rules(plus_cost)) }

pub fn prose() -> Grammar {
  Grammar("text", [
    Rule("text", "sentence"),
    Rule("text", "text sentence"),
    Rule("sentence", "words stop"),
    Rule("words", "word"),
    Rule("words", "words word"),
  ])
}

// A list of words, whose kinds run from w0 to w49999.
pub fn lexicon_rules() -> List<Rule> {
  [Rule("s", "s word"), Rule("s", "word")] + List.filled_by(50_000, word => Rule("word", "w{word}"))
}

// Any kind may be skipped, and any that a sum has may be supplied.
pub fn every_repair(skip_price: Int, supply_price: Int) -> Prices {
  supplies = ["digit", "plus", "open", "close"].map(kind => Price(kind, supply_price))
  Prices { other_skips: skip_price, supplies }
}

pub fn supply(kind: Str, position: Int, price: Int) -> Repair {
  Repair { fix: :supply(kind, position), price }
}

pub fn skip(token: Int, price: Int) -> Repair { Repair { fix: :skip(token), price } }

// A token that's one position wide.
pub fn guess(at: Int, kind: Str, text: Str, cost: Int) -> Token {
  Token { from: at, to: at + 1, kind, text, cost }
}

// Repeats some kinds, which are separated by spaces, and ends with others.
pub fn repeated(kinds: Str, times: Int, last: Str = "") -> List<Text> {
  text = "{kinds} ".repeat(times) + last
  text.words().map(kind => copy kind)
}

// Has a mark for each kind, from position 0, and then lists the added guesses.
pub fn row(kinds: [Text], added: [Token] = [], cost: Int = 1) -> Lattice {
  marks = List.filled_by(kinds.size, at => guess(at, kinds[at], "x", cost))
  Lattice { start: 0, end: kinds.size, tokens: marks + added }
}
