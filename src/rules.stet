// A grammar's rules, as the caller gives them.

// Says that `head` can stand for the symbols of `body`, in order. Each symbol is matched by a token
// of that kind, or by a rule with that head. An empty body matches no tokens.
pub data Rule { head: Text, body: List<Text>, cost: Int = 0 }

// Makes a rule from a body whose symbols are separated by spaces, as in Rule("sum", "sum + term").
pub fn Rule.new(head: Str, body: Str, cost: Int = 0) -> Rule {
  Rule { head, body: body.words().map(word => copy word), cost }
}

// Each case names a symbol. `negative_loop` means that some rules can be repeated without using a
// token, and lower the symbol's cost each time. The symbol is the head of one of those rules.
pub type GrammarError = no_start_rule(Text) | negative_loop(Text) | empty_cost_overflow(Text)

GrammarError is Shown {
  fn text(self) -> Text {
    match self {
      :no_start_rule(symbol) => "no rule has the start symbol {symbol} as its head"
      :negative_loop(symbol) => "a loop of rules lowers the cost of {symbol} without end"
      :empty_cost_overflow(symbol) => "the cost of an empty {symbol} doesn't fit in 64 bits"
    }
  }
}
