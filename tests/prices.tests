import uncertain { Grammar, NegativePrice, Price, Prices, Repairer, Rule }
import ../test/support/samples { bracketed_sums }

fn with_bonus(digit_price: Int) -> Repairer {
  Repairer(bracketed_sums(-8), Prices { supplies: [Price("plus", 3), Price("digit", digit_price)] })
}

test "supplies are refused if they make a loop that gets cheaper, and not if it breaks even" {
  expect with_bonus(4) fails :negative_loop("sum")
  expect with_bonus(5) succeeds
}

test "a negative price is refused, naming its kind if it has one" {
  expect with_bonus(-1) fails NegativePrice { kind: "digit" }

  skips = [Price("smudge", 0), Price("comma", 5), Price("comma", -1)]
  expect Repairer(bracketed_sums(), Prices { skips }) fails NegativePrice { kind: "comma" }
  expect Repairer(bracketed_sums(), Prices { other_skips: -1 }) fails NegativePrice { kind: none }
}

test "a price may be zero" {
  free = Prices { skips: [Price("smudge", 0)], other_skips: 0, supplies: [Price("digit", 0)] }
  expect Repairer(bracketed_sums(), free) succeeds
}

test "supplies are refused if they give a symbol an empty cost that overflows" {
  grammar = Grammar("s", [Rule("s", "a a")])
  dear = Price("a", Int.max_value())
  expect Repairer(grammar, Prices { supplies: [dear] }) fails :empty_cost_overflow("s")
  expect Repairer(grammar, Prices { supplies: [dear, Price("a", 1)] }) succeeds
}
