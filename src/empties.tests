import ./steps { steps_of }

// Each round finds a cheaper way for nearly every symbol.
test "a script whose words may each be skipped keeps one empty derivation for each symbol" {
  var rules: List<Rule> = [Rule("word", "", 1)]
  for at in 0..300 {
    rules.push(Rule("rest{at}", "word rest{at + 1}"))
    rules.push(Rule("rest{at}", "", 2 * (300 - at)))
  }

  expect empties_of(steps_of("rest0", rules), rules).derivations.all.size == 301
}
