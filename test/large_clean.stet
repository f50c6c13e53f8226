// Parses large clean lattices with prices. A search for repairs would take minutes or more on each.

import tasks
import uncertain { Grammar, Lattice, Repairer, Rule }
import ./support/samples { bracketed_sums, every_repair, guess, repeated, row, sum_rules }

data WrongReadings { name: Text }

// `places` has where each disagreement starts and ends. `lacking` is how many more readings are
// asked for than there are.
data Expected {
  costs: List<Int>,
  places: List<(Int, Int)> = [],
  lacking: Int = 0,
  time_limit: Duration = 10s,
}

fn run(name: Str, repairer: Repairer, lattice: Lattice, expected: Expected) {
  count = expected.costs.size + expected.lacking
  limits = tasks.Limits { cpu: :total(expected.time_limit), memory: 300_000_000 }
  start = Clock.monotonic()
  plain = repairer.grammar.parse(lattice, count)
  middle = Clock.monotonic()
  found = tasks.isolated(limits: limits, () => repairer.parse(lattice, count))
  time = Clock.monotonic() - middle
  Console.print("{name}: {lattice.end} marks in {time}, and {middle - start} with no prices")

  if found.readings.map(each => each.cost) != expected.costs
      or found.readings.map(each => each.path) != plain.readings.map(each => each.path)
      or found.readings.any(each => not each.repairs.is_empty())
      or found.disagreements.map(place => (place.from, place.to)) != expected.places {
    fail WrongReadings { name }
  }
}

// What a mark adds to the cost depends on its neighbors, or a cheap guess can't stand beside them.
fn run_where_order_matters() {
  prices = every_repair(10_000, 7000)
  numbers = sum_rules().filter(rule => rule.body != ["digit"])
    + [Rule("term", "number"), Rule("number", "digit"), Rule("number", "number digit", 700)]
  two_digits = repeated("digit digit plus", 399, "digit digit")
  run("two digits", Repairer(Grammar("sum", numbers), prices), row(two_digits), Expected {
    costs: [281_997],
    time_limit: 2s,
  })

  // Each guess fits its neighbors, and nothing closes it.
  opens = List.filled_by(400, at => guess(3 * at, "open", "(", 0))
  run(
    "unclosed guesses",
    Repairer(Grammar("sum", numbers), prices),
    row(two_digits, opens),
    Expected { costs: [281_997], time_limit: 2s },
  )

  signed = sum_rules() + [Rule("sum", "sum minus term", 2000), Rule("term", "minus term", 1000)]
  run(
    "subtractions",
    Repairer(Grammar("sum", signed), prices),
    row(repeated("digit minus", 400, "digit")),
    Expected { costs: [800_801], time_limit: 2s },
  )

  var misread = row(repeated("digit plus", 600, "digit"), cost: 1000)
  for at in 0..=80 by 8 { misread.tokens.push(guess(at, "open", "(", 300)) }
  run("top guesses that don't fit", Repairer(bracketed_sums(), prices), misread, Expected {
    costs: [1_202_200],
    time_limit: 2s,
  })
}

fn run_with_no_more_paths() {
  repairer = Repairer(bracketed_sums(), every_repair(10_000, 7000))
  run("one path", repairer, row(repeated("digit plus", 400, "digit")), Expected {
    costs: [1601],
    lacking: 1,
    time_limit: 2s,
  })

  var broken = row(repeated("digit plus", 600, "digit"))
  broken.tokens.retain(token => token.from != 1199)
  run("a gap", repairer, broken, Expected { costs: [], lacking: 2, time_limit: 2s })
}

fn main() {
  run_with_no_more_paths()
  run_where_order_matters()

  dear = Repairer(bracketed_sums(), every_repair(10_000, 7000))
  sevens = [guess(0, "digit", "7", 4), guess(2, "digit", "7", 6)]
  places: List<(Int, Int)> = [(0, 1), (2, 3)]
  run("a sum", dear, row(repeated("digit plus", 3000, "digit"), sevens), Expected {
    costs: [12_001, 12_004, 12_006],
    places,
    time_limit: 2s,
  })

  brackets = row(repeated("open digit plus digit close plus", 500, "digit"))
  run("brackets", dear, brackets, Expected { costs: [5501], time_limit: 2s })

  // A repair costs less than the rules do, and less than the readings differ by.
  cheap = Repairer(bracketed_sums(), every_repair(2, 1))
  run("cheap repairs", cheap, row(repeated("digit plus", 25_000, "digit"), sevens), Expected {
    costs: [100_001, 100_004, 100_006],
    places,
  })

  smudges = List.filled_by(50_001, at => guess(at, "smudge", ".", 0))
  run("cheaper smudges", dear, row(repeated("digit plus", 25_000, "digit"), smudges), Expected {
    costs: [100_001],
  })

  // The tree uses 3,002 rules.
  for extra in [700, -700] {
    grammar = Grammar("sum", sum_rules().map(rule => Rule { ..rule, cost: rule.cost + extra }))
    run(
      "each rule at {extra} more",
      Repairer(grammar, every_repair(10_000, 7000)),
      brackets,
      Expected { costs: [5501 + 3002 * extra] },
    )
  }
}
