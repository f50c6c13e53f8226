// Parses large lattices that have to get the quick answer, because they're clean, or have only one
// path or a gap. A search for repairs would go far past the limits on each.

import uncertain { Grammar, Lattice, Repairer, Rule }
import ./support/checks { Limits, check, tight, timed }
import ./support/samples { bracketed_sums, every_repair, guess, repeated, row, sum_rules }

// `places` has where each disagreement starts and ends. `lacking` is how many more readings are
// asked for than there are.
data Expected {
  costs: List<Int>,
  places: List<(Int, Int)> = [],
  lacking: Int = 0,
  limits: Limits = tight,
}

fn run(name: Str, repairer: Repairer, lattice: Lattice, expected: Expected) {
  count = expected.costs.size + expected.lacking
  (plain, _) =
    timed("{name}, with no prices", Limits {}, () => repairer.grammar.parse(lattice, count))
  (found, _) = timed(name, expected.limits, () => repairer.parse(lattice, count))
  check(name, found.readings.map(each => each.cost) == expected.costs)
  check(name, found.readings.map(each => each.path) == plain.readings.map(each => each.path))
  check(name, found.readings.all(each => each.repairs.is_empty()))
  check(name, found.disagreements.map(place => (place.from, place.to)) == expected.places)
}

fn with_dear_repairs(rules: [Rule]) -> Repairer {
  Repairer(Grammar("sum", rules), every_repair(10_000, 7000))
}

fn sum_kinds(pluses: Int) -> List<Text> { repeated("digit plus", pluses, "digit") }

// What a mark adds to the cost depends on its neighbors, or a cheap guess can't stand beside them.
fn run_where_order_matters() {
  numbers = with_dear_repairs(
    sum_rules().filter(rule => rule.body != ["digit"])
      + [Rule("term", "number"), Rule("number", "digit"), Rule("number", "number digit", 700)]
  )
  two_digits = repeated("digit digit plus", 399, "digit digit")
  run("two digits", numbers, row(two_digits), Expected { costs: [281_997] })

  // Each guess fits its neighbors, and nothing closes it.
  opens = List.filled_by(400, at => guess(3 * at, "open", "(", 0))
  run("unclosed guesses", numbers, row(two_digits, opens), Expected { costs: [281_997] })

  signed = sum_rules() + [Rule("sum", "sum minus term", 2000), Rule("term", "minus term", 1000)]
  subtractions = row(repeated("digit minus", 400, "digit"))
  run("subtractions", with_dear_repairs(signed), subtractions, Expected { costs: [800_801] })

  misreadings = List.filled_by(11, at => guess(8 * at, "open", "(", 300))
  misread = row(sum_kinds(600), misreadings, cost: 1000)
  sums = with_dear_repairs(sum_rules())
  run("top guesses that don't fit", sums, misread, Expected { costs: [1_202_200] })
}

fn run_with_no_more_paths() {
  sums = with_dear_repairs(sum_rules())
  run("one path", sums, row(sum_kinds(400)), Expected { costs: [1601], lacking: 1 })

  var broken = row(sum_kinds(600))
  broken.tokens.retain(token => token.from != 1199)
  run("a gap", sums, broken, Expected { costs: [], lacking: 2 })
}

fn main() {
  run_with_no_more_paths()
  run_where_order_matters()

  dear = with_dear_repairs(sum_rules())
  sevens = [guess(0, "digit", "7", 4), guess(2, "digit", "7", 6)]
  places: List<(Int, Int)> = [(0, 1), (2, 3)]
  run("a sum", dear, row(sum_kinds(3000), sevens), Expected {
    costs: [12_001, 12_004, 12_006],
    places,
  })

  brackets = row(repeated("open digit plus digit close plus", 500, "digit"))
  run("brackets", dear, brackets, Expected { costs: [5501] })

  // A repair costs less than the rules do, and less than the readings differ by.
  cheap = Repairer(bracketed_sums(), every_repair(2, 1))
  run("cheap repairs", cheap, row(sum_kinds(25_000), sevens), Expected {
    costs: [100_001, 100_004, 100_006],
    places,
    limits: Limits {},
  })

  smudges = List.filled_by(50_001, at => guess(at, "smudge", ".", 0))
  run("cheaper smudges", dear, row(sum_kinds(25_000), smudges), Expected {
    costs: [100_001],
    limits: Limits {},
  })

  // The tree uses 3,002 rules.
  for extra in [700, -700] {
    shifted = with_dear_repairs(sum_rules().map(rule => Rule { ..rule, cost: rule.cost + extra }))
    expected = Expected { costs: [5501 + 3002 * extra], limits: Limits {} }
    run("each rule at {extra} more", shifted, brackets, expected)
  }
}
