// Checks that asking for every reading takes about the time and memory of asking for just enough.

import uncertain { Grammar, Rule }
import ./support/checks { Limits, check, timed }
import ./support/samples { guess, repeated, row, sum_rules }

// A word has countless paths, but no reading is one, since the last mark isn't a letter.
fn main() {
  lines = [Rule("line", "sum"), Rule("line", "word")]
  words = [Rule("word", "letter"), Rule("word", "word letter")]
  grammar = Grammar("line", sum_rules() + lines + words)

  var lattice = row(repeated("digit plus", 400, "digit"))
  for at in 0..9 { lattice.tokens.push(guess(2 * at, "digit", "7", 4)) }
  for at in 0..800 {
    lattice.tokens.extend([guess(at, "letter", "l", 2), guess(at, "letter", "t", 3)])
  }

  // The machine may be busy, so this goes by the shortest of three times for each count.
  var times = [Duration.from_seconds(60); 2]
  for _ in 0..3 {
    for at, count in [513, Int.max_value()] {
      name = "a sum or a word, with a count of {count}"
      (costs, time) = timed(name, Limits { megabytes: 500 }, () => {
        grammar.parse(lattice, count).readings.map(each => each.cost)
      })

      check(name, costs.size == 512 and costs[0] == 1601 and costs[511] == 1628)
      times[at] = min(times[at], time)
    }
  }

  check("every reading in twice the time of just enough", times[1] <= times[0] * 2)
}
